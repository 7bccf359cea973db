import server/scenarios { anonymous }
import ./samples
import ./scene { admin, downloaded, for_ann, for_bo, moths, send_copy, sign_up, with_server }

test "a stamp is proposed once, gathers examples, and does nothing until it's confirmed"
    with scenarios {
  with_server(() => {
    (ann, curator) = (sign_up("ann"), admin())
    for i, page in [for_ann, for_bo, for_ann, for_bo] { _ = send_copy(ann, "{i}", [page, page]) }

    waiting = curator.get("/templates")
    expect waiting.int_at("templates.size") == 1
      and waiting.text_at("templates.0.pattern") == downloaded
    expect waiting.int_at("templates.0.sightings") == 4
    expect waiting.int_at("templates.0.examples.size") == 3
    expect waiting.text_at("templates.0.examples.0.line") == "Downloaded by Ann Lee on 3 May 2026"
    expect anonymous().get(moths).int_at("versions.0.stamped_copies") == 0

    _ = curator.post("/templates/{waiting.text_at("templates.0.id")}/confirm", "")
    expect anonymous().get(moths).int_at("versions.0.stamped_copies") == 4
  })
}

test "a rejected template isn't proposed again" with scenarios {
  with_server(() => {
    curator = admin()
    _ = send_copy(curator, "a", [for_ann, for_ann])
    _ = curator.post("/templates/{curator.get("/templates").text_at("templates.0.id")}/reject", "")
    expect send_copy(curator, "b", [for_bo, for_bo]).status() == 201
    expect curator.get("/templates").int_at("templates.size") == 0
  })
}

test "once a guess is rejected as too broad, the stamp that it covered is proposed" with scenarios {
  with_server(() => {
    curator = admin()
    _ = send_copy(curator, "a", [for_ann])
    _ = send_copy(curator, "b", ["{scene.clean}\nPrinted by Bo on 4 May 2026"])
    broad = curator.get("/templates")
    expect broad.text_at("templates.0.pattern") == `{text} by {text} on {numeric}`
    _ = curator.post("/templates/{broad.text_at("templates.0.id")}/reject", "")

    _ = send_copy(curator, "c", ["{scene.clean}\nPrinted by Cy on 5 May 2026"])
    expect curator.get("/templates").contains(downloaded)
  })
}

table Publisher | wording: Str {
  wiley         | `Downloaded by {text} on {numeric}`
  sage          | `Printed by {text} on {numeric}`
  ieee          | `Licensed to {text} on {numeric}`
  jstor         | `Downloaded from {numeric} on {numeric}`
}

test "a curator who rejects every wrong guess is left with each publisher's own stamp" (
  publishers: [Publisher; 3],
) with scenarios {
  set_time_limit(5m)
  with_server(() => {
    curator = admin()
    right = Set.of(publishers.map(publisher => "{publisher.wording}"))

    // Each round is another paper. Three stamps can be merged in at most three ways.
    for round in 0..=3 {
      for i, publisher in publishers {
        stamp = publisher.wording.replace(`{text}`, "Ann").replace(`{numeric}`, "2026-05-1{i}")
        _ = send_copy(curator, "{round}.{i}", ["Moths fly.\n{stamp}"], "/papers/{round}")
      }

      waiting = curator.get("/templates")
      for i in 0..waiting.int_at("templates.size") {
        if right.has(waiting.text_at("templates.{i}.pattern")) { continue }
        _ = curator.post("/templates/{waiting.text_at("templates.{i}.id")}/reject", "")
      }
    }

    expect curator.get("/templates").int_at("templates.size") == right.size
  })
}

test "a contributor has at most 10,000 proposals waiting" {
  var templates = Templates(), tx = saved_state.fake_tx("ann", Moment.epoch())
  for i in 0..=10_000 { record(edit templates, edit tx, "c{i}", [suggestion(i)]) }
  expect templates.size() == 10_000 and templates.find(it => it.pattern, "Copy10000") is none

  // A known template is still counted, and others can still propose.
  record(edit templates, edit tx, "d", [suggestion(0)])
  expect templates.find(it => it.pattern, "Copy0") is some((_, known)) and known.sightings == 2
  var other = saved_state.fake_tx("bo", Moment.epoch())
  record(edit templates, edit other, "e", [suggestion(10_000), suggestion(10_001)])
  expect templates.size() == 10_002
}

fn suggestion(number: Int) -> Suggestion {
  line = "Copy {number}"
  Suggestion { pattern: samples.template(line, :proposed).pattern, clue: :repeated_margin, line }
}

test "a stamp is learned from two copies of one paper, and then applies to every paper"
    with scenarios {
  with_server(() => {
    (ann, curator) = (sign_up("ann"), admin())
    _ = send_copy(ann, "a", ["Moths fly.\nKopie für Ann Lee"])
    _ = send_copy(ann, "b", ["Moths fly.\nKopie für Cy"], paper: "/papers/bats")
    expect curator.get("/templates").int_at("templates.size") == 0

    _ = send_copy(ann, "c", ["Moths fly.\nKopie für Bo"])
    waiting = curator.get("/templates")
    expect waiting.text_at("templates.0.pattern") == `Kopie für {text}`
    expect waiting.text_at("templates.0.examples.0.clue") == "differs_between_copies"

    _ = curator.post("/templates/{waiting.text_at("templates.0.id")}/confirm", "")
    expect anonymous().get(moths).int_at("versions.0.stamped_copies") == 2
    expect anonymous().get("/papers/bats").int_at("versions.0.stamped_copies") == 1
  })
}
