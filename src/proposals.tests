import server/scenarios { Reply, anonymous }
import ./samples
import ./scene {
  admin, column, confirm_at, downloaded, for_ann, for_bo, moths, reject_at, send_copy, sign_up,
  template_paths, with_server,
}

const run_for_ann = `{anywhere}We caught {numeric} moths. Downloaded by {text} on {date}`
const run_for_bo = `{anywhere}Downloaded by {text} on {numeric} We caught {numeric} moths.`

fn patterns_in(listed: Reply) -> List<Text> { column(listed, "templates", "pattern") }

test "a stamp is proposed once, gathers examples, and does nothing until it's confirmed"
    with scenarios {
  with_server(() => {
    (ann, curator) = (sign_up("ann"), admin())
    for i, page in [for_ann, for_bo, for_ann, for_bo] { _ = send_copy(ann, "{i}", [page, page]) }

    // Each text's pages are alike, so all of a page is also a run.
    waiting = curator.get("/templates")
    expect patterns_in(waiting) == [run_for_ann, downloaded, run_for_bo]
    expect waiting.int_at("templates.1.sightings") == 4
    expect waiting.int_at("templates.1.examples.size") == 3
    expect waiting.text_at("templates.1.examples.0.line") == "Downloaded by Ann Lee on 3 May 2026"
    expect anonymous().get(moths).int_at("versions.0.stamped_copies") == 0

    confirm_at(curator, template_paths(waiting)[1])
    expect anonymous().get(moths).int_at("versions.0.stamped_copies") == 4
  })
}

test "a rejected template isn't proposed again" with scenarios {
  with_server(() => {
    curator = admin()
    _ = send_copy(curator, "a", [for_ann, for_ann])
    waiting = curator.get("/templates")
    expect patterns_in(waiting) == [run_for_ann, downloaded]
    for template in template_paths(waiting) { reject_at(curator, template) }

    expect send_copy(curator, "b", [for_bo, for_bo]).status() == 201
    expect send_copy(curator, "c", [for_ann, for_ann]).status() == 201
    expect patterns_in(curator.get("/templates")) == [run_for_bo]
  })
}

test "once a guess is rejected as too broad, the stamp that it covered is proposed" with scenarios {
  with_server(() => {
    curator = admin()
    _ = send_copy(curator, "a", [for_ann])
    _ = send_copy(curator, "b", ["{scene.clean}\nPrinted by Bo on 4 May 2026"])
    broad = curator.get("/templates")
    expect broad.text_at("templates.0.pattern") == `{text} by {text} on {numeric}`
    reject_at(curator, template_paths(broad)[0])

    _ = send_copy(curator, "c", ["{scene.clean}\nPrinted by Cy on 5 May 2026"])
    expect curator.get("/templates").contains(downloaded)
  })
}

table Publisher | wording: Str {
  wiley         | `Downloaded by {text} on {numeric}`
  sage          | `Printed by {text} on {numeric}`
  ieee          | `Licensed to {text} on {numeric}`
  jstor         | `Downloaded from {numeric} on {numeric}`
}

test "a curator who rejects every wrong guess is left with each publisher's own stamp" (
  publishers: [Publisher; 3],
) with scenarios {
  set_time_limit(5m)
  with_server(() => {
    curator = admin()
    right = Set.of(publishers.map(publisher => "{publisher.wording}"))

    // Each round is another paper. Three stamps can be merged in at most three ways.
    for round in 0..=3 {
      for i, publisher in publishers {
        stamp = publisher.wording.replace(`{text}`, "Ann").replace(`{numeric}`, "2026-05-1{i}")
        _ = send_copy(curator, "{round}.{i}", ["Moths fly.\n{stamp}"], "/papers/{round}")
      }

      waiting = curator.get("/templates")
      for at, pattern in patterns_in(waiting) {
        if not right.has(pattern) { reject_at(curator, template_paths(waiting)[at]) }
      }
    }

    expect curator.get("/templates").int_at("templates.size") == right.size
  })
}

test "a contributor has at most 10,000 proposals waiting" {
  var templates = Templates(), tx = saved_state.fake_tx("ann", Moment.epoch())
  for i in 0..=10_000 { record(edit templates, edit tx, "c{i}", [suggestion(i)]) }
  expect templates.size() == 10_000 and templates.find(it => it.pattern, "Copy10000") is none

  // A known template is still counted, and others can still propose.
  record(edit templates, edit tx, "d", [suggestion(0)])
  expect templates.find(it => it.pattern, "Copy0") is some((_, known)) and known.sightings == 2
  var other = saved_state.fake_tx("bo", Moment.epoch())
  record(edit templates, edit other, "e", [suggestion(10_000), suggestion(10_001)])
  expect templates.size() == 10_002

  while not remove_batch(edit templates, "ann") {}
  record(edit templates, edit tx, "f", [suggestion(0)])
  expect templates.size() == 3
}

test "uploads add no proposals once 50,000 are waiting, and decided templates don't count" {
  set_time_limit(5m)
  var templates = Templates(), tx = saved_state.fake_tx("bo", Moment.epoch())
  for i in 0..49_999 {
    templates.insert("t{i}", samples.template("Copy {i}", :proposed))
  }

  for status in [Status.confirmed, :rejected] {
    templates.insert(status.name, samples.template(status.name, status))
  }

  record(edit templates, edit tx, "c", [suggestion(50_000), suggestion(50_001), suggestion(0)])
  expect templates.size() == 50_002 and templates.find(it => it.pattern, "Copy50001") is none
  expect templates.get("t0")?.sightings == 1
}

fn suggestion(number: Int) -> Suggestion {
  line = "Copy {number}"
  Suggestion { pattern: samples.template(line, :proposed).pattern, clue: :repeated_margin, line }
}

test "a stamp is learned from two copies of one paper, and then applies to every paper"
    with scenarios {
  with_server(() => {
    (ann, curator) = (sign_up("ann"), admin())
    _ = send_copy(ann, "a", ["Moths fly.\nKopie für Ann Lee"])
    _ = send_copy(ann, "b", ["Moths fly.\nKopie für Cy"], paper: "/papers/bats")
    expect curator.get("/templates").int_at("templates.size") == 0

    _ = send_copy(ann, "c", ["Moths fly.\nKopie für Bo"])
    waiting = curator.get("/templates")
    expect waiting.text_at("templates.0.pattern") == `Kopie für {text}`
    expect waiting.text_at("templates.0.examples.0.clue") == "differs_between_copies"

    confirm_at(curator, template_paths(waiting)[0])
    expect anonymous().get(moths).int_at("versions.0.stamped_copies") == 2
    expect anonymous().get("/papers/bats").int_at("versions.0.stamped_copies") == 1
  })
}

test "a stamp that's joined to each page is proposed to float" with scenarios {
  with_server(() => {
    curator = admin()
    _ = send_copy(curator, "a", [
      "Moths fly. Downloaded by Ann Lee on 3 May 2026",
      "Bats hunt. Downloaded by Ann Lee on 3 May 2026",
      "Owls sleep. Downloaded by Ann\nLee on 3 May 2026",
    ])
    waiting = curator.get("/templates")
    expect waiting.int_at("templates.size") == 1
    expect waiting.text_at("templates.0.pattern") == scene.floating
    expect waiting.text_at("templates.0.examples.0.clue") == "repeated_run"
    expect waiting.text_at("templates.0.examples.0.line") == "Downloaded by Ann Lee on 3 May 2026"
    expect anonymous().get(scene.first_download()).body == "a"

    confirm_at(curator, template_paths(waiting)[0])
    expect anonymous().get(scene.first_download()).text_at("error") == "no_clean_copy"

    pages = ["Ants dig.", "Bees hum."].map(text => "{text} Downloaded by Bo on 4 May 2026")
    _ = send_copy(curator, "b", pages, "/papers/ants")
    expect anonymous().get("/papers/ants").json_at("versions.0.original") == "null"
    expect curator.get("/templates").int_at("templates.size") == 0
  })
}

test "a stamp that's a whole line on each page isn't proposed to float" with scenarios {
  with_server(() => {
    curator = admin()
    pages = ["Ants dig.", "Bees hum."].map(text => "{text}\nDownloaded by Bo on 4 May 2026")
    _ = send_copy(curator, "a", pages)
    waiting = curator.get("/templates")
    expect waiting.int_at("templates.size") == 1
    expect waiting.text_at("templates.0.pattern") == downloaded
  })
}
