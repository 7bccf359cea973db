import sim
import tasks
import server/scenarios { anonymous, becomes_true, kill, start }
import ./samples
import ./scene {
  admin, clean, confidential, confirm, downloaded, first_download, for_ann, moths, send_copy,
  sign_up, wait_for_rechecks, with_server,
}

with scenarios

test "a stamped copy stops being served once its template is confirmed, until a clean one comes" {
  with_server(() => {
    (ann, curator) = (sign_up("ann"), admin())
    stamped = send_copy(ann, "%PDF-for Ann", [for_ann]).text_at("id")
    old_link = first_download()
    expect anonymous().get(old_link).body == "%PDF-for Ann"

    _ = confirm(curator, downloaded)
    link = first_download()
    for reader in [anonymous(), ann] {
      expect reader.get(old_link).status() == 404
      expect reader.get(link).text_at("error") == "no_clean_copy"
      expect reader.get(moths).json_at("versions.0.original") == "null"
    }

    _ = send_copy(ann, "%PDF-clean", [clean])
    kill()
    start([])
    expect anonymous().get(link).body == "%PDF-clean"
    expect curator.get("/copies/{stamped}/file").body == "%PDF-for Ann"
  })
}

test "a later file with the same text doesn't displace the original" {
  with_server(() => {
    _ = send_copy(sign_up("ann"), "%PDF-first", [clean])
    _ = send_copy(sign_up("bo"), "%PDF-forged", [clean])
    expect anonymous().get(first_download()).body == "%PDF-first"
  })
}

test "no cache may keep a download, which a later confirmation could rule out" {
  with_server(() => {
    _ = send_copy(sign_up("ann"), "<html>", [clean])
    sent = anonymous().get(first_download())
    expect sent.header("cache-control").contains("no-store")
    expect sent.header("content-type") == "application/octet-stream"
  })
}

test "a copy that arrives while its template is being confirmed is held back" {
  with_server(() => {
    (ann, curator) = (sign_up("ann"), admin())
    template = scene.write_template(curator, downloaded)
    refusal = simulate(only: [], () => {
      statuses = tasks.map_index(2, i => {
        if i == 0 { return send_copy(ann, "%PDF-for Ann", [for_ann]).status() }
        curator.post("{template}/confirm", "").status()
      })

      expect statuses == [201, 200]
      anonymous().get(first_download())
    })

    expect refusal.text_at("error") == "no_clean_copy"
    wait_for_rechecks(curator)
    expect anonymous().get(first_download()).body == refusal.body
  })
}

test "a wrong saved finding stops the download, and doesn't let a stamped copy out" {
  sim.allow_panics(1)
  var state = State()
  samples.add_copy(edit state, "c", [for_ann])
  wrong = state.finding_of("c", state.detector())
  state.templates.insert("t", samples.template(downloaded, :confirmed))
  expect tasks.isolated(
    () => clean_original(state, "moths", wrong.version)
  ) fails tasks.StopReport { .. }
}

test "a stamp is held back though it has a ligature or an invisible character" {
  with_server(() => {
    curator = admin()
    for pattern in [confidential, downloaded] { _ = confirm(curator, pattern) }
    stamps = [
      "Con\u{fb01}dential copy for Ann Lee",
      "\u{200e}Downloaded by Ann Lee on 3 May 2026",
      "Down\u{ad}loaded by Ann Lee on 3 May 2026",
      "Down\u{0}loaded by Ann Lee on 3 May 2026",
    ]

    for i, stamp in stamps { _ = send_copy(curator, "file {i}", ["Moths fly.\n{stamp}"]) }
    listing = anonymous().get(moths)
    expect listing.int_at("versions.size") == 1
    expect listing.int_at("versions.0.copies") == 4
    expect listing.int_at("versions.0.stamped_copies") == 4
    refusal = anonymous().get(first_download())
    expect refusal.status() == 404 and refusal.text_at("error") == "no_clean_copy"

    _ = send_copy(curator, "%PDF-clean", ["Moths fly."])
    expect anonymous().get(moths).int_at("versions.0.copies") == 5
    expect anonymous().get(first_download()).body == "%PDF-clean"
  })
}
