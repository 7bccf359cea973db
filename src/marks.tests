import tasks
import server/scenarios { TestClient, anonymous, kill, power_loss, start }
import ./batch { max_copies }
import ./scene {
  admin, confirm, confirm_at, downloaded, hash, items, licensed, moths, reject_at, send_copy,
  sign_up, with_server,
}

with scenarios

// Sends three files of one version, and returns the copies' paths.
fn send_three(curator: TestClient) -> List<Text> {
  [("A", "Moths fly."), ("B", "Moths  fly."), ("C, the best", "Moths\nfly.")].map(
    ((file, text)) => send(curator, file, text)
  )
}

fn send(curator: TestClient, file: Str, text: Str, paper: Str = moths) -> Text {
  reply = send_copy(curator, file, [text], paper)
  expect reply.status() == 201
  "/copies/{reply.text_at("id")}"
}

fn prefer(client: TestClient, path: Str) -> Int { client.put("{path}/preferred", "").status() }
fn unprefer(client: TestClient, path: Str) -> Int { client.delete("{path}/preferred").status() }

// The paths of the paper's copies that curators see as preferred.
fn marked(curator: TestClient, paper: Str = moths) -> List<Text> {
  listed = curator.get("{paper}/copies")
  items(listed, "copies").filter(at => listed.json_at("{at}.is_preferred") != "false").map(at => {
    expect listed.json_at("{at}.is_preferred") == "true"
    "/copies/{listed.text_at("{at}.id")}"
  })
}

// The file that readers get for each of the paper's versions, which the listing has to describe.
fn served(paper: Str = moths) -> List<Text> {
  listing = anonymous().get(paper)
  items(listing, "versions").map(at => {
    file = anonymous().get("{paper}/versions/{listing.text_at("{at}.id")}/file").body
    expect listing.text_at("{at}.original.sha256") == hash(file)
    expect listing.int_at("{at}.original.bytes") == file.size
    file
  })
}

test "readers get the preferred copy, and the rest of the listing stays as it was" {
  with_server(() => {
    curator = admin()
    c = send_three(curator)[2]
    before = anonymous().get(moths)
    expect served() == ["A"]

    expect prefer(curator, c) == 204 and served() == ["C, the best"] and marked(curator) == [c]
    after = anonymous().get(moths)
    expect after.int_at("versions.0.copies") == 3
    for field in ["id", "first_seen", "stamped_copies"] {
      expect after.json_at("versions.0.{field}") == before.json_at("versions.0.{field}")
    }
  })
}

test "a mark replaces the last one, which doesn't come back" {
  with_server(() => {
    curator = admin()
    [_, b, c] = send_three(curator) else panic("there are three")
    expect marked(curator).is_empty()
    expect prefer(curator, c) == 204 and marked(curator) == [c]
    expect prefer(curator, b) == 204 and marked(curator) == [b] and served() == ["B"]
    expect prefer(curator, b) == 204 and unprefer(curator, c) == 204 and marked(curator) == [b]
    expect served() == ["B"]
    expect unprefer(curator, b) == 204 and marked(curator).is_empty() and served() == ["A"]
  })
}

test "uploads don't move a mark, and it goes when its copy is removed" {
  with_server(() => {
    curator = admin()
    b = send_three(curator)[1]
    expect prefer(curator, b) == 204
    _ = send(curator, "fourth", "Moths fly.")
    expect send_copy(curator, "A", ["Moths fly."]).status() == 200
    expect send_copy(curator, "B", ["Moths  fly."]).status() == 200
    expect marked(curator) == [b] and served() == ["B"]

    expect curator.delete(b).status() == 204 and served() == ["A"]
    expect prefer(curator, b) == 404 and unprefer(curator, b) == 404
    _ = send(curator, "B", "Moths  fly.")
    expect marked(curator).is_empty() and served() == ["A"]
  })
}

test "each version of each paper has its own mark" {
  with_server(() => {
    (curator, bats) = (admin(), "/papers/bats")
    b = send_three(curator)[1]
    e = ["D", "E"].map(file => send(curator, file, "Moths fly far."))[1]
    h = ["G", "H"].map(file => send(curator, file, "Moths fly.", bats))[1]
    expect prefer(curator, e) == 204 and prefer(curator, b) == 204
    expect marked(curator) == [b, e] and marked(curator, bats).is_empty()
    expect served() == ["B", "E"] and served(bats) == ["G"]

    expect prefer(curator, h) == 204
    expect marked(curator) == [b, e] and marked(curator, bats) == [h]
    expect served() == ["B", "E"] and served(bats) == ["H"]
  })
}

test "only a curator marks or unmarks a copy" {
  with_server(() => {
    (curator, cy) = (admin(), sign_up("cy"))
    [_, b, c] = send_three(curator) else panic("there are three")
    expect prefer(curator, b) == 204
    for (client, status) in [(anonymous(), 401), (cy, 403)] {
      expect prefer(client, c) == status and unprefer(client, b) == status
    }

    expect prefer(curator, "/copies/none") == 404 and unprefer(curator, "/copies/none") == 404
    expect marked(curator) == [b] and served() == ["B"]

    expect curator.put("/curators/{scene.member_id("cy")}", "").status() == 204
    expect prefer(cy, c) == 204 and marked(curator) == [c] and served() == ["C, the best"]
  })
}

test "curators who mark and remove copies at once leave one mark" {
  with_server(() => {
    curator = admin()
    [a, b, c] = send_three(curator) else panic("there are three")
    expect prefer(curator, a) == 204
    simulate(only: [], () => {
      statuses = tasks.map_index(3, i => match i {
        0 => Int(curator.delete(a).status())
        1 => prefer(curator, b)
        else => prefer(curator, c)
      })

      expect statuses == [204, 204, 204]
      expect marked(curator) is [only] and (only == b or only == c)
    })
  })
}

test "a mark survives a crash, and so does taking it off" {
  loses_power = each(false, true)
  with_server(() => {
    curator = admin()
    b = send_three(curator)[1]
    expect prefer(curator, b) == 204
    if loses_power { power_loss() } else { kill() }
    start([])
    expect marked(curator) == [b] and served() == ["B"]

    expect unprefer(curator, b) == 204
    if loses_power { power_loss() } else { kill() }
    start([])
    expect marked(curator).is_empty() and served() == ["A"]
  })
}

// Sends two clean files and one that's licensed to Ann, and returns the last two's paths.
fn send_with_licensed(curator: TestClient) -> (Text, Text) {
  _ = send(curator, "A", "Moths fly.")
  (send(curator, "B", "Moths  fly."), send(curator, "C", "Moths fly.\nLicensed to Ann"))
}

fn expect_refused_as_stamped(curator: TestClient, path: Str) {
  refusal = curator.put("{path}/preferred", "")
  expect refusal.status() == 409 and refusal.text_at("error") == "stamped"
  expect not refusal.contains("x-partly-done")
}

test "a stamped copy can't be marked, so it doesn't undo a good mark" {
  with_server(() => {
    curator = admin()
    _ = confirm(curator, licensed)
    (b, c) = send_with_licensed(curator)
    expect prefer(curator, b) == 204
    expect_refused_as_stamped(curator, c)
    expect marked(curator) == [b] and served() == ["B"]
  })
}

test "a copy that becomes stamped keeps its mark, and can be unmarked but not marked again" {
  set_time_limit(2m)
  copies_ahead_in_queue = each(0, 400)
  with_server(() => {
    curator = admin()
    for i in 0..copies_ahead_in_queue { _ = send(curator, "bat {i}", "Bats fly.", "/papers/bats") }
    (_, c) = send_with_licensed(curator)
    expect prefer(curator, c) == 204

    _ = confirm(curator, licensed)
    expect_refused_as_stamped(curator, c)
    expect marked(curator) == [c] and served() == ["A"]
    expect unprefer(curator, c) == 204 and marked(curator).is_empty()
  })
}

test "a marked copy isn't served while it's stamped, and the oldest clean one is" {
  with_server(() => {
    curator = admin()
    b = send_three(curator)[1]
    _ = send(curator, "first for Ann", "Moths fly.\nDownloaded by Ann on 3 May")
    stamped = send(curator, "for Ann", "Moths fly.\nDownloaded by Ann on 3 May")
    expect prefer(curator, b) == 204 and prefer(curator, stamped) == 204
    expect served() == ["B", "for Ann"]

    template = confirm(curator, downloaded)
    expect marked(curator) == [b, stamped] and served() == ["B"]
    expect unprefer(curator, b) == 204 and marked(curator) == [stamped] and served() == ["A"]

    reject_at(curator, template)
    expect marked(curator) == [stamped] and served() == ["A", "for Ann"]
  })
}

test "a version whose only copy is marked and stamped has no original" {
  with_server(() => {
    curator = admin()
    expect prefer(curator, send(curator, "for Ann", scene.for_ann)) == 204
    _ = confirm(curator, downloaded)
    expect anonymous().get(moths).json_at("versions.0.original") == "null"
    expect anonymous().get(scene.first_download()).text_at("error") == "no_clean_copy"
  })
}

test "when a decision joins two clean marked copies, the newer is served until the next mark" {
  with_server(() => {
    curator = admin()
    older = send(curator, "own line", "Moths fly.\nDownloaded by Ann on 3 May")
    newer = send(curator, "same line", "Moths fly. Downloaded by Ann on 3 May")
    expect prefer(curator, older) == 204
    template = confirm(curator, downloaded)
    expect prefer(curator, newer) == 204

    reject_at(curator, template)
    expect marked(curator) == [older, newer] and served() == ["same line"]
    expect prefer(curator, older) == 204 and marked(curator) == [older] and served() == ["own line"]
  })
}

// Another paper's copies are ahead of these in the queue, and the marks are asked for at once.
test "marking goes by the versions of that moment, though their rechecks haven't come yet" {
  set_time_limit(2m)
  with_server(() => {
    curator = admin()
    for i in 0..400 { _ = send(curator, "bat {i}", "Bats fly.", "/papers/bats") }
    [_, b, c] = send_three(curator) else panic("there are three")
    stamped = send(curator, "for Ann", "Moths fly.\nDownloaded by Ann on 3 May")
    expect prefer(curator, stamped) == 204

    template = confirm(curator, downloaded)
    expect prefer(curator, b) == 204 and marked(curator) == [b]

    reject_at(curator, template)
    expect prefer(curator, stamped) == 204 and marked(curator) == [b, stamped]

    confirm_at(curator, template)
    reject_at(curator, template)
    expect prefer(curator.with_header("idempotency-key", "k"), c) == 204
    expect marked(curator) == [c, stamped]
  })
}

test "a mark that overlaps a decision is made before it or after it" {
  with_server(() => {
    curator = admin()
    b = send_three(curator)[1]
    stamped = send(curator, "for Ann", "Moths fly.\nDownloaded by Ann on 3 May")
    expect prefer(curator, stamped) == 204
    template = scene.write_template(curator, downloaded)
    simulate(only: [], () => {
      was_confirmed = tasks.map_index(2, i => {
        if i == 0 {
          return curator.post("{template}/confirm", "").status() == 200
        }

        is_joined = anonymous().get(moths).int_at("versions.size") == 1
        expect prefer(curator, b) == 204
        is_joined
      })

      expect was_confirmed[0] and served() == ["B"]
      expect marked(curator) == [b] or (not was_confirmed[1] and marked(curator) == [b, stamped])
    })
  })
}

test "a repeat under an idempotency key gets its first answer, though the copy is stamped since" {
  with_server(() => {
    curator = admin()
    (_, c) = send_with_licensed(curator)
    keyed = curator.with_header("idempotency-key", "k")
    expect prefer(keyed, c) == 204 and unprefer(curator, c) == 204
    _ = confirm(curator, licensed)
    expect prefer(keyed, c) == 204 and marked(curator).is_empty()
  })
}

test "marking rechecks more marked copies than fit in a batch, unless it's refused" {
  set_time_limit(2m)
  with_server(() => {
    curator = admin()
    for i in 0..1_000 { _ = send(curator, "bat {i}", "Bats fly.", "/papers/bats") }
    (b, c) = send_with_licensed(curator)
    for i in 0..=max_copies {
      expect prefer(curator, send(curator, "for {i}", "Moths fly.\nLicensed to {i}")) == 204
    }

    _ = confirm(curator, licensed)
    expect_refused_as_stamped(curator, c)
    expect prefer(curator, b) == 204 and marked(curator) == [b]
    first = curator.get("{moths}/copies?limit=200")
    rest = curator.get("{moths}/copies?from={first.text_at("next")}")
    expect rest.int_at("copies.size") == 4 and not rest.body.contains(`"is_preferred":true`)
    expect first.body.count(`"is_preferred":true`) == 1
  })
}
