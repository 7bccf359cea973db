import tasks
import server/scenarios { TestClient, anonymous }
import ./scene { admin, moths, send_copy, sign_up, with_server }

with scenarios

// Sends three files of one version, and returns the copies' paths.
fn send_three(curator: TestClient) -> List<Text> {
  [("A", "Moths fly."), ("B", "Moths  fly."), ("C", "Moths\nfly.")].map(
    ((file, text)) => send(curator, file, text)
  )
}

fn send(curator: TestClient, file: Str, text: Str, paper: Str = moths) -> Text {
  reply = send_copy(curator, file, [text], paper)
  expect reply.status() == 201
  "/copies/{reply.text_at("id")}"
}

fn prefer(client: TestClient, path: Str) -> Int { client.put("{path}/preferred", "").status() }
fn unprefer(client: TestClient, path: Str) -> Int { client.delete("{path}/preferred").status() }

// The paths of the paper's copies that curators see as preferred.
fn marked(curator: TestClient, paper: Str = moths) -> List<Text> {
  listed = curator.get("{paper}/copies")
  List
    .filled_by(listed.int_at("copies.size"), i => "copies.{i}")
    .filter(at => listed.json_at("{at}.is_preferred") != "false")
    .map(at => {
      expect listed.json_at("{at}.is_preferred") == "true"
      "/copies/{listed.text_at("{at}.id")}"
    })
}

test "a mark replaces the last one, which doesn't come back" {
  with_server(() => {
    curator = admin()
    [_, b, c] = send_three(curator) else panic("there are three")
    expect marked(curator).is_empty()
    expect prefer(curator, c) == 204 and marked(curator) == [c]
    expect prefer(curator, b) == 204 and marked(curator) == [b]
    expect prefer(curator, b) == 204 and unprefer(curator, c) == 204 and marked(curator) == [b]
    expect unprefer(curator, b) == 204 and marked(curator).is_empty()
  })
}

test "uploads don't move a mark, and it goes when its copy is removed" {
  with_server(() => {
    curator = admin()
    b = send_three(curator)[1]
    expect prefer(curator, b) == 204
    _ = send(curator, "fourth", "Moths fly.")
    expect send_copy(curator, "A", ["Moths fly."]).status() == 200
    expect send_copy(curator, "B", ["Moths  fly."]).status() == 200
    expect marked(curator) == [b]

    expect curator.delete(b).status() == 204
    expect prefer(curator, b) == 404 and unprefer(curator, b) == 404
    _ = send(curator, "B", "Moths  fly.")
    expect marked(curator).is_empty()
  })
}

test "each version of each paper has its own mark" {
  with_server(() => {
    (curator, bats) = (admin(), "/papers/bats")
    b = send_three(curator)[1]
    e = ["D", "E"].map(file => send(curator, file, "Moths fly far."))[1]
    h = ["G", "H"].map(file => send(curator, file, "Moths fly.", bats))[1]
    expect prefer(curator, e) == 204 and prefer(curator, b) == 204
    expect marked(curator) == [b, e] and marked(curator, bats).is_empty()

    expect prefer(curator, h) == 204
    expect marked(curator) == [b, e] and marked(curator, bats) == [h]
  })
}

test "only a curator marks or unmarks a copy" {
  with_server(() => {
    (curator, cy) = (admin(), sign_up("cy"))
    [_, b, c] = send_three(curator) else panic("there are three")
    expect prefer(curator, b) == 204
    for (client, status) in [(anonymous(), 401), (cy, 403)] {
      expect prefer(client, c) == status and unprefer(client, b) == status
    }

    expect prefer(curator, "/copies/none") == 404 and unprefer(curator, "/copies/none") == 404
    expect marked(curator) == [b]

    expect curator.put("/curators/{scene.member_id("cy")}", "").status() == 204
    expect prefer(cy, c) == 204 and marked(curator) == [c]
  })
}

test "curators who mark and remove copies at once leave one mark" {
  with_server(() => {
    curator = admin()
    [a, b, c] = send_three(curator) else panic("there are three")
    expect prefer(curator, a) == 204
    simulate(only: [], () => {
      statuses = tasks.map_index(3, i => match i {
        0 => Int(curator.delete(a).status())
        1 => prefer(curator, b)
        else => prefer(curator, c)
      })

      expect statuses == [204, 204, 204]
      expect marked(curator) is [only] and (only == b or only == c)
    })
  })
}
