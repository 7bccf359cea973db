// Helpers for the tests that run the whole server on a simulated network, disk and clock.
import json
import server/scenarios { Reply, TestClient, anonymous, as_user }
import ./main

// The path of the paper that most scenes are about.
pub const moths = "/papers/10.1000%2Fmoths"

// Three templates, and three texts of that paper.
pub const downloaded = `Downloaded by {text} on {numeric}`
pub const floating = `{anywhere}Downloaded by {text} on {date}`
pub const confidential = `Confidential copy for {text}`
pub const clean = "We caught 12 moths."
pub const for_ann = "We caught 12 moths.\nDownloaded by Ann Lee on 3 May 2026"
pub const for_bo = "Downloaded by Bo on 2026-06-01\nWe caught\n12 moths."

pub const settings: List<Text> = ["ADMIN_NAME=root", "ADMIN_PASSWORD=a long secret"]

pub fn with_server(scene: fn()) { scenarios.run(main.main, settings: settings, scene) }

pub fn admin() -> TestClient {
  as_user("root").with_login(anonymous().post("/login", "name=root&password=a+long+secret", :form))
}

pub fn sign_up(name: Str) -> TestClient {
  as_user(name).with_login(anonymous().post("/join", "name={name}&password={name}+password", :form))
}

pub fn member_id(name: Str) -> Text {
  anonymous().post("/login", "name={name}&password={name}+password", :form).text_at("id")
}

pub fn send_copy(
  client: TestClient,
  file: Str,
  pages: [Text] = ["Moths fly."],
  paper: Str = moths,
) -> Reply {
  send_form(client, file, json.encode(pages), paper)
}

pub fn send_form(client: TestClient, file: Str, pages_json: Str, paper: Str = moths) -> Reply {
  part = "--edge\r\ncontent-disposition: form-data; name="
  body = "{part}\"file\"; filename=\"for-ann.pdf\"\r\n\r\n{file}\r\n"
    + "{part}\"pages\"\r\n\r\n{pages_json}\r\n--edge--\r\n"
  client.with_header("content-type", "multipart/form-data; boundary=edge")
    .call_with_bytes("POST", "{paper}/copies", body)
}

pub fn propose(curator: TestClient, pattern: Str) -> Reply {
  curator.post("/templates", json.object().put("pattern", pattern).finish())
}

// Returns the template's path.
pub fn confirm(curator: TestClient, pattern: Str) -> Text {
  path = "/templates/{propose(curator, pattern).text_at("id")}"
  expect curator.post("{path}/confirm", "").text_at("status") == "confirmed"
  path
}

// The path at which readers download the paper's first version.
pub fn first_download() -> Text {
  "{moths}/versions/{anonymous().get(moths).text_at("versions.0.id")}/file"
}
