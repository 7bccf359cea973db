// Helpers for the tests that run the whole server on a simulated network, disk and clock.
import codec
import json
import sha256
import server/scenarios { Reply, TestClient, anonymous, as_user, becomes_true }
import ./main

// The path of the paper that most scenes are about.
pub const moths = "/papers/10.1000%2Fmoths"

// Four templates, and three texts of that paper.
pub const downloaded = `Downloaded by {text} on {numeric}`
pub const floating = `{anywhere}Downloaded by {text} on {date}`
pub const confidential = `Confidential copy for {text}`
pub const licensed = `Licensed to {text}`
pub const clean = "We caught 12 moths."
pub const for_ann = "We caught 12 moths.\nDownloaded by Ann Lee on 3 May 2026"
pub const for_bo = "Downloaded by Bo on 2026-06-01\nWe caught\n12 moths."

pub const settings: List<Text> = ["ADMIN_NAME=root", "ADMIN_PASSWORD=a long secret"]

pub fn with_server(scene: fn()) { scenarios.run(main.main, settings: settings, scene) }

pub fn admin() -> TestClient {
  as_user("root").with_login(anonymous().post("/login", "name=root&password=a+long+secret", :form))
}

pub fn sign_up(name: Str) -> TestClient {
  as_user(name).with_login(anonymous().post("/join", "name={name}&password={name}+password", :form))
}

pub fn member_id(name: Str) -> Text {
  anonymous().post("/login", "name={name}&password={name}+password", :form).text_at("id")
}

pub fn send_copy(
  client: TestClient,
  file: Str,
  pages: [Text] = ["Moths fly."],
  paper: Str = moths,
) -> Reply {
  send_form(client, file, json.encode(pages), paper)
}

pub fn send_form(client: TestClient, file: Str, pages_json: Str, paper: Str = moths) -> Reply {
  part = "--edge\r\ncontent-disposition: form-data; name="
  body = "{part}\"file\"; filename=\"for-ann.pdf\"\r\n\r\n{file}\r\n"
    + "{part}\"pages\"\r\n\r\n{pages_json}\r\n--edge--\r\n"
  client.with_header("content-type", "multipart/form-data; boundary=edge")
    .call_with_bytes("POST", "{paper}/copies", body)
}

pub fn propose(curator: TestClient, pattern: Str) -> Reply {
  curator.post("/templates", json.object().put("pattern", pattern).finish())
}

// Writes a template, unless it's known already, and returns its path.
pub fn write_template(curator: TestClient, pattern: Str) -> Text {
  "/templates/{propose(curator, pattern).text_at("id")}"
}

// Writes a template, confirms it and returns its path.
pub fn confirm(curator: TestClient, pattern: Str) -> Text {
  template = write_template(curator, pattern)
  confirm_at(curator, template)
  template
}

// These two take a template's path.
pub fn confirm_at(curator: TestClient, template: Str) {
  reply = curator.post("{template}/confirm", "")
  expect reply.status() == 200 and reply.text_at("status") == "confirmed"
}

pub fn reject_at(curator: TestClient, template: Str) {
  reply = curator.post("{template}/reject", "")
  expect reply.status() == 200 and reply.text_at("status") == "rejected"
}

// The paths of the templates in a reply that lists some.
pub fn template_paths(listed: Reply) -> List<Text> {
  column(listed, "templates", "id").map(id => "/templates/{id}")
}

// Where each item of a reply's list is, such as "copies.0".
pub fn items(reply: Reply, list: Str) -> List<Text> {
  List.filled_by(reply.int_at("{list}.size"), at => "{list}.{at}")
}

// One field of each item of a reply's list.
pub fn column(reply: Reply, list: Str, field: Str) -> List<Text> {
  items(reply, list).map(item => reply.text_at("{item}.{field}"))
}

pub fn wait_for_rechecks(curator: TestClient) {
  expect becomes_true(1m, () => curator.get("/rechecks").int_at("copies_left") == 0)
}

pub fn hash(text: Str) -> Text { codec.hex(sha256.sha256(text)) }

// The path at which readers download the paper's first version.
pub fn first_download() -> Text {
  "{moths}/versions/{anonymous().get(moths).text_at("versions.0.id")}/file"
}
