import server/scenarios { anonymous, power_loss, start }
import ./scene {
  admin, confirm, downloaded, first_download, member_id, moths, send_copy, sign_up, with_server,
}

with scenarios

const stamp = "Downloaded by Ann Lee on 3 May 2026"
const full_text = "Moths fly.\n{stamp}"

test "a refused text with a stamp is reported, until it's dismissed or its copy is removed" {
  with_server(() => {
    (ann, bo, curator) = (sign_up("ann"), sign_up("bo"), admin())
    _ = confirm(curator, downloaded)
    copy_id = send_copy(ann, "F", ["Moths fly."]).text_at("id")
    listing = anonymous().get(moths).body
    for _ in 0..2 {
      refusal = send_copy(bo, "F", [full_text])
      expect refusal.status() == 409
      expect refusal.body
        == `{"error":"other_text","message":"this file is stored with another text"}`
    }

    power_loss()
    start([])
    listed = curator.get("/reports")
    expect listed.int_at("reports.size") == 1 and listed.json_at("next") == "null"
    expect listed.text_at("reports.0.copy") == copy_id
    expect listed.text_at("reports.0.paper") == "10.1000/moths"
    expect listed.text_at("reports.0.contributor") == member_id("bo")
    expect listed.text_at("reports.0.sent_at").starts_with("2027-03-01T09:00")
    expect listed.text_at("reports.0.line") == stamp
    expect anonymous().get(moths).body == listing and anonymous().get(first_download()).body == "F"

    path = "/reports/{listed.text_at("reports.0.id")}"
    for (client, status) in [(anonymous(), 401), (bo, 403)] {
      expect client.get("/reports").status() == status and client.delete(path).status() == status
    }

    expect curator.delete(path).status() == 204 and curator.delete(path).status() == 404
    refusal = send_copy(bo, "F", [full_text], paper: "/papers/bats")
    expect refusal.status() == 409
    expect refusal.body
      == `{"error":"other_paper","message":"this file is stored under another paper"}`
    again = curator.get("/reports")
    expect again.int_at("reports.size") == 1 and again.text_at("reports.0.paper") == "10.1000/moths"
    expect curator.delete(path).status() == 404

    expect curator.delete("/copies/{copy_id}").status() == 204
    expect curator.get("/reports").int_at("reports.size") == 0
  })
}

test "there's no report without a confirmed stamp, or on a copy that's held back already" {
  with_server(() => {
    (ann, curator) = (sign_up("ann"), admin())
    _ = confirm(curator, downloaded)
    _ = scene.propose(curator, scene.confidential)
    _ = send_copy(ann, "F", ["Moths fly."])
    _ = send_copy(ann, "G", ["Moths fly.\nDownloaded by Ann on 3 May"])
    expect send_copy(ann, "F", ["Moths  fly."]).status() == 409
    expect send_copy(ann, "F", ["Moths fly.\nConfidential copy for Ann"]).status() == 409
    expect send_copy(ann, "G", ["Moths fly.\nDownloaded by Bo on 4 May"]).status() == 409
    expect curator.get("/reports").body == `{"reports":[],"next":null}`
  })
}
