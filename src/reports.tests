import tasks
import server/scenarios { anonymous, checkpoint, move_clock, power_loss, start, wait }
import ./scene {
  admin, confirm, downloaded, first_download, member_id, moths, reject_at, send_copy, sign_up,
  with_server,
}

with scenarios

const stamp = "Downloaded by Ann Lee on 3 May 2026"
const full_text = "Moths fly.\n{stamp}"

test "a refused text with a stamp is reported, until it's dismissed or its copy is removed" {
  with_server(() => {
    (ann, bo, curator) = (sign_up("ann"), sign_up("bo"), admin())
    _ = confirm(curator, downloaded)
    copy_id = send_copy(ann, "F", ["Moths fly."]).text_at("id")
    listing = anonymous().get(moths).body
    for _ in 0..2 {
      refusal = send_copy(bo, "F", [full_text])
      expect refusal.status() == 409
      expect refusal.body
        == `{"error":"other_text","message":"this file is stored with another text"}`
    }

    power_loss()
    start([])
    listed = curator.get("/reports")
    expect listed.int_at("reports.size") == 1 and listed.json_at("next") == "null"
    expect listed.text_at("reports.0.copy") == copy_id
    expect listed.text_at("reports.0.paper") == "10.1000/moths"
    expect listed.text_at("reports.0.contributor") == member_id("bo")
    expect listed.text_at("reports.0.sent_at").starts_with("2027-03-01T09:00")
    expect listed.text_at("reports.0.line") == stamp
    expect anonymous().get(moths).body == listing and anonymous().get(first_download()).body == "F"

    path = "/reports/{listed.text_at("reports.0.id")}"
    for (client, status) in [(anonymous(), 401), (bo, 403)] {
      expect client.get("/reports").status() == status and client.delete(path).status() == status
    }

    expect curator.delete(path).status() == 204 and curator.delete(path).status() == 404
    refusal = send_copy(bo, "F", [full_text], paper: "/papers/bats")
    expect refusal.status() == 409
    expect refusal.body
      == `{"error":"other_paper","message":"this file is stored under another paper"}`
    again = curator.get("/reports")
    expect again.int_at("reports.size") == 1 and again.text_at("reports.0.paper") == "10.1000/moths"
    expect curator.delete(path).status() == 404

    expect curator.delete("/copies/{copy_id}").status() == 204
    expect curator.get("/reports").int_at("reports.size") == 0
  })
}

test "there's no report without a confirmed stamp, or on a copy that's held back already" {
  with_server(() => {
    (ann, curator) = (sign_up("ann"), admin())
    _ = confirm(curator, downloaded)
    _ = scene.propose(curator, scene.confidential)
    _ = send_copy(ann, "F", ["Moths fly."])
    _ = send_copy(ann, "G", ["Moths fly.\nDownloaded by Ann on 3 May"])
    expect send_copy(ann, "F", ["Moths  fly."]).status() == 409
    expect send_copy(ann, "F", ["Moths fly.\nConfidential copy for Ann"]).status() == 409
    expect send_copy(ann, "G", ["Moths fly.\nDownloaded by Bo on 4 May"]).status() == 409
    expect curator.get("/reports").body == `{"reports":[],"next":null}`
  })
}

test "a refusal has the same headers whether or not it saves a report" {
  with_server(() => {
    ann = sign_up("ann")
    _ = confirm(admin(), downloaded)
    _ = send_copy(ann, "F", ["Moths fly."])
    names = ["Bats fly.", full_text].map(text => {
      send_copy(ann, "F", [text]).header_text.lines().map(line => "{line.cut(':').0}")
    })

    expect names[0] == names[1]
  })
}

test "a report has the first stamp line as it was sent, cut to 400 characters" {
  with_server(() => {
    curator = admin()
    _ = confirm(curator, scene.confidential)
    _ = send_copy(curator, "F", ["Moths fly."])
    opening = " Con\u{fb01}dential copy for "  // 22 characters
    _ = send_copy(curator, "F", [
      "Moths",
      "fly.\r\n{opening}{"ë".repeat(379)}",
      "Confidential copy for Bo",
    ])
    expect curator.get("/reports").text_at("reports.0.line") == opening + "ë".repeat(378)
  })
}

test "reports are listed in pages, oldest first, and outlast a repeat and a rejection" {
  with_server(() => {
    (ann, bo, curator) = (sign_up("ann"), sign_up("bo"), admin())
    template = confirm(curator, downloaded)
    for file in ["F", "G"] { _ = send_copy(ann, file, ["Moths fly."]) }
    for i, (sender, file) in [(bo, "G"), (bo, "F"), (ann, "G")] {
      _ = send_copy(sender, file, ["Downloaded by Cy on {i}"])
      move_clock(-1h)
    }

    first = curator.get("/reports?limit=2")
    rest = curator.get("/reports?from={first.text_at("next")}")
    for i in 0..2 {
      expect first.text_at("reports.{i}.line") == "Downloaded by Cy on {i}"
    }

    expect rest.int_at("reports.size") == 1
    expect rest.text_at("reports.0.line") == "Downloaded by Cy on 2"

    listed = curator.get("/reports").body
    _ = send_copy(bo, "G", [full_text])
    reject_at(curator, template)
    wait(1m)
    expect curator.get("/reports").body == listed
  })
}

test "whatever fails, a refusal's report is kept or logged as lost, and a retry saves it once" {
  set_time_limit(5m)
  with_server(() => {
    (bo, curator) = (sign_up("bo"), admin())
    _ = confirm(curator, downloaded)
    _ = send_copy(curator, "F", ["Moths fly."])
    since = checkpoint()
    reply = simulate(() => send_copy(bo, "F", [full_text]))
    if reply.end is :status(409) and not since.was_logged("may have been lost") {
      expect curator.get("/reports").int_at("reports.size") == 1
    }

    expect send_copy(bo, "F", [full_text]).status() == 409
    expect curator.get("/reports").int_at("reports.size") == 1
  })
}

test "when a file's two texts arrive at once, it's either held back or reported once" {
  set_time_limit(5m)
  with_server(() => {
    (ann, bo, curator) = (sign_up("ann"), sign_up("bo"), admin())
    _ = confirm(curator, downloaded)
    statuses = simulate(only: [], () => tasks.map_index(3, i => {
      (if i == 0 {
        send_copy(ann, "F", ["Moths fly."])
      } else {
        send_copy(bo, "F", [full_text])
      }).status()
    }))

    is_served = statuses[0] == 201
    expect statuses.sorted() == if is_served { [201, 409, 409] } else { [200, 201, 409] }
    expect curator.get("/reports").int_at("reports.size") == if is_served { 1 } else { 0 }
  })
}

test "a copy that's removed while it's being reported leaves no report" {
  set_time_limit(5m)
  with_server(() => {
    (bo, curator) = (sign_up("bo"), admin())
    _ = confirm(curator, downloaded)
    id = send_copy(curator, "F", ["Moths fly."]).text_at("id")
    statuses = simulate(only: [], () => tasks.map_index(2, i => {
      (if i == 0 {
        send_copy(bo, "F", [full_text])
      } else {
        curator.delete("/copies/{id}")
      }).status()
    }))

    is_stored = curator.get("{moths}/copies").int_at("copies.size") == 1
    expect statuses == [if is_stored { 201 } else { 409 }, 204]
    expect curator.get("/reports").int_at("reports.size") == 0
  })
}

test "a report that can't be saved is logged, and the refusal is the same" {
  with_server(() => {
    (bo, curator) = (sign_up("bo"), admin())
    _ = confirm(curator, downloaded)
    _ = send_copy(curator, "F", ["Moths fly."])

    // The disk fails at each of an upload's writes in turn, until it's the report's.
    since = checkpoint()
    for writes in 0..20 {
      scenarios.set_disk_fault(:error_after(writes), optional: true)
      reply = send_copy(bo, "F", [full_text])
      scenarios.set_disk_fault(:ok)
      if since.was_logged("may have been lost") {
        expect reply.status() == 409 and reply.text_at("error") == "other_text"
        break
      }
    }

    expect since.was_logged("may have been lost") and not since.was_logged("Ann Lee")
  })
}

test "a clean file that was first sent with a stamp is held back, unreported, until it's removed" {
  with_server(() => {
    (ann, eve, curator) = (sign_up("ann"), sign_up("eve"), admin())
    _ = confirm(curator, scene.licensed)
    id = send_copy(eve, "F", ["Moths fly.\nLicensed to Eve"]).text_at("id")
    refusal = send_copy(ann, "F", ["Moths fly."])
    expect refusal.status() == 409 and refusal.text_at("error") == "other_text"
    expect curator.get("/reports").int_at("reports.size") == 0

    expect curator.delete("/copies/{id}").status() == 204
    expect send_copy(ann, "F", ["Moths fly."]).status() == 201
    expect anonymous().get(first_download()).body == "F"
  })
}
