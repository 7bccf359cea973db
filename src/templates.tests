import tasks
import server/scenarios { TestClient, anonymous, power_loss, start }
import ./scene {
  admin, column, confirm_at, member_id, reject_at, send_copy, sign_up, template_paths, with_server,
}

with scenarios

test "a template is proposed, confirmed and later rejected" {
  with_server(() => {
    curator = admin()
    expect scene.propose(curator, `Licensed to {text}`).status() == 201
    expect curator.get("/templates").text_at("templates.0.pattern") == `Licensed to {text}`

    path = scene.confirm(curator, `Licensed  to{text}`)
    power_loss()
    start([])
    expect curator.get("/templates").int_at("templates.size") == 0
    expect curator.get("/templates?status=confirmed").text_at("templates.0.pattern")
      == `Licensed to {text}`

    reject_at(curator, path)
    expect scene.propose(curator, `Licensed to {text}`).text_at("status") == "rejected"
  })
}

test "a pattern that can't be read is refused with the reason" {
  with_server(() => {
    refused = scene.propose(admin(), `Licensed to {name}`)
    expect refused.status() == 400 and refused.contains("must be one line")
  })
}

test "a floating pattern is a template of its own, and needs five letters" {
  with_server(() => {
    curator = admin()
    for source in [
      `Copy for {anywhere}{text}`,
      `{anywhere}Copy {numeric}`,
      "\{anywhere}Copy\u{3164}\{text}",
    ] {
      expect scene.propose(curator, source).status() == 400
    }

    for source in [`{anywhere}Copy f{text}`, `Copy f{text}`] {
      expect scene.propose(curator, source).status() == 201
    }
  })
}

test "100 floating templates may be confirmed, even if two curators take the last place at once" {
  set_time_limit(5m)
  with_server(() => {
    curator = admin()
    paths = List.filled_by(99, i => scene.confirm(curator, "\{anywhere}Press {i}"))
    last = ["Private", "Licensed"].map(word => {
      "{scene.write_template(curator, "\{anywhere}{word}")}/confirm"
    })

    statuses = tasks.map_index(2, i => curator.post(last[i], "").status())
    expect statuses.sorted() == [200, 409]
    refused = last[if statuses[0] == 409 { 0 } else { 1 }]

    _ = scene.confirm(curator, "Private")
    expect curator.post(refused, "").status() == 409
    reject_at(curator, paths[0])
    expect curator.post(refused, "").status() == 200
  })
}

test "only curators see or decide templates" {
  with_server(() => {
    path = scene.confirm(admin(), `Licensed to {text}`)
    for (client, status) in [(sign_up("ann"), 403), (anonymous(), 401)] {
      expect client.get("/templates").status() == status
      expect scene.propose(client, "Moths fly.").status() == status
      expect client.post("{path}/confirm", "").status() == status
      expect client.post("{path}/reject", "").status() == status
    }
  })
}

const anns_pages: List<Text> = [
  "Moths fly.\nDownloaded by Ann Lee on 3 May 2026",
  "Moths rest.\nDownloaded by Ann Lee on 3 May 2026",
]

const bobs_pages: List<Text> = [
  "Bats fly.\nLicensed to bob@x.org",
  "Bats rest.\nLicensed to bob@x.org",
]

fn proposers(curator: TestClient, status: Str = "proposed") -> List<Text> {
  column(curator.get("/templates?status={status}"), "templates", "proposed_by")
}

fn remove_for(client: TestClient, member_id: Str) -> Int {
  client.delete("/templates?proposed_by={member_id}").status()
}

test "a curator removes one member's waiting proposals, and no decided template" {
  with_server(() => {
    (ann, bob, curator) = (sign_up("ann"), sign_up("bob"), admin())
    (ann_id, bob_id) = (member_id("ann"), member_id("bob"))
    _ = send_copy(ann, "a", anns_pages, "/papers/moths")
    _ = send_copy(bob, "b", bobs_pages, "/papers/bats")
    expect proposers(curator) == [ann_id, bob_id]

    expect remove_for(anonymous(), ann_id) == 401 and remove_for(bob, ann_id) == 403
    expect remove_for(curator, "") == 400 and curator.delete("/templates").status() == 400
    expect remove_for(curator, "nobody") == 204 and proposers(curator) == [ann_id, bob_id]
    expect remove_for(curator, ann_id) == 204 and remove_for(curator, ann_id) == 204
    expect proposers(curator) == [bob_id]
    power_loss()
    start([])
    expect proposers(curator) == [bob_id]

    _ = send_copy(ann, "c", anns_pages, "/papers/ants")
    waiting = curator.get("/templates")
    expect proposers(curator) == [bob_id, ann_id]
    expect waiting.text_at("templates.1.pattern") == scene.downloaded
    confirm_at(curator, template_paths(waiting)[1])
    reject_at(curator, template_paths(waiting)[0])

    expect remove_for(curator, ann_id) == 204 and remove_for(curator, bob_id) == 204
    expect proposers(curator, "confirmed") == [ann_id]
      and proposers(curator, "rejected") == [bob_id]
    for paper in ["/papers/moths", "/papers/ants"] {
      version = anonymous().get(paper).text_at("versions.0.id")
      expect anonymous().get("{paper}/versions/{version}/file").text_at("error") == "no_clean_copy"
    }
  })
}

test "a proposal belongs to whoever first caused or wrote it" {
  with_server(() => {
    (ann, bob, curator) = (sign_up("ann"), sign_up("bob"), admin())
    (ann_id, bob_id) = (member_id("ann"), member_id("bob"))
    _ = send_copy(ann, "a", anns_pages)
    _ = send_copy(bob, "b", anns_pages)
    expect curator.put("/curators/{bob_id}", "").status() == 204
    expect scene.propose(bob, scene.downloaded).text_at("proposed_by") == ann_id
    expect scene.propose(bob, scene.confidential).text_at("proposed_by") == bob_id
    expect remove_for(curator, bob_id) == 204 and proposers(curator) == [ann_id]
  })
}

test "proposals can be removed while the disk is full" {
  with_server(() => {
    (ann, curator) = (sign_up("ann"), admin())
    ann_id = member_id("ann")
    _ = send_copy(ann, "a", anns_pages)

    // `set_disk_fault(:full)` would also refuse writes to the room that the store has set aside.
    scenarios.TestHost { id: 0 }.edit_disk(disk => { disk.free_bytes = 0 })
    expect send_copy(ann, "b", bobs_pages).status() == 507
    expect remove_for(curator, ann_id) == 204 and proposers(curator).is_empty()
  })
}

test "a proposal that's confirmed and removed at once is either confirmed or gone" {
  with_server(() => {
    (ann, curator) = (sign_up("ann"), admin())
    ann_id = member_id("ann")
    _ = send_copy(ann, "a", anns_pages)
    template = template_paths(curator.get("/templates"))[0]
    simulate(only: [], () => {
      statuses = tasks.map_index(3, i => match i {
        0 => Int(curator.post("{template}/confirm", "").status())
        1 => remove_for(curator, ann_id)
        else => Int(send_copy(ann, "b", anns_pages).status())
      })

      expect statuses == [200, 204, 201] or statuses == [404, 204, 201]
      held_back = if statuses[0] == 200 { 2 } else { 0 }
      expect anonymous().get(scene.moths).int_at("versions.0.stamped_copies") == held_back
    })
  })
}

test "templates are listed in pages, and every list takes a limit from 1 to 200" {
  with_server(() => {
    curator = admin()
    patterns = ["Licensed to", "Printed for", "Sold to"].map(words => "{words} \{text}")
    for pattern in patterns { _ = scene.propose(curator, pattern) }
    first = curator.get("/templates?limit=2")
    expect column(first, "templates", "pattern") == patterns[..2]
    rest = curator.get("/templates?limit=2&from={first.text_at("next")}")
    expect column(rest, "templates", "pattern") == patterns[2..] and rest.json_at("next") == "null"

    for list in ["/templates", "/reports", "{scene.moths}/copies"] {
      for (limit, status) in [(0, 400), (1, 200), (200, 200), (201, 400)] {
        expect curator.get("{list}?limit={limit}").status() == status
      }
    }
  })
}

test "a template names the curator who last changed its status" {
  with_server(() => {
    (root, bob, bob_id) = (admin(), sign_up("bob"), member_id("bob"))
    root_id = anonymous().post("/login", "name=root&password=a+long+secret", :form).text_at("id")
    expect root.put("/curators/{bob_id}", "").status() == 204
    written = scene.propose(root, scene.licensed)
    expect written.json_at("decided_by") == "null" and written.json_at("decided_at") == "null"

    template = "/templates/{written.text_at("id")}"
    confirmed = root.post("{template}/confirm", "")
    expect confirmed.text_at("decided_by") == root_id
    scenarios.wait(1m)
    expect bob.post("{template}/confirm", "").body == confirmed.body

    rejected = bob.post("{template}/reject", "")
    expect rejected.text_at("decided_by") == bob_id and rejected.text_at("proposed_by") == root_id
  })
}

test "removing a copy leaves the example that it gave to a proposal" {
  with_server(() => {
    curator = admin()
    id = send_copy(sign_up("ann"), "a", anns_pages).text_at("id")
    waiting = curator.get("/templates")
    expect waiting.int_at("templates.size") == 1
    expect column(waiting, "templates.0.examples", "upload") == [id]

    expect curator.delete("/copies/{id}").status() == 204
    expect anonymous().get(scene.moths).status() == 404
    expect curator.get("/templates").body == waiting.body
  })
}
