import tasks
import server/scenarios { anonymous, power_loss, start }
import ./scene { admin, sign_up, with_server }

with scenarios

test "a template is proposed, confirmed and later rejected" {
  with_server(() => {
    curator = admin()
    expect scene.propose(curator, `Licensed to {text}`).status() == 201
    expect curator.get("/templates").text_at("templates.0.pattern") == `Licensed to {text}`

    path = scene.confirm(curator, `Licensed  to{text}`)
    power_loss()
    start([])
    expect curator.get("/templates").int_at("templates.size") == 0
    expect curator.get("/templates?status=confirmed").text_at("templates.0.pattern")
      == `Licensed to {text}`

    expect curator.post("{path}/reject", "").text_at("status") == "rejected"
    expect scene.propose(curator, `Licensed to {text}`).text_at("status") == "rejected"
  })
}

test "a pattern that can't be read is refused with the reason" {
  with_server(() => {
    refused = scene.propose(admin(), `Licensed to {name}`)
    expect refused.status() == 400 and refused.contains("must be one line")
  })
}

test "a floating pattern is a template of its own, and needs five letters" {
  with_server(() => {
    curator = admin()
    for source in [
      `Copy for {anywhere}{text}`,
      `{anywhere}Copy {numeric}`,
      "\{anywhere}Copy\u{3164}\{text}",
    ] {
      expect scene.propose(curator, source).status() == 400
    }

    for source in [`{anywhere}Copy f{text}`, `Copy f{text}`] {
      expect scene.propose(curator, source).status() == 201
    }
  })
}

test "100 floating templates may be confirmed, even if two curators take the last place at once" {
  set_time_limit(5m)
  with_server(() => {
    curator = admin()
    paths = List.filled_by(99, i => scene.confirm(curator, "\{anywhere}Press {i}"))
    last = ["Private", "Licensed"].map(word => {
      "/templates/{scene.propose(curator, "\{anywhere}{word}").text_at("id")}/confirm"
    })

    statuses = tasks.map_index(2, i => curator.post(last[i], "").status())
    expect statuses.sorted() == [200, 409]
    refused = last[if statuses[0] == 409 { 0 } else { 1 }]

    _ = scene.confirm(curator, "Private")
    expect curator.post(refused, "").status() == 409
    expect curator.post("{paths[0]}/reject", "").status() == 200
    expect curator.post(refused, "").status() == 200
  })
}

test "only curators see or decide templates" {
  with_server(() => {
    path = scene.confirm(admin(), `Licensed to {text}`)
    for (client, status) in [(sign_up("ann"), 403), (anonymous(), 401)] {
      expect client.get("/templates").status() == status
      expect scene.propose(client, "Moths fly.").status() == status
      expect client.post("{path}/confirm", "").status() == status
      expect client.post("{path}/reject", "").status() == status
    }
  })
}
