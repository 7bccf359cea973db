import server/scenarios { anonymous, power_loss, start }
import ./scene { admin, sign_up, with_server }

with scenarios

test "a template is proposed, confirmed and later rejected" {
  with_server(() => {
    curator = admin()
    expect scene.propose(curator, `Licensed to {text}`).status() == 201
    expect curator.get("/templates").text_at("templates.0.pattern") == `Licensed to {text}`

    path = scene.confirm(curator, `Licensed  to{text}`)
    power_loss()
    start([])
    expect curator.get("/templates").int_at("templates.size") == 0
    expect curator.get("/templates?status=confirmed").text_at("templates.0.pattern")
      == `Licensed to {text}`

    expect curator.post("{path}/reject", "").text_at("status") == "rejected"
    expect scene.propose(curator, `Licensed to {text}`).text_at("status") == "rejected"
  })
}

test "a pattern that can't be read is refused with the reason" {
  with_server(() => {
    refused = scene.propose(admin(), `Licensed to {name}`)
    expect refused.status() == 400 and refused.contains("must be one line")
  })
}

test "only curators see or decide templates" {
  with_server(() => {
    path = scene.confirm(admin(), `Licensed to {text}`)
    for (client, status) in [(sign_up("ann"), 403), (anonymous(), 401)] {
      expect client.get("/templates").status() == status
      expect scene.propose(client, "Moths fly.").status() == status
      expect client.post("{path}/confirm", "").status() == status
      expect client.post("{path}/reject", "").status() == status
    }
  })
}
