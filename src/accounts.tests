import server/scenarios { anonymous, as_user }
import ./scene { admin, moths, send_copy, sign_up, with_server }

test "only an admin appoints and dismisses curators" with scenarios {
  with_server(() => {
    joined = anonymous().post("/join", "name=cy&password=cy+password", :form)
    other = anonymous().post("/join", "name=bo&password=bo+password", :form).text_at("id")
    (cy, post) = (as_user("cy").with_login(joined), "/curators/{joined.text_at("id")}")
    expect cy.put(post, "").status() == 403 and cy.get("{moths}/copies").status() == 403

    expect admin().put(post, "").status() == 204
    expect cy.get("{moths}/copies").status() == 200
    expect cy.put("/curators/{other}", "").status() == 403

    expect admin().delete(post).status() == 204
    expect cy.get("{moths}/copies").status() == 403
    expect admin().put("/curators/nobody", "").status() == 404
  })
}

test "logging out ends just that session" with scenarios {
  with_server(() => {
    first = sign_up("ann")
    login = anonymous().post("/login", "name=ann&password=ann+password", :form)
    second = as_user("ann").with_login(login)
    expect first.post("/logout", "").status() == 204
    expect send_copy(first, "F").status() == 401 and send_copy(second, "F").status() == 201
  })
}
