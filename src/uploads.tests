import tasks
import server/scenarios { anonymous }
import ./scene { moths, send_copy, sign_up, with_server }

with scenarios

test "a file is stored once, however its paper's id is capitalized" {
  with_server(() => {
    first = send_copy(sign_up("ann"), "%PDF-a")
    expect first.status() == 201 and first.text_at("paper") == "10.1000/moths"

    again = send_copy(sign_up("bo"), "%PDF-a", paper: "/papers/10.1000%2FMOTHS")
    expect again.status() == 200 and again.body == first.body
  })
}

test "one file can't be a copy of two papers" {
  with_server(() => {
    ann = sign_up("ann")
    expect send_copy(ann, "%PDF-a").status() == 201
    expect send_copy(ann, "%PDF-a", paper: "/papers/bats").text_at("error") == "other_paper"
  })
}

test "an upload needs an account, a paper's id and a form" {
  with_server(() => {
    ann = sign_up("ann")
    expect send_copy(anonymous(), "%PDF-a").status() == 401
    expect send_copy(ann, "%PDF-a", paper: "/papers/two%20words").status() == 400
    expect ann.post("{moths}/copies", "\{}").status() == 415
  })
}

test "when two contributors send one file at once, it's stored once" {
  with_server(() => {
    people = [sign_up("ann"), sign_up("bo")]
    replies = simulate(only: [], () => tasks.map_index(2, i => send_copy(people[i], "%PDF-a")))
    expect replies.map(reply => reply.status()).sorted() == [200, 201]
    expect replies[0].body == replies[1].body
  })
}
