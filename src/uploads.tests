import error
import tasks
import server/scenarios { anonymous }
import ./samples
import ./scene { moths, send_copy, sign_up, with_server }
import ./state { Template }
import ./transcript { Transcript }

with scenarios

test "a file is stored once, however its paper's id is capitalized" {
  with_server(() => {
    first = send_copy(sign_up("ann"), "%PDF-a")
    expect first.status() == 201 and first.text_at("paper") == "10.1000/moths"

    again = send_copy(sign_up("bo"), "%PDF-a", paper: "/papers/10.1000%2FMOTHS")
    expect again.status() == 200 and again.body == first.body
  })
}

test "one file can't be a copy of two papers" {
  with_server(() => {
    ann = sign_up("ann")
    expect send_copy(ann, "%PDF-a").status() == 201
    expect send_copy(ann, "%PDF-a", paper: "/papers/bats").text_at("error") == "other_paper"
  })
}

test "an upload needs an account, a paper's id and a form" {
  with_server(() => {
    ann = sign_up("ann")
    expect send_copy(anonymous(), "%PDF-a").status() == 401
    expect send_copy(ann, "%PDF-a", paper: "/papers/two%20words").status() == 400
    expect ann.post("{moths}/copies", "\{}").status() == 415
  })
}

test "when two contributors send one file at once, it's stored once" {
  with_server(() => {
    people = [sign_up("ann"), sign_up("bo")]
    replies = simulate(only: [], () => tasks.map_index(2, i => send_copy(people[i], "%PDF-a")))
    expect replies.map(reply => reply.status()).sorted() == [200, 201]
    expect replies[0].body == replies[1].body
  })
}

test "one file can't have two texts" {
  with_server(() => {
    ann = sign_up("ann")
    expect send_copy(ann, "%PDF-a", ["Moths fly.\nDownloaded by Ann"]).status() == 201
    expect send_copy(ann, "%PDF-a", ["Moths fly."]).text_at("error") == "other_text"
  })
}

type LineCount = Int where 1 <= it <= 5_000
type LineWidth = Int where 1 <= it <= 200

// A read may have to examine all of a paper's text, and has to finish in seconds.
test "one contributor gives a paper at most 2.1 million lines and 128 MiB, in any shape" (
  lines: LineCount,
  width: LineWidth,
) {
  set_time_limit(5m)
  text = Transcript { pages: ["{"a".repeat(width)}\n".repeat(lines)] }
  var state = State()
  text_bytes = study.arrival_of(state, text).examined.text_bytes
  for i in 0..1_000 {
    row = PaperCopy { ..samples.row("{i}"), text_bytes }
    _ = admit(state, row, text) catch error.Error { status: 403, .. } { break }
    state.copies.insert("{i}", row)
  }

  stored_lines = state.copies.size() * lines
  expect stored_lines <= 2_100_000 and stored_lines * width <= 128 << 20

  // There's still room for 1,000 copies of an ordinary paper.
  if lines <= 800 and width <= 100 { expect state.copies.size() == 1_000 }
}

const names_ann = "Ann Lee, saved 2026-05-03"

// Bo uploads a line that leads to a proposal with Ann's name in it. This returns his reply's status
// and the part of the next id that isn't random, which he'd see if he sent two uploads at once.
fn what_bo_learns(is_proposed_already: Bool, waiting: Int) -> (u16, Text) {
  var state = State(), tx = saved_state.fake_tx("bo", Moment.epoch())
  for i in 0..waiting {
    state.templates.insert("{i}", Template {
      ..samples.template("Copy {i}", :proposed),
      proposer: "bo",
    })
  }

  arrival = study.arrival_of(state, Transcript { pages: [names_ann, names_ann] })
  expect arrival.suggestions.map(found => "{found.pattern}") == [`Ann Lee, saved {numeric}`]
  if is_proposed_already {
    state.templates.insert("t", samples.template(`Ann Lee, saved {numeric}`, :proposed))
  }

  reply = save(edit state, edit tx, arrival, attachments.fake_file("guess"))
  (reply.status, tx.new_id()[..14])
}

test "an upload doesn't show whether a name is among the proposals, even at the quota" {
  waiting = each(0, 10_000)
  expect what_bo_learns(true, waiting) == what_bo_learns(false, waiting)
}
