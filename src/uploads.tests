import sim
import tasks
import server/scenarios { anonymous }
import ./state { Template }
import ./samples
import ./scene { moths, send_copy, send_form, sign_up, with_server }

with scenarios

test "a file is stored once, however its paper's id is capitalized" {
  with_server(() => {
    first = send_copy(sign_up("ann"), "%PDF-a")
    expect first.status() == 201 and first.text_at("paper") == "10.1000/moths"

    again = send_copy(sign_up("bo"), "%PDF-a", paper: "/papers/10.1000%2FMOTHS")
    expect again.status() == 200 and again.body == first.body
  })
}

test "one file can't be a copy of two papers" {
  with_server(() => {
    ann = sign_up("ann")
    expect send_copy(ann, "%PDF-a").status() == 201
    expect send_copy(ann, "%PDF-a", paper: "/papers/bats").text_at("error") == "other_paper"
  })
}

test "an upload needs an account, a paper's id and a form" {
  with_server(() => {
    ann = sign_up("ann")
    expect send_copy(anonymous(), "%PDF-a").status() == 401
    expect send_copy(ann, "%PDF-a", paper: "/papers/two%20words").status() == 400
    expect ann.post("{moths}/copies", "\{}").status() == 415
  })
}

test "when two contributors send one file at once, it's stored once" {
  with_server(() => {
    people = [sign_up("ann"), sign_up("bo")]
    replies = simulate(only: [], () => tasks.map_index(2, i => send_copy(people[i], "%PDF-a")))
    expect replies.map(reply => reply.status()).sorted() == [200, 201]
    expect replies[0].body == replies[1].body
  })
}

test "one file can't have two texts" {
  with_server(() => {
    ann = sign_up("ann")
    expect send_copy(ann, "%PDF-a", ["Moths fly.\nDownloaded by Ann"]).status() == 201
    expect send_copy(ann, "%PDF-a", ["Moths fly."]).text_at("error") == "other_text"
  })
}

test "an empty file is refused, and so are pages that are malformed or blank" {
  with_server(() => {
    ann = sign_up("ann")
    expect send_copy(ann, "").status() == 400
    for pages in ["Moths fly.", "[1]", "[]", `["", " \n"]`] {
      expect send_form(ann, "%PDF-a", pages).status() == 400
    }
  })
}

test "pages with half of a surrogate pair are refused, and nothing is stored" {
  pages = each(`["Let \udefc = 1"]`, `["x \ud835"]`, `["x \udefc\ud835"]`, `["x \ud835", "\udefc"]`)

  with_server(() => {
    expect send_form(sign_up("ann"), "%PDF-a", pages).status() == 400
    expect anonymous().get(moths).status() == 404
  })
}

test "whole surrogate pairs and U+FFFD are text like any other" {
  with_server(() => {
    ann = sign_up("ann")
    for pages in [`["x \ud835\udefc"]`, `["x \ud835\udefd"]`, `["x \\udefc"]`, `["x \ufffd"]`] {
      expect send_form(ann, "%PDF-{pages}", pages).status() == 201
    }

    expect anonymous().get(moths).int_at("versions.size") == 4
  })
}

test "a text may have 4 MiB and 200,000 lines" {
  expect read_text("[\"{"a".repeat(4_194_300)}\"]").pages[0].size == 4_194_300
  expect read_text("[\"{"a".repeat(4_194_301)}\"]") fails error.Error { status: 413, .. }
  expect read_text("[\"a{`\n`.repeat(199_999)}\"]").pages[0].size == 200_000
  expect read_text("[\"a{`\n`.repeat(200_000)}\"]") fails error.Error { status: 413, .. }
}

test "once a paper has 1,000 copies, each contributor only has their ten places" {
  var state = State()
  for i in 0..1_000 {
    check_quotas(state, samples.row("{i}"))
    state.copies.insert("{i}", samples.row("{i}"))
  }

  expect check_quotas(state, samples.row("more")) fails error.Error { status: 409, .. }
  check_quotas(state, PaperCopy { ..samples.row("more"), paper: "bats" })

  from_bo = PaperCopy { ..samples.row("more"), contributor: "bo" }
  for i in 0..10 {
    check_quotas(state, from_bo)
    state.copies.insert("bo {i}", PaperCopy { ..samples.row("bo {i}"), contributor: "bo" })
  }

  expect check_quotas(state, from_bo) fails error.Error { status: 409, .. }
}

test "one contributor's 1,000 copies don't shut another's out" {
  var state = State()
  for i in 0..1_000 { samples.add_copy(edit state, "junk {i}", ["x"]) }

  real = PaperCopy { ..samples.row("real"), contributor: "bo" }
  expect admit(state, real, Transcript { pages: ["Moths fly."] }) is none
}

// Some copies from someone who isn't Bo.
data Crowd { contributor: u8, is_same_paper: Bool, hundreds: Hundreds, text_bytes: TextBytes }
type Crowds = List<Crowd> where it.size <= 3
type Hundreds = Int where 0 <= it <= 10
type TextBytes = Int where 0 <= it <= 17_000_000  // The largest text counts for nearly this.
type FewCopies = Int where 0 <= it <= 9

test "whatever others have sent, there's room for a contributor's first ten copies of a paper" (
  crowds: Crowds,
  sent_before: FewCopies,
  text_bytes: TextBytes,
) {
  set_time_limit(5m)
  var state = State()
  for number, crowd in crowds {
    for i in 0..100 * crowd.hundreds {
      state.copies.insert("{number}.{i}", PaperCopy {
        ..samples.row("{number}.{i}"),
        paper: if crowd.is_same_paper { "moths" } else { "bats" },
        contributor: "{crowd.contributor}",
        text_bytes: crowd.text_bytes,
      })
    }
  }

  for i in 0..sent_before {
    state.copies.insert("{i}", PaperCopy { ..samples.row("{i}"), contributor: "bo" })
  }

  next = PaperCopy { ..samples.row("next"), contributor: "bo", text_bytes }
  expect admit(state, next, Transcript { pages: ["Moths fly."] }) is none
}

type LineCount = Int where 1 <= it <= 5_000
type LineWidth = Int where 1 <= it <= 200

// A read may have to examine all of a paper's text, and has to finish in seconds.
test "one contributor gives a paper at most 2.1 million lines and 128 MiB, in any shape" (
  lines: LineCount,
  width: LineWidth,
) {
  set_time_limit(5m)
  text = Transcript { pages: ["{"a".repeat(width)}\n".repeat(lines)] }
  var state = State()
  text_bytes = study(state, "moths", :pdf, text).arrival.text_bytes
  for i in 0..1_000 {
    row = PaperCopy { ..samples.row("{i}"), text_bytes }
    _ = admit(state, row, text) catch error.Error { status: 403, .. } { break }
    state.copies.insert("{i}", row)
  }

  stored_lines = state.copies.size() * lines
  expect stored_lines <= 2_100_000 and stored_lines * width <= 128 << 20

  // There's still room for 1,000 copies of an ordinary paper.
  if lines <= 800 and width <= 100 { expect state.copies.size() == 1_000 }
}

test "a contributor stores at most 10 GiB of text" {
  var state = State()
  state.copies.insert("a", PaperCopy {
    ..samples.row("a"),
    paper: "bats",
    text_bytes: (10 << 30) - 5,
  })

  check_quotas(state, PaperCopy { ..samples.row("b"), text_bytes: 5 })
  over = PaperCopy { ..samples.row("b"), text_bytes: 6 }
  expect check_quotas(state, over) fails error.Error { status: 403, .. }
  check_quotas(state, PaperCopy { ..over, contributor: "bo" })
}

const names_ann = "Ann Lee, saved 2026-05-03"

// Bo uploads a line that leads to a proposal with Ann's name in it. This returns his reply's status
// and the part of the next id that isn't random, which he'd see if he sent two uploads at once.
fn what_bo_learns(is_proposed_already: Bool, waiting: Int) -> (u16, Text) {
  var state = State(), tx = saved_state.fake_tx("bo", Moment.epoch())
  for i in 0..waiting {
    state.templates.insert("{i}", Template {
      ..samples.template("Copy {i}", :proposed),
      proposer: "bo",
    })
  }

  studied = study(state, "moths", :pdf, Transcript { pages: [names_ann, names_ann] })
  arrival = Arrival { ..studied.arrival, suggestions: studied.survey.suggest([], _ => false) }
  expect arrival.suggestions.map(found => "{found.pattern}") == [`Ann Lee, saved {numeric}`]
  if is_proposed_already {
    state.templates.insert("t", samples.template(`Ann Lee, saved {numeric}`, :proposed))
  }

  reply = save(edit state, edit tx, arrival, attachments.fake_file("guess"))
  (reply.status, tx.new_id()[..14])
}

test "an upload doesn't show whether a name is among the proposals, even at the quota" {
  waiting = each(0, 10_000)
  expect what_bo_learns(true, waiting) == what_bo_learns(false, waiting)
}

test "an upload goes without just the comparisons that take too long, or that it has no time for" {
  sim.allow_panics(2)
  var state = State()
  junk_at = each(0..3)
  for at in 0..3 {
    text = if at == junk_at { "a\n".repeat(199_999) } else { "Moths fly.\nKopie für Ann" }
    samples.add_copy(edit state, "{at}", [text])
  }

  studied = study(state, "moths", :pdf, Transcript { pages: ["Moths fly.\nKopie für Bo"] })
  stored = Frozen.of(state)
  comparisons = compare_in_time(stored, studied, 20ms)
  expect comparisons.size == 2
  expect studied.survey.suggest(comparisons, _ => false).map(found => "{found.pattern}")
    == [`Kopie für {text}`]
  expect tasks.limit_waits(time_to_save, () => compare_in_time(stored, studied, 20ms)).is_empty()
}
