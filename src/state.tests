// These tests break each rule in `State.rules` on purpose. The routes never do, so nothing else
// would notice if a rule were weakened or removed.
import ./samples { add_copy, template }

// Returns whether someone in this role may make this edit of a State that has the copy "c" and the
// confirmed template "t".
fn is_allowed(role: Int, make_edit: fn(edit State)) -> Bool {
  var before = State {}
  add_copy(edit before, "c")
  before.templates.insert("t", template("Licensed", :confirmed))
  var after = copy before, tx = saved_state.fake_tx("ann", Moment.epoch(), role)
  make_edit(edit after)
  saved_state.run_rules(before, after, edit tx)
  tx.broken_rule is none
}

test "a stored copy is never edited" {
  role = each(0..=2)
  expect is_allowed(role, state => add_copy(edit state, "d"))
  expect not is_allowed(role, state => state.copies.put("c", samples.row("unstamped")))
  expect not is_allowed(role, state => state.texts.put("c", Transcript { pages: ["Moths"] }))
}

test "a copy, its text and its finding are kept together" {
  expect not is_allowed(1, state => state.findings.remove("c"))
  expect not is_allowed(1, state => state.texts.remove("c"))
  expect not is_allowed(1, state => state.copies.insert("d", samples.row("d")))
}

test "only a curator removes a copy" {
  role = each(0..=2)
  is_saved = is_allowed(role, state => {
    state.copies.remove("c")
    state.texts.remove("c")
    state.findings.remove("c")
  })

  expect is_saved == (role > 0)
}

test "a template is never reworded or removed" {
  expect not is_allowed(2, state => state.templates.put("t", template("Sold", :confirmed)))
  expect not is_allowed(2, state => state.templates.remove("t"))
}

test "only a curator decides what is a stamp" {
  role = each(0..=2)
  expect is_allowed(role, state => state.templates.put("u", template("Sold", :proposed)))
  expect is_allowed(role, state => state.templates.put("u", template("Sold", :confirmed)))
    == (role > 0)
  expect is_allowed(role, state => state.templates.put("t", template("Licensed", :rejected)))
    == (role > 0)
}

test "at most 1,000 templates are confirmed" {
  total = each(1_000, 1_001)
  is_saved = is_allowed(
    1,
    state => for i in 1..total {
      state.templates.insert("{i}", template("Copy {i}", :confirmed))
    },
  )

  expect is_saved == (total == 1_000)
}
