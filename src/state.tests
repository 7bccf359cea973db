// These tests break each rule in `State.rules` on purpose. The routes never do, so nothing else
// would notice if a rule were weakened or removed.
import sim
import tasks
import ./samples { add_copy, template }

// Returns whether someone in this role may make this edit of a State that has the copy "c" and the
// confirmed template "t".
fn is_allowed(role: Int, make_edit: fn(edit State)) -> Bool {
  var before = State {}
  add_copy(edit before, "c")
  before.templates.insert("t", template("Licensed", :confirmed))
  var after = copy before, tx = saved_state.fake_tx("ann", Moment.epoch(), role)
  make_edit(edit after)
  saved_state.run_rules(before, after, edit tx)
  tx.broken_rule is none
}

test "a stored copy is never edited" {
  role = each(0..=2)
  expect is_allowed(role, state => add_copy(edit state, "d"))
  expect not is_allowed(role, state => state.copies.put("c", samples.row("unstamped")))
  expect not is_allowed(role, state => state.texts.put("c", Transcript { pages: ["Moths"] }))
}

test "a copy, its text and its finding are kept together" {
  expect not is_allowed(1, state => state.findings.remove("c"))
  expect not is_allowed(1, state => state.texts.remove("c"))
  expect not is_allowed(1, state => state.copies.insert("d", samples.row("d")))
}

test "only a curator removes a copy" {
  role = each(0..=2)
  is_saved = is_allowed(role, state => {
    state.copies.remove("c")
    state.texts.remove("c")
    state.findings.remove("c")
  })

  expect is_saved == (role > 0)
}

test "a template is never reworded or removed" {
  expect not is_allowed(2, state => state.templates.put("t", template("Sold", :confirmed)))
  expect not is_allowed(2, state => state.templates.remove("t"))
}

test "only a curator decides what is a stamp" {
  role = each(0..=2)
  expect is_allowed(role, state => state.templates.put("u", template("Sold", :proposed)))
  expect is_allowed(role, state => state.templates.put("u", template("Sold", :confirmed)))
    == (role > 0)
  expect is_allowed(role, state => state.templates.put("t", template("Licensed", :rejected)))
    == (role > 0)
}

test "at most 1,000 templates are confirmed" {
  total = each(1_000, 1_001)
  is_saved = is_allowed(
    1,
    state => for i in 1..total {
      state.templates.insert("{i}", template("Copy {i}", :confirmed))
    },
  )

  expect is_saved == (total == 1_000)
}

// Saves a template as a change would, with a new edition if it needs one.
fn save_template(edit state: State, id: Str, row: Template) {
  before = copy state
  state.templates.put(id, row)
  state.update_edition(before)
}

test "only a change to the confirmed templates begins a new edition" {
  (was, now) = (each(Status.all), each(Status.all))
  var state = State {}
  save_template(edit state, "t", template("Licensed", was))
  edition = state.edition
  save_template(edit state, "t", template("Licensed", now))
  expect (state.edition > edition) == ((was is :confirmed) != (now is :confirmed))
}

test "findings can't be saved under an edition whose templates they didn't use" {
  sim.allow_panics(1)
  var state = State {}
  save_template(edit state, "t", template("Licensed", :confirmed))
  state.check_stamps(state.stamps())
  forged = Stamps { edition: state.edition + each(0, 1), confirmed: [] }
  expect tasks.isolated(() => state.check_stamps(forged)) fails tasks.StopReport { .. }
}

test "a finding that a decision overtook may be saved, and is ignored" {
  var state = State {}
  add_copy(edit state, "c", ["Moths fly.\nLicensed"])
  save_template(edit state, "t", template("Licensed", :confirmed))
  stamps = state.stamps()
  finding = state.finding_of("c", stamps)

  save_template(edit state, "t", template("Licensed", :rejected))
  state.check_stamps(stamps)
  state.findings.put("c", finding)
  expect finding.is_stamped and not state.finding_of("c", state.stamps()).is_stamped
}
