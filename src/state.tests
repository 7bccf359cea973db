// These tests break each rule in `State.rules` on purpose. The routes never do, so nothing else
// would notice if a rule were weakened or removed.
import sim
import tasks
import server/rules
import server/saved_state_disk
import server/scenarios { anonymous, becomes_true, kill, start }
import ./main
import ./samples { add_copy, template }
import ./scene { moths, wait_for_rechecks }

// Returns whether someone in this role may make this edit of a State that has the copies "a", "b"
// and "c", a mark on "a", the report "r" on "b", and a template of each status, under its name.
fn is_allowed(role: Int, make_edit: fn(edit State)) -> Bool {
  var before = State {}
  for id in ["a", "b", "c"] { add_copy(edit before, id) }
  before.marks.insert("a", Mark {})
  before.reports.insert("r", report_on("b"))
  for status in Status.all {
    before.templates.insert(status.name, template(status.name, status))
  }

  var after = copy before, tx = saved_state.fake_tx("ann", Moment.epoch(), role)
  make_edit(edit after)
  saved_state.run_rules(before, after, edit tx)
  tx.broken_rule is none
}

fn report_on(copy_id: Str) -> Report {
  Report { copy_id, contributor: "ann", sent_at: Moment.epoch(), line: "Licensed" }
}

test "a stored copy is never edited" {
  role = each(0..=2)
  expect is_allowed(role, state => add_copy(edit state, "d"))
  expect not is_allowed(role, state => state.copies.put("c", samples.row("unstamped")))
  expect not is_allowed(role, state => state.texts.put("c", Transcript { pages: ["Moths"] }))
}

test "a copy, its text and its finding are kept together" {
  expect not is_allowed(1, state => state.findings.remove("c"))
  expect not is_allowed(1, state => state.texts.remove("c"))
  expect not is_allowed(1, state => state.copies.insert("d", samples.row("d")))
}

test "only a curator removes a copy" {
  role = each(0..=2)
  is_saved = is_allowed(role, state => {
    state.copies.remove("c")
    state.texts.remove("c")
    state.findings.remove("c")
  })

  expect is_saved == (role > 0)
}

test "an overrun is on a copy that awaits its recheck" {
  overrun = Overrun { tries: 1, edition: 0 }
  expect not is_allowed(0, state => state.overruns.insert(each("c", "d"), overrun))

  var before = State {}, tx = saved_state.fake_tx("", Moment.epoch())
  add_copy(edit before, "c")
  before.adopt_current_method()
  before.overruns.insert("c", overrun)
  var after = copy before
  after.findings.put("c", after.finding_of("c", after.detector()))
  removes_overrun = each(false, true)
  if removes_overrun { after.overruns.remove("c") }
  saved_state.run_rules(before, after, edit tx)
  expect (tx.broken_rule is none) == removes_overrun
}

test "only a curator marks or unmarks a copy" {
  role = each(0..=2)
  expect is_allowed(role, state => state.marks.insert("c", Mark {})) == (role > 0)
  expect is_allowed(role, state => state.marks.remove("a")) == (role > 0)
}

test "a mark is on a stored copy" {
  expect not is_allowed(1, state => state.marks.insert("d", Mark {}))
  removes_mark = each(false, true)
  is_saved = is_allowed(1, state => {
    state.copies.remove("a")
    state.texts.remove("a")
    state.findings.remove("a")
    if removes_mark { state.marks.remove("a") }
  })

  expect is_saved == removes_mark
}

test "a report is never edited, and only a curator removes one" {
  role = each(0..=2)
  expect is_allowed(role, state => state.reports.insert("s", report_on("c")))
  expect not is_allowed(role, state => state.reports.put("r", report_on("c")))
  expect is_allowed(role, state => state.reports.remove("r")) == (role > 0)
}

test "a report is on a stored copy" {
  expect not is_allowed(1, state => state.reports.insert("s", report_on("d")))
  removes_report = each(false, true)
  is_saved = is_allowed(1, state => {
    state.copies.remove("b")
    state.texts.remove("b")
    state.findings.remove("b")
    if removes_report { state.reports.remove("r") }
  })

  expect is_saved == removes_report
}

test "a template is never reworded" {
  status = each(Status.all)
  expect not is_allowed(2, state => state.templates.put(status.name, template("Sold", status)))
}

test "only a waiting proposal is removed, and only by a curator" {
  (role, status) = (each(0..=2), each(Status.all))
  expect is_allowed(role, state => state.templates.remove(status.name))
    == (role > 0 and status is :proposed)
}

test "only a curator decides what is a stamp" {
  role = each(0..=2)
  expect is_allowed(role, state => state.templates.put("u", template("Sold", :proposed)))
  expect is_allowed(role, state => state.templates.put("u", template("Sold", :confirmed)))
    == (role > 0)
  expect is_allowed(
    role,
    state => state.templates.put("confirmed", template("confirmed", :rejected)),
  ) == (role > 0)
}

test "at most 1,000 templates are confirmed" {
  total = each(1_000, 1_001)
  is_saved = is_allowed(
    1,
    state => for i in 1..total {
      state.templates.insert("{i}", template("Copy {i}", :confirmed))
    },
  )

  expect is_saved == (total == 1_000)
}

test "at most 100 floating templates are confirmed" {
  total = each(100, 101)
  is_saved = is_allowed(
    1,
    state => for i in 0..total {
      state.templates.insert("{i}", template("\{anywhere}Press {i}", :confirmed))
    },
  )

  expect is_saved == (total == 100)
}

// Saves a template as a change would, with a new edition if it needs one.
fn save_template(edit state: State, id: Str, row: Template) {
  before = copy state
  state.templates.put(id, row)
  state.update_edition(before)
}

test "only a change to the confirmed templates begins a new edition" {
  (was, now) = (each(Status.all), each(Status.all))
  var state = State {}
  save_template(edit state, "t", template("Licensed", was))
  edition = state.edition
  save_template(edit state, "t", template("Licensed", now))
  expect (state.edition > edition) == ((was is :confirmed) != (now is :confirmed))
}

test "findings can't be saved under an edition whose templates they didn't use" {
  sim.allow_panics(1)
  var state = State {}
  save_template(edit state, "t", template("Licensed", :confirmed))
  state.check_detector(state.detector())
  forged = Detector { edition: state.edition + each(0, 1), confirmed: [] }
  expect tasks.isolated(() => state.check_detector(forged)) fails tasks.StopReport { .. }
}

test "a finding that a decision overtook may be saved, and is ignored" {
  var state = State {}
  add_copy(edit state, "c", ["Moths fly.\nLicensed"])
  save_template(edit state, "t", template("Licensed", :confirmed))
  detector = state.detector()
  finding = state.finding_of("c", detector)

  save_template(edit state, "t", template("Licensed", :rejected))
  state.check_detector(detector)
  state.findings.put("c", finding)
  expect finding.is_stamped and not state.finding_of("c", state.detector()).is_stamped
}

// Leaves the store as a release without plain form did, if no line matches as it's written, and
// prints its edition.
fn make_store_old() {
  with saved_state.Store = saved_state_disk.open(database) {
    database.change(rules.no_caller(), (state, _) => {
      state.method = 0
      blind = Detector { edition: state.edition, confirmed: [] }
      for id in state.copies.all().keys() {
        state.findings.put(id, blind.examine(state.text_of(id)))
      }
    })

    Console.print("{database.state().edition}")
    database.close()
  }
}

fn serve_or_make_old() -> u8 {
  if Env.args().is_empty() { return main.main() }
  make_store_old() catch _ { return 1 }
  0
}

test "a look-alike that was stored before the upgrade is held back from the first request"
    with scenarios {
  scenarios.run(serve_or_make_old, settings: scene.settings, () => {
    curator = scene.admin()
    _ = scene.confirm(curator, scene.confidential)
    stamped = Transcript { pages: ["Moths fly.\nCon\u{fb01}dential copy for Ann Lee"] }
    _ = scene.send_copy(curator, "%PDF-for Ann", stamped.pages)
    _ = scene.send_copy(curator, "%PDF-clean", ["Moths fly."])
    kill()
    expect scenarios.run_command("make-old").stdout == "2\n"

    start([])
    listing = anonymous().get(moths)
    expect listing.int_at("versions.size") == 1
    expect listing.int_at("versions.0.copies") == 2
    expect listing.int_at("versions.0.stamped_copies") == 1
    expect anonymous().get(scene.first_download()).body == "%PDF-clean"
    old_id = Detector { edition: 0, confirmed: [] }.examine(stamped).version
    expect anonymous().get("{moths}/versions/{old_id}/file").status() == 404

    // The copies are rechecked without a curator, and only once.
    wait_for_rechecks(curator)
    kill()
    start([])
    expect anonymous().get(moths).body == listing.body
    kill()
    expect scenarios.run_command("make-old").stdout == "3\n"
  })
}
