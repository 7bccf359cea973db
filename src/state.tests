// These tests break each rule in `State.rules` on purpose. The routes never do, so nothing else
// would notice if a rule were weakened or removed.

fn copy_of(file: Str) -> PaperCopy {
  PaperCopy {
    paper: "moths",
    file: attachments.fake_file(file),
    kind: :pdf,
    contributor: "ann",
    uploaded_at: Moment.epoch(),
  }
}

// Returns the rule that a contributor would break by this edit of a State with one copy, "c".
fn broken_by(make_edit: fn(edit State)) -> Text? {
  var before = State {}
  before.copies.insert("c", copy_of("stamped"))
  var after = copy before, tx = saved_state.fake_tx("ann", Moment.epoch())
  make_edit(edit after)
  saved_state.run_rules(before, after, edit tx)
  (tx.broken_rule?.text()).map(line => copy Str(line))
}

test "a stored copy is never edited" {
  expect broken_by(state => state.copies.insert("d", copy_of("clean"))) is none
  expect broken_by(state => state.copies.put("c", copy_of("clean")))
    == "a stored copy is never edited"
}
