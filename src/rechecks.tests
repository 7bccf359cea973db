import error
import sim
import tasks
import server/saved_state
import server/scenarios { anonymous, becomes_true, power_loss, start }
import ./batch { max_copies }
import ./downloads
import ./progress
import ./recheck_order { copies_left, Overrun }
import ./samples
import ./scene {
  admin, confirm, downloaded, for_ann, moths, reject_at, send_copy, wait_for_rechecks, with_server,
}
import ./stamps { Detector }
import ./transcript { Transcript }

test "several batches are rechecked across a power loss, and readers needn't wait" with scenarios {
  with_server(() => {
    curator = admin()
    for i in 0..=max_copies { _ = send_copy(curator, "file {i}", [for_ann]) }

    _ = confirm(curator, downloaded)
    power_loss()
    start([])
    at_once = anonymous().get(moths)
    expect at_once.int_at("versions.0.stamped_copies") == max_copies + 1

    wait_for_rechecks(curator)
    expect anonymous().get(moths).body == at_once.body
  })
}

test "decisions, an upload and a removal that overlap a recheck leave every finding right"
    with scenarios {
  set_time_limit(5m)
  with_server(() => {
    curator = admin()
    ids = ["a", "b"].map(file => send_copy(curator, file, [for_ann]).text_at("id"))
    template = confirm(curator, downloaded)
    simulate(only: [], () => {
      statuses = tasks.map_index(3, i => match i {
        0 => {
          reject_at(curator, template)
          curator.post("{template}/confirm", "").status()
        }
        1 => send_copy(curator, "c", [for_ann]).status()
        else => curator.delete("/copies/{ids[0]}").status()
      })

      expect statuses == [200, 201, 204]
      at_once = anonymous().get(moths)
      expect at_once.int_at("versions.size") == 1
        and at_once.int_at("versions.0.stamped_copies") == 2
      wait_for_rechecks(curator)
      expect anonymous().get(moths).body == at_once.body
    })
  })
}

test "a text of 200,000 blank pages fills a batch" {
  var state = State()
  for id in ["a", "b"] {
    samples.add_copy(edit state, id, List.filled(200_000, ""))
    state.findings.put(id, Detector { edition: -1, confirmed: [] }.examine(Transcript {
      pages: [],
    }))
  }

  expect examine_next(Frozen.of(state), [1m]).batch.done.size == 1
}

// Begins a new edition in a store whose copies have the ids "0", "1" and so on.
fn outdated_store(are_junk: [Bool]) -> State {
  var state = State()
  for at, is_junk in are_junk {
    samples.add_copy(edit state, "{at}")
    if is_junk {
      state.texts.put("{at}", Transcript { pages: ["a\n".repeat(199_999)] })
    }
  }

  state.adopt_current_method()
  state
}

// Runs one job, in which a try has too little time for junk. Returns the copy that overran, if any.
fn run_job(edit state: State) -> Text? {
  round = examine_next(Frozen.of(copy state), [20ms])
  var tx = saved_state.fake_tx("", Moment.epoch())
  save(edit state, edit tx, "", round)
  round.overran
}

type FewCopies = List<Bool> where it.size <= 5

test "wherever junk is, the other copies are rechecked before any of it has a second try" (
  are_junk: FewCopies,
) {
  set_time_limit(5m)
  junk = List.filled_by(are_junk.size, at => at).filter(at => are_junk[at]).map(at => "{at}")
  sim.allow_panics(10 * junk.size)  // A stop counts twice, since the work is on a helper thread.
  var state = outdated_store(are_junk), overran = List<Text>()
  while has_work(state) {
    id = run_job(edit state) else continue
    if overran.has(id) { expect copies_left(state) == junk.size }
    overran.push(id)
  }

  expect overran == junk + junk + junk + junk and copies_left(state) == junk.size
  expect progress.stuck_ids(state) == junk

  // After a decision each has one more try, and that comes last.
  state.adopt_current_method()
  overran = []
  while has_work(state) {
    id = run_job(edit state) else continue
    expect copies_left(state) == junk.size
    overran.push(id)
  }

  expect overran == junk
}

test "a copy that only needs more time is rechecked at a later try" {
  sim.allow_panics(2)
  var state = outdated_store([true]), tx = saved_state.fake_tx("", Moment.epoch())
  for _ in 0..2 {
    round = examine_next(Frozen.of(copy state), [20ms, 1m])
    save(edit state, edit tx, "", round)
  }

  expect copies_left(state) == 0 and state.overruns.size() == 0 and not has_work(state)
}

test "an overrun isn't saved for a copy that was removed or rechecked meanwhile" {
  var state = outdated_store([false]), tx = saved_state.fake_tx("", Moment.epoch())
  expect run_job(edit state) is none
  save(edit state, edit tx, "", Round {
    batch: Batch(state.detector()),
    overran: each("0", "gone"),
  })

  expect state.overruns.size() == 0
}

test "a stuck copy is held back as soon as a confirmed template matches it" {
  var state = State()
  samples.add_copy(edit state, "a", [for_ann])
  clean_id = state.finding_of("a", state.detector()).version
  state.templates.insert("t", samples.template(downloaded, :confirmed))
  state.adopt_current_method()
  state.overruns.insert("a", Overrun { tries: 4, edition: state.edition })
  for version in [clean_id, state.finding_of("a", state.detector()).version] {
    expect downloads.clean_original(state, "moths", version) fails error.Error { status: 404, .. }
  }
}
