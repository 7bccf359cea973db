// After a new edition begins, this brings the saved findings up to date, a batch at a time. That
// only saves work: until a copy's turn comes, `State.finding_of` examines it on each read.
import error
import json { Json }
import tasks
import server/http { Request, Staff }
import server/jobs
import server/rules
import server/saved_state { Tx }
import server/store
import server/verbs { Verbs }
import ./effort
import ./overrun { Overrun }
import ./stamps { current_method, Detector, Finding }
import ./state { database, State }
import ./transcript { Transcript }

const batch_copies = 200
const batch_text_bytes = 1 << 20
const max_stuck_listed = 100

data Rechecks {}
Rechecks is jobs.Queue { name = "rechecks" }

const job_owner = "store"

pub fn add_routes(edit router: http.Router<Text>) {
  router.read("GET /rechecks", show_progress)
  router.background(() => {
    // Each copy has a limit of its own, and one on the job would fail it at every try.
    options = jobs.Options {
      give_up: :not_ever,
      try_timeout: forever,
      limits: tasks.Limits { cpu: :total(forever) },
    }

    Rechecks {}.run(
      database,
      :exact,
      _ => examine_next(database.state(), overrun.cpu_after),
      save,
      options,
    )
  })
}

data StuckCopy { id: Text, paper: Text }
data Progress is Json { copies_left: Int, stuck: List<StuckCopy> }

fn show_progress(_: Staff<Text>, request: Request) -> Progress {
  database.read(request, state => Progress {
    copies_left: copies_left(state),
    stuck: oldest_stuck(state),
  })
}

fn oldest_stuck(state: State) -> List<StuckCopy> {
  var found = List<StuckCopy>()
  for row in state.overruns.all() {
    if not row.value().is_stuck() { continue }
    found.push(StuckCopy { id: row.key(), paper: state.copy_at(row.key()).paper })
    if found.size == max_stuck_listed { break }
  }

  found
}

fn copies_left(state: State) -> Int {
  state.findings.size() - state.findings.count_by(it => it.edition, state.edition)
}

// Call this at the end of a change that may leave a finding out of date.
pub fn schedule(edit tx: Tx) {
  if Rechecks {}.count_for(tx, job_owner) == 0 { Rechecks {}.add(edit tx, job_owner, "") }
}

// Call this before serving any request, since another release's findings may call a stamped copy
// clean.
pub fn outdate_other_methods() {
  if database.state().method == current_method { return }
  database.change(rules.no_caller(), (state, tx) => {
    tx.allow_when_full()
    state.adopt_current_method()
    schedule(edit tx)
  })
}

// Rechecks a batch of the copies that `choose` picks, ahead of their turn.
pub fn hurry(
  caller: Staff<Text>,
  request: Request,
  choose: fn(State) -> List<Text> fails error.Error,
) {
  batch = database.read(request, state => {
    examine_batch(state.detector(), choose(state), (detector, copy_id) => {
      recheck(detector, copy_id, state.text_of(copy_id))
    })
  })

  database.change(caller, (state, _) => save_findings(edit state, batch))
}

data Recheck { copy_id: Text, text: Transcript, finding: Finding }

fn recheck(detector: Detector, copy_id: Str, text: Transcript) -> Recheck {
  claim detector.agrees_with(result.text, result.finding)

  Recheck { copy_id, text, finding: detector.examine(text) }
}

// `overran` is the copy at which it stopped, if that took too long.
type Batch { detector: Detector, done: List<Recheck>, overran: Text? = none }
  claim every each in @done { @detector.agrees_with(each.text, each.finding) }

fn examine_next(state: Frozen<State>, cpu_after: fn(Size) -> Duration) -> Batch {
  (confirmed, copy_ids) = store.read_state(state, saved => (saved.detector(), next_in_line(saved)))
  examine_batch(confirmed, copy_ids, (detector, copy_id) => {
    cpu = cpu_after(state.overruns.get(copy_id)?.tries else 0)
    effort.attempt(state, copy_id, cpu, text => recheck(detector, copy_id, text))
  })
}

// Copies that haven't overrun come first, and then the one that has done so least.
fn next_in_line(state: State) -> List<Text> {
  var found = List<Text>()
  for row in state.findings.all_by(it => it.edition).before(state.edition) {
    if not state.overruns.has(row.key()) { found.push(row.key()) }
    if found.size == batch_copies { break }
  }

  if not found.is_empty() { return found }
  for row in state.overruns.all_by(it => it.tries) {
    if row.value().given_up_in() != state.edition { return [row.key()] }
  }

  []
}

fn examine_batch(
  detector: Detector,
  copy_ids: [Text],
  try_copy: fn(Detector, Text) -> Recheck? fails error.Error,
) -> Batch {
  var done = List<Recheck>(), text_bytes = 0
  for copy_id in copy_ids.first_items(batch_copies) {
    invariant every each in done { detector.agrees_with(each.text, each.finding) }

    next = try_copy(detector, copy_id) else return Batch { detector, done, overran: copy_id }
    text_bytes += next.text.footprint()
    done.push(next)
    if text_bytes >= batch_text_bytes { break }
  }

  Batch { detector, done }
}

fn save(edit state: State, edit tx: Tx, _job: Text, batch: Batch) {
  tx.allow_when_full()  // Or junk that has filled the store would stay first in line.
  save_findings(edit state, batch)

  // A curator may have removed or marked the copy meanwhile.
  if batch.overran is some(copy_id) and state.awaits_recheck(copy_id) {
    tries = (state.overruns.get(copy_id)?.tries else 0) + 1
    state.overruns.put(copy_id, Overrun { tries, edition: batch.detector.edition })
  }

  if has_work(state) { Rechecks {}.add(edit tx, job_owner, "") }
}

fn has_work(state: State) -> Bool {
  copies_left(state) > state.overruns.count_by(it => it.given_up_in, state.edition)
}

fn save_findings(edit state: State, batch: Batch) {
  state.check_detector(batch.detector)
  spec before = state
  for Recheck { copy_id, text, finding } in batch.done {
    invariant every id: Text {
      state.findings.row(id) == before.findings.row(id)
        or (state.findings.row(id) is some(saved)
          and before.copies.row(id) is not none
          and before.texts.row(id) is some(stored)
          and before.is_sound(stored, saved))
    }

    // A curator may have removed the copy meanwhile.
    if state.copies.has(copy_id) and state.text_of(copy_id) == text {
      state.findings.put(copy_id, finding)
      state.overruns.remove(copy_id)
    }
  }
}
