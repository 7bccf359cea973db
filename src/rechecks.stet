// After a new edition begins, this brings the saved findings up to date, a batch at a time. That
// only saves work: until a copy's turn comes, `State.finding_of` examines it on each read.
import json { Json }
import tasks
import server/http { Request, Staff }
import server/jobs
import server/rules
import server/saved_state { Tx }
import server/store
import server/verbs { Verbs }
import ./batch { Batch, max_copies, Recheck }
import ./effort
import ./overrun { Overrun }
import ./stamps { current_method, Detector }
import ./state { database, State }

const max_stuck_listed = 100

data Rechecks {}
Rechecks is jobs.Queue { name = "rechecks" }

const job_owner = "store"

pub fn add_routes(edit router: http.Router<Text>) {
  router.read("GET /rechecks", show_progress)
  router.background(() => {
    // Each copy has a limit of its own, and one on the job would fail it at every try.
    options = jobs.Options {
      give_up: :not_ever,
      try_timeout: forever,
      limits: tasks.Limits { cpu: :total(forever) },
    }

    Rechecks {}.run(
      database,
      :exact,
      _ => examine_next(database.state(), overrun.cpu_after),
      save,
      options,
    )
  })
}

data StuckCopy { id: Text, paper: Text }
data Progress is Json { copies_left: Int, stuck: List<StuckCopy> }

fn show_progress(_: Staff<Text>, request: Request) -> Progress {
  database.read(request, state => Progress {
    copies_left: copies_left(state),
    stuck: oldest_stuck(state),
  })
}

fn oldest_stuck(state: State) -> List<StuckCopy> {
  var found = List<StuckCopy>()
  for row in state.overruns.all() {
    if not row.value().is_stuck() { continue }
    found.push(StuckCopy { id: row.key(), paper: state.copy_at(row.key()).paper })
    if found.size == max_stuck_listed { break }
  }

  found
}

fn copies_left(state: State) -> Int {
  state.findings.size() - state.findings.count_by(it => it.edition, state.edition)
}

// Call this at the end of a change that may leave a finding out of date.
pub fn schedule(edit tx: Tx) {
  if Rechecks {}.count_for(tx, job_owner) == 0 { Rechecks {}.add(edit tx, job_owner, "") }
}

// Call this before serving any request, since another release's findings may call a stamped copy
// clean.
pub fn outdate_other_methods() {
  if database.state().method == current_method { return }
  database.change(rules.no_caller(), (state, tx) => {
    tx.allow_when_full()
    state.adopt_current_method()
    schedule(edit tx)
  })
}

// What one job has done. `overran` is the copy at which it stopped, if that took too long.
type Round { batch: Batch, overran: Text? = none }

fn examine_next(state: Frozen<State>, cpu_after: fn(Size) -> Duration) -> Round {
  (detector, copy_ids) = store.read_state(state, saved => (saved.detector(), next_in_line(saved)))
  var batch = Batch(detector)
  for copy_id in copy_ids {
    cpu = cpu_after(state.overruns.get(copy_id)?.tries else 0)
    recheck = try_recheck(state, batch.detector, copy_id, cpu)
      else return Round { batch, overran: copy_id }
    batch.add(recheck)
    if batch.is_full() { break }
  }

  Round { batch }
}

fn try_recheck(state: Frozen<State>, detector: Detector, copy_id: Str, cpu: Duration) -> Recheck? {
  claim if succeeds and result is some(done) { detector.agrees_with(done.text, done.finding) }

  effort.attempt(state, copy_id, cpu, text => Recheck(detector, copy_id, text))
}

// Copies that haven't overrun come first, and then the one that has done so least.
fn next_in_line(state: State) -> List<Text> {
  var found = List<Text>()
  for row in state.findings.all_by(it => it.edition).before(state.edition) {
    if not state.overruns.has(row.key()) { found.push(row.key()) }
    if found.size == max_copies { break }
  }

  if not found.is_empty() { return found }
  for row in state.overruns.all_by(it => it.tries) {
    if row.value().given_up_in() != state.edition { return [row.key()] }
  }

  []
}

fn save(edit state: State, edit tx: Tx, _job: Text, round: Round) {
  tx.allow_when_full()  // Or junk that has filled the store would stay first in line.
  round.batch.save(edit state)

  // A curator may have removed or marked the copy meanwhile.
  if round.overran is some(copy_id) and state.awaits_recheck(copy_id) {
    tries = (state.overruns.get(copy_id)?.tries else 0) + 1
    state.overruns.put(copy_id, Overrun { tries, edition: round.batch.detector.edition })
  }

  if has_work(state) { Rechecks {}.add(edit tx, job_owner, "") }
}

fn has_work(state: State) -> Bool {
  copies_left(state) > state.overruns.count_by(it => it.given_up_in, state.edition)
}
