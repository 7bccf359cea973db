// The job that brings saved findings up to date after a new edition begins. That only saves work:
// until a copy's turn comes, `State.finding_of` examines it on each read.
//
// One job examines a batch of copies outside any change, and stops early if one takes too long. A
// change then saves the batch, counts that copy's try, and adds another job if there's more to do.
// recheck_order.stet says which copies come next, and when that ends.
import tasks
import server/http
import server/jobs
import server/saved_state { Tx }
import server/store
import ./batch { Batch, Recheck }
import ./effort
import ./recheck_order { count_overrun, cpu_for_next_try, cpu_per_try, has_work, next_in_line }
import ./stamps { Detector }
import ./state { database, State }

data Rechecks {}
Rechecks is jobs.Queue { name = "rechecks" }

const job_owner = "store"

// Call this at the end of a change that may leave a finding out of date.
pub fn schedule(edit tx: Tx) {
  if Rechecks {}.count_for(tx, job_owner) == 0 { Rechecks {}.add(edit tx, job_owner, "") }
}

pub fn run_in_background(edit router: http.Router<Text>) {
  router.background(() => {
    // Each copy has a limit of its own, and one on the job would fail it at every try.
    options = jobs.Options {
      give_up: :not_ever,
      try_timeout: forever,
      limits: tasks.Limits { cpu: :total(forever) },
    }

    Rechecks {}.run(
      database,
      :exact,
      _ => examine_next(database.state(), cpu_per_try),
      save,
      options,
    )
  })
}

// What one job has done. `overran` is the copy at which it stopped, if that took too long.
type Round { batch: Batch, overran: Text? = none }

fn examine_next(state: Frozen<State>, limits: [Duration]) -> Round {
  (detector, copy_ids) = store.read_state(state, saved => (saved.detector(), next_in_line(saved)))
  var batch = Batch(detector)
  for copy_id in copy_ids {
    cpu = cpu_for_next_try(state, copy_id, limits)
    recheck = try_recheck(state, batch.detector, copy_id, cpu)
      else return Round { batch, overran: copy_id }
    batch.add(recheck)
    if batch.is_full() { break }
  }

  Round { batch }
}

fn try_recheck(state: Frozen<State>, detector: Detector, copy_id: Str, cpu: Duration) -> Recheck? {
  claim if succeeds and result is some(done) { detector.agrees_with(done.text, done.finding) }

  effort.attempt(state, copy_id, cpu, text => Recheck(detector, copy_id, text))
}

fn save(edit state: State, edit tx: Tx, _job: Text, round: Round) {
  tx.allow_when_full()  // Or junk that has filled the store would stay first in line.
  round.batch.save(edit state)
  if round.overran is some(copy_id) {
    count_overrun(edit state, copy_id, round.batch.detector.edition)
  }

  if has_work(state) { Rechecks {}.add(edit tx, job_owner, "") }
}
