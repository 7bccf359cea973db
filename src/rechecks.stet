// After a new edition begins, this brings the saved findings up to date, a batch at a time. That
// only saves work: until a copy's turn comes, `State.finding_of` examines it on each read.
import error
import json { Json }
import tasks
import server/http { Request, Staff }
import server/jobs
import server/rules
import server/saved_state { Tx }
import server/store
import server/verbs { Verbs }
import ./stamps { current_method, Finding, Stamps }
import ./state { database, State }
import ./transcript { Transcript }

const batch_copies = 200
const batch_text_bytes = 1 << 20

data Rechecks {}
Rechecks is jobs.Queue { name = "rechecks" }

const job_owner = "store"

pub fn add_routes(edit router: http.Router<Text>) {
  router.read("GET /rechecks", show_progress)
  router.background(() => {
    options = jobs.Options { give_up: :not_ever, limits: tasks.Limits { cpu: :total(1m) } }
    Rechecks {}.run(
      database,
      :exact,
      _ => store.read_state(database.state(), examine_next),
      save,
      options,
    )
  })
}

data Progress is Json { copies_left: Int }

fn show_progress(_: Staff<Text>, request: Request) -> Progress {
  database.read(request, state => {
    Progress {
      copies_left: state.findings.size() - state.findings.count_by(it => it.edition, state.edition),
    }
  })
}

// Call this at the end of a change that may leave a finding out of date.
pub fn schedule(edit tx: Tx) {
  if Rechecks {}.count_for(tx, job_owner) == 0 { Rechecks {}.add(edit tx, job_owner, "") }
}

// Call this before serving any request, since another release's findings may call a stamped copy
// clean.
pub fn outdate_other_methods() {
  if database.state().method == current_method { return }
  database.change(rules.no_caller(), (state, tx) => {
    tx.allow_when_full()
    state.adopt_current_method()
    schedule(edit tx)
  })
}

// Rechecks a batch of the copies that `choose` picks, ahead of their turn.
pub fn hurry(
  caller: Staff<Text>,
  request: Request,
  choose: fn(State) -> List<Text> fails error.Error,
) {
  batch =
    database.read(request, state => examine_batch(state, choose(state).first_items(batch_copies)))
  database.change(caller, (state, _) => save_findings(edit state, batch))
}

fn outdated(state: State, limit: Int) -> List<Text> {
  state.findings.all_by(it => it.edition).before(state.edition).limit(limit).keys()
}

data Recheck { copy_id: Text, text: Transcript, finding: Finding }

type Batch { stamps: Stamps, done: List<Recheck> }
  claim every recheck in @done { @stamps.find(recheck.text, recheck.finding) }

fn examine_next(state: State) -> Batch { examine_batch(state, outdated(state, batch_copies)) }

fn examine_batch(state: State, copy_ids: [Text]) -> Batch {
  stamps = state.stamps()
  var done = List<Recheck>(), text_bytes = 0
  for copy_id in copy_ids {
    text = state.text_of(copy_id)
    finding = stamps.examine(text)
    text_bytes += text.footprint()
    done.push(Recheck { copy_id, text, finding })
    if text_bytes >= batch_text_bytes { break }
  }

  Batch { stamps, done }
}

fn save(edit state: State, edit tx: Tx, _job: Text, batch: Batch) {
  save_findings(edit state, batch)
  if not outdated(state, 1).is_empty() { Rechecks {}.add(edit tx, job_owner, "") }
}

fn save_findings(edit state: State, batch: Batch) {
  state.check_stamps(batch.stamps)
  spec before = state
  for Recheck { copy_id, text, finding } in batch.done {
    invariant every id: Text {
      state.findings.row(id) == before.findings.row(id)
        or (state.findings.row(id) is some(saved)
          and before.copies.row(id) is not none
          and before.texts.row(id) is some(stored)
          and before.is_sound(stored, saved))
    }

    // A curator may have removed the copy meanwhile.
    if state.copies.has(copy_id) and state.text_of(copy_id) == text {
      state.findings.put(copy_id, finding)
    }
  }
}
