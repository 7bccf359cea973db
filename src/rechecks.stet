// After the confirmed templates change, this brings the saved findings up to date, a batch at a
// time. It only saves work: until a copy's turn comes, `State.finding_of` examines it on each read.
import json { Json }
import tasks
import server/http { Request, Staff }
import server/jobs
import server/saved_state { Tx }
import server/store
import server/verbs { Verbs }
import ./stamps { Finding }
import ./state { database, State }

const batch_copies = 200
const batch_text_bytes = 1 << 20

data Rechecks {}
Rechecks is jobs.Queue { name = "rechecks" }

const job_owner = "store"

pub fn add_routes(edit router: http.Router<Text>) {
  router.read("GET /rechecks", show_progress)
  router.background(() => {
    options = jobs.Options { give_up: :not_ever, limits: tasks.Limits { cpu: :total(1m) } }
    Rechecks {}.run(
      database,
      :exact,
      _ => store.read_state(database.state(), examine_batch),
      save,
      options,
    )
  })
}

data Progress is Json { copies_left: Int }

fn show_progress(_: Staff<Text>, request: Request) -> Progress {
  database.read(request, state => {
    Progress {
      copies_left: state.findings.size() - state.findings.count_by(it => it.edition, state.edition),
    }
  })
}

// Call this at the end of a change that may leave a finding out of date.
pub fn schedule(edit tx: Tx) {
  if Rechecks {}.count_for(tx, job_owner) == 0 { Rechecks {}.add(edit tx, job_owner, "") }
}

fn outdated(state: State, limit: Int) -> List<Text> {
  state.findings.all_by(it => it.edition).before(state.edition).limit(limit).keys()
}

fn examine_batch(state: State) -> List<(Text, Finding)> {
  stamps = state.stamps()
  var batch = List<(Text, Finding)>(), text_bytes = 0
  for id in outdated(state, batch_copies) {
    batch.push((id, state.finding_of(id, stamps)))
    text_bytes += state.copy_at(id).text_bytes
    if text_bytes >= batch_text_bytes { break }
  }

  batch
}

fn save(edit state: State, edit tx: Tx, _job: Text, batch: List<(Text, Finding)>) {
  spec before = state.findings
  for (id, finding) in batch {
    invariant every key: Text {
      state.findings.row(key) == before.row(key)
        or (state.findings.row(key) is not none
          and state.copies.row(key) is not none
          and state.texts.row(key) is not none)
    }

    // A curator may have removed the copy meanwhile.
    if state.copies.has(id) and state.texts.has(id) { state.findings.put(id, finding) }
  }

  if not outdated(state, 1).is_empty() { Rechecks {}.add(edit tx, job_owner, "") }
}
