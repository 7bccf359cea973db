// Telling curators that a file which passes for clean was sent again with a stamp in its text.
import codec
import error
import json { Json }
import sha256
import tasks
import server/http { Request, Response, Staff }
import server/rules
import server/saved_state { Tx }
import server/verbs { Verbs }
import ./paging { Paging }
import ./state { database, examining_is_right, is_stamped, Report, State }
import ./transcript { Transcript }

const max_line_chars = 400

pub fn add_routes(edit router: http.Router<Text>) {
  router.read("GET /reports", list)
  router.write("DELETE /reports/:id", dismiss)
  router.background(save_backlog)
}

data ReportView {
  id: Text,
  copy_id: Text,
  paper: Text,
  contributor: Text,
  sent_at: Moment,
  line: Text,
}

ReportView is Json { copy_id as "copy" }

data ReportPage { reports: List<ReportView>, next: Text? }
ReportPage is Json { writes_null = true }

fn view(state: State, id: Str, report: Report) -> ReportView {
  Report { copy_id, contributor, sent_at, line } = report
  ReportView { id, copy_id, paper: state.copy_at(copy_id).paper, contributor, sent_at, line }
}

fn list(_: Staff<Text>, request: Request, wanted: Paging) -> ReportPage {
  database.read(request, state => {
    page =
      state.reports.all().page(wanted.from, wanted.limit, (id, report) => view(state, id, report))
    ReportPage { reports: page.items, next: page.next }
  })
}

fn dismiss(caller: Staff<Text>, request: Request, id: Str) -> Response {
  database.write(request, caller, (state, _) => {
    if not state.reports.has(id) { fail error.not_found() }
    state.reports.remove(id)
    http.empty(204)
  })
}

// Saves a report if this refused upload calls for one, and returns once it's on disk. The sender's
// answer mustn't depend on that, so a failure is only logged.
pub fn consider(request: Request, contributor: Str, file: [u8], text: Transcript) fails nothing {
  // The router adds x-partly-done to a refusal if its own request has saved something.
  claim never uses saved_state.Database.change

  // Hashing a file and examining a text can each take too long for a change.
  found = database.read(request, state => {
    find_evidence(state, contributor, codec.hex(sha256.sha256(file)), text)
  }) catch e {
    return Log.line("a report from {contributor} may have been lost: {e}")
  }

  evidence = found else return
  turn = Unsaved.add(evidence)
  if not backlog_changed.wait_until(() => Unsaved.has_finished(turn)) {
    Log.line("a report on copy {evidence.copy_id} may have been lost: it wasn't saved in time")
  }
}

pub data Evidence { copy_id: Text, contributor: Text, line: Text }

fn find_evidence(state: State, contributor: Str, file_hash: Str, text: Transcript) -> Evidence? {
  // There's evidence exactly when the file's stored text is clean, and this one isn't.
  claim if state.is_valid() {
    (result is not none)
      == (is_stamped(state.templates, text) and any id: Text {
        state.copies.row(id) is some(row) and row.file.sha256 == file_hash and state.is_clean(id)
      })
  }

  claim if result is some(found) {
    state.copies.row(found.copy_id) is some(row) and row.file.sha256 == file_hash
  }

  (copy_id, _) = try state.copies.find(it => it.sha256, file_hash)
  detector = state.detector()
  if state.finding_of(copy_id, detector).is_stamped { return none }

  proof examining_is_right(state.templates, detector, text)
  Evidence { copy_id, contributor, line: shortened(try detector.first_stamp(text)) }
}

fn shortened(line: Str) -> Str {
  line[..line.char_list().first_items(max_line_chars).sum(char => char.utf8_size())]
}

// The evidence that requests are waiting to have saved. Turns are counted from 1.
pub type Backlog { waiting: Deque<(Int, Evidence)> = Deque(), added: Int = 0, finished: Int = 0 }

pub locked port Unsaved = Backlog { add, take_next, finish, has_finished }

const backlog_changed = tasks.Notify.new()

pub fn Backlog.new() -> Backlog { Backlog {} }

fn Backlog.add(edit self, evidence: Evidence) -> Int {
  @added += 1
  @waiting.push_back((@added, evidence))
  backlog_changed.wake_all()
  @added
}

fn Backlog.take_next(edit self) -> (Int, Evidence)? { @waiting.pop_front() }

fn Backlog.finish(edit self, turn: Int) {
  @finished = turn
  backlog_changed.wake_all()
}

fn Backlog.has_finished(self, turn: Int) -> Bool { turn <= @finished }

fn save_backlog() {
  while backlog_changed.wait_for_item(() => Unsaved.take_next()) is :ok((turn, evidence)) {
    database.change(rules.no_caller(), (state, tx) => save(edit state, tx, evidence)) catch e {
      Log.line("a report on copy {evidence.copy_id} may have been lost: {e}")
    }

    Unsaved.finish(turn)
  }
}

// This takes no id from `tx`, which would leave a gap before the next copy's.
fn save(edit state: State, tx: Tx, evidence: Evidence) {
  // It leaves alone all that answers to readers and contributors depend on (privacy.stet).
  claim state.differs_only_in_reports(old state)

  Evidence { copy_id, contributor, line } = evidence

  // A curator may have removed the copy meanwhile.
  if not state.copies.has(copy_id) { return }
  if state.reports.find(it => it.sender, (copy_id, contributor)) is not none { return }

  // The time keeps an id from being given out again after a backup is restored.
  state.reports_made += 1
  id = "{state.reports_made.hex(16)}{tx.now.ms().hex(16)}"
  state.reports.insert(id, Report { copy_id, contributor, sent_at: tx.now, line })
}
