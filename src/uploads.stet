// Taking in contributors' copies.
import error
import json { Json }
import multipart
import tasks
import server/attachments
import server/http { Request, Response, SignedIn }
import server/saved_state { Tx }
import server/verbs { Verbs }
import ./admission { admit }
import ./effort
import ./learning { Comparison, Suggestion, Survey }
import ./paper_id { PaperId }
import ./proposals
import ./rechecks
import ./reports
import ./stamps { clean_text_is_left, Detector, Finding }
import ./state { database, examining_is_right, FileKind, PaperCopy, remaining_ink, State }
import ./transcript { all_ink, Transcript }
import ./upload_form { UploadForm }

const max_upload_bytes = 64 << 20

const cpu_per_comparison = 2s
const time_to_save = 10s  // of the request's 30

pub fn add_routes(edit router: http.Router<Text>) {
  router.with(http.Options { max_body: max_upload_bytes, memory: 512 << 20, cpu: 2s }, group => {
    group.write("POST /papers/:paper*/copies", upload)
  })
}

data Receipt is Json { id: Text, paper: Text, sha256: Text }

// All that's worked out about a copy before the change that saves it, since other writers wait for
// that change.
type Arrival {
  paper: PaperId,
  kind: FileKind,
  text: Transcript,
  text_bytes: Size,
  detector: Detector,
  finding: Finding,
  suggestions: List<Suggestion> = [],
}
  claim @detector.agrees_with(@text, @finding)

fn upload(
  caller: SignedIn<Text>,
  request: Request,
  paper: http.WithSlashes,
  form: multipart.Form,
) -> Response {
  of_paper = paper_id.from_path(paper)
  UploadForm { file, kind, text } = upload_form.read(form)
  arrival = prepare(request, of_paper, kind, text)

  (folder, contents) = (database.upload_folder(), [file])
  attachments.create_many(caller, caller.id, folder, contents, database, (state, tx, files) => {
    save(edit state, edit tx, arrival, files[0])
  }) catch refusal {
    if refusal.client_code() is "other_text" | "other_paper" and arrival.finding.is_stamped {
      reports.consider(request, caller.id, file, text)
    }

    fail refusal
  }
}

fn prepare(request: Request, paper: PaperId, kind: FileKind, text: Transcript) -> Arrival {
  claim if succeeds {
    any Survey.suggest(_, _, _) returned suggested { identical(suggested, result.suggestions) }
  }

  began = Clock.monotonic()
  studied = database.read(request, state => Frozen.of(study(state, paper, kind, text)))

  // An ordinary copy of the paper takes about as long as this one has.
  cpu = cpu_per_comparison + (Clock.monotonic() - began)
  comparisons = compare_in_time(database.state(), studied, cpu)
  suggestions = database.read(request, state => {
    studied.survey.suggest(comparisons, pattern => proposals.is_rejected(state.templates, pattern))
  })

  Arrival { ..studied.arrival, suggestions }
}

// What's found in an upload's own text, and the ids of the copies that it's to be compared with.
type Study { arrival: Arrival, survey: Survey, others: List<Text> }

fn study(state: State, paper: PaperId, kind: FileKind, text: Transcript) -> Study {
  // Proposals are drawn from all the text that confirmed templates leave, and from no other, in
  // this copy and in those that it's compared with (`Study.compare`).
  claim any Survey.new(lines, _) returned survey {
    all_ink(lines) == remaining_ink(state.templates, text) and identical(survey, result.survey)
  }

  claim every other: Transcript {
    result.arrival.detector.leaves(other.pages) == remaining_ink(state.templates, other)
  }

  claim every id in result.others { state.copies.row(id) is some(row) and row.paper == paper }

  detector = state.detector()
  finding = detector.examine(text)
  prove every each: Transcript {
    detector.leaves(each.pages) == remaining_ink(state.templates, each)
  } by {
    examining_is_right(state.templates, detector, each)
  }

  proof if not finding.is_stamped { clean_text_is_left(detector, text) }
  lines = if finding.is_stamped { detector.remaining_lines(text) } else { text.lines() }
  Study {
    arrival: Arrival { paper, kind, text, text_bytes: text.footprint(), detector, finding },
    survey: Survey(lines, text.pages.size),
    others: copies_to_compare(state, paper),
  }
}

// Anyone may have sent the other copies, so this goes without any that would cost the upload too
// much.
fn compare_in_time(state: Frozen<State>, studied: Study, cpu: Duration) -> List<Comparison>
    fails nothing {
  tasks.limit_waits(max(tasks.deadline_left() - time_to_save, 0s), () => {
    studied.others.filter_map(id => {
      comparison = effort.attempt(state, id, cpu, other => studied.compare(other)) catch _ { none }
      if comparison is none {
        Log.line("an upload went without being compared with copy {id}")
      }

      comparison
    })
  })
}

fn Study.compare(self, other: Transcript) -> Comparison {
  claim before Survey.compare(_, theirs) {
    all_ink(theirs) == @arrival.detector.leaves(other.pages)
  }

  @survey.compare(@arrival.detector.remaining_lines(other))
}

// The oldest copy and the two newest, so that an upload's cost doesn't grow with their number.
fn copies_to_compare(state: State, paper: PaperId) -> List<Text> {
  ids = state.copies.all_with_key(it => it.paper, paper).keys()
  if ids.size <= 3 { ids } else { ids[..1] + ids.last_items(2) }
}

fn save(edit state: State, edit tx: Tx, arrival: Arrival, file: attachments.File) -> Response {
  // Nothing else turns an upload away.
  claim if fails { admit failed _ }
  claim if succeeds {
    result.status == if admit returned none { 201 } else { 200 }
  }

  // It proposes only what `prepare` suggested.
  claim before proposals.record(_, _, _, proposed) { identical(proposed, arrival.suggestions) }

  Arrival { paper, kind, text, text_bytes, detector, finding, suggestions } = arrival
  row = PaperCopy { paper, file, kind, text_bytes, contributor: tx.user_id, uploaded_at: tx.now }

  if admit(state, row, text) is some(id) { return receipt(200, id, row) }

  state.check_detector(detector)
  id = tx.new_id()
  state.copies.insert(id, row)
  state.texts.insert(id, text)
  state.findings.insert(id, finding)
  proposals.record(edit state.templates, edit tx, id, suggestions)

  // A curator may have decided something since the text was examined.
  if finding.edition != state.edition { rechecks.schedule(edit tx) }
  receipt(201, id, row)
}

fn receipt(status: u16, id: Str, row: PaperCopy) -> Response {
  http.json_of(status, Receipt { id, paper: row.paper, sha256: row.file.sha256 })
}
