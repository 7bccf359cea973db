// Taking in contributors' copies.
import error
import json { Json }
import multipart
import tasks
import server/attachments
import server/http { Request, Response, SignedIn }
import server/saved_state { Tx }
import server/verbs { Verbs }
import ./effort
import ./learning { Comparison, Suggestion, Survey }
import ./paper_id { PaperId }
import ./proposals
import ./rechecks
import ./reports
import ./stamps { clean_text_is_left, Detector, Finding }
import ./state { database, examining_is_right, FileKind, PaperCopy, remaining_ink, State }
import ./transcript { all_ink, Transcript }

const max_upload_bytes = 64 << 20
const max_text_bytes = 4 << 20
const max_lines = 200_000

// A paper's copies are all read to list it, so they're limited. But each contributor has a few
// places of their own, or anyone could fill a paper and keep its clean copy out.
const shared_places_per_paper = 1_000
const own_places_per_paper = 10

// The library's quota only counts the files.
const max_text_bytes_per_contributor = 10 << 30

// After a decision, a read examines all of a paper's text. This limit is for each contributor,
// since a shared one would let them fill a paper, and measure the stamps in other people's copies.
const max_text_bytes_per_share = 128 << 20

const cpu_per_comparison = 2s
const time_to_save = 10s  // of the request's 30

pub fn add_routes(edit router: http.Router<Text>) {
  router.with(http.Options { max_body: max_upload_bytes, memory: 512 << 20, cpu: 2s }, group => {
    group.write("POST /papers/:paper*/copies", upload)
  })
}

data Receipt is Json { id: Text, paper: Text, sha256: Text }

// All that's worked out about a copy before the change that saves it, since other writers wait for
// that change.
type Arrival {
  paper: PaperId,
  kind: FileKind,
  text: Transcript,
  text_bytes: Size,
  detector: Detector,
  finding: Finding,
  suggestions: List<Suggestion> = [],
}
  claim @detector.agrees_with(@text, @finding)

fn upload(
  caller: SignedIn<Text>,
  request: Request,
  paper: http.WithSlashes,
  form: multipart.Form,
) -> Response {
  of_paper = paper_id.from_path(paper)
  sent = form.file("file") else fail error.bad_request("the form has no file called \"file\"")
  pages = form.fields.get("pages") else fail error.bad_request("the form has no field \"pages\"")
  error.check(not sent.content.is_empty(), "the file is empty")
  kind: FileKind = if sent.content.starts_with("%PDF-") { :pdf } else { :other }
  text = read_text(pages)
  arrival = prepare(request, of_paper, kind, text)

  (folder, contents) = (database.upload_folder(), [sent.content[..]])
  attachments.create_many(caller, caller.id, folder, contents, database, (state, tx, files) => {
    save(edit state, edit tx, arrival, files[0])
  }) catch refusal {
    if refusal.client_code() is "other_text" | "other_paper" and arrival.finding.is_stamped {
      reports.consider(request, caller.id, sent.content, text)
    }

    fail refusal
  }
}

fn prepare(request: Request, paper: PaperId, kind: FileKind, text: Transcript) -> Arrival {
  claim if succeeds {
    any Survey.suggest(_, _, _) returned suggested { identical(suggested, result.suggestions) }
  }

  began = Clock.monotonic()
  studied = database.read(request, state => Frozen.of(study(state, paper, kind, text)))

  // An ordinary copy of the paper takes about as long as this one has.
  cpu = cpu_per_comparison + (Clock.monotonic() - began)
  comparisons = compare_in_time(database.state(), studied, cpu)
  suggestions = database.read(request, state => {
    studied.survey.suggest(comparisons, pattern => proposals.is_rejected(state.templates, pattern))
  })

  Arrival { ..studied.arrival, suggestions }
}

// What's found in an upload's own text, and the ids of the copies that it's to be compared with.
type Study { arrival: Arrival, survey: Survey, others: List<Text> }

fn study(state: State, paper: PaperId, kind: FileKind, text: Transcript) -> Study {
  // Proposals are drawn from all the text that confirmed templates leave, and from no other, in
  // this copy and in those that it's compared with (`Study.compare`).
  claim any Survey.new(lines, _) returned survey {
    all_ink(lines) == remaining_ink(state.templates, text) and identical(survey, result.survey)
  }

  claim every other: Transcript {
    result.arrival.detector.leaves(other.pages) == remaining_ink(state.templates, other)
  }

  claim every id in result.others { state.copies.row(id) is some(row) and row.paper == paper }

  detector = state.detector()
  finding = detector.examine(text)
  prove every each: Transcript {
    detector.leaves(each.pages) == remaining_ink(state.templates, each)
  } by {
    examining_is_right(state.templates, detector, each)
  }

  proof if not finding.is_stamped { clean_text_is_left(detector, text) }
  lines = if finding.is_stamped { detector.remaining_lines(text) } else { text.lines() }
  Study {
    arrival: Arrival { paper, kind, text, text_bytes: text.footprint(), detector, finding },
    survey: Survey(lines, text.pages.size),
    others: copies_to_compare(state, paper),
  }
}

// Anyone may have sent the other copies, so this goes without any that would cost the upload too
// much.
fn compare_in_time(state: Frozen<State>, studied: Study, cpu: Duration) -> List<Comparison>
    fails nothing {
  tasks.limit_waits(max(tasks.deadline_left() - time_to_save, 0s), () => {
    studied.others.filter_map(id => {
      comparison = effort.attempt(state, id, cpu, other => studied.compare(other)) catch _ { none }
      if comparison is none {
        Log.line("an upload went without being compared with copy {id}")
      }

      comparison
    })
  })
}

fn Study.compare(self, other: Transcript) -> Comparison {
  claim before Survey.compare(_, theirs) {
    all_ink(theirs) == @arrival.detector.leaves(other.pages)
  }

  @survey.compare(@arrival.detector.remaining_lines(other))
}

// The oldest copy and the two newest, so that an upload's cost doesn't grow with their number.
fn copies_to_compare(state: State, paper: PaperId) -> List<Text> {
  ids = state.copies.all_with_key(it => it.paper, paper).keys()
  if ids.size <= 3 { ids } else { ids[..1] + ids.last_items(2) }
}

fn save(edit state: State, edit tx: Tx, arrival: Arrival, file: attachments.File) -> Response {
  // Nothing else turns an upload away.
  claim if fails { admit failed _ }
  claim if succeeds {
    result.status == if admit returned none { 201 } else { 200 }
  }

  // It proposes only what `prepare` suggested.
  claim before proposals.record(_, _, _, proposed) { identical(proposed, arrival.suggestions) }

  Arrival { paper, kind, text, text_bytes, detector, finding, suggestions } = arrival
  row = PaperCopy { paper, file, kind, text_bytes, contributor: tx.user_id, uploaded_at: tx.now }

  if admit(state, row, text) is some(id) { return receipt(200, id, row) }

  state.check_detector(detector)
  id = tx.new_id()
  state.copies.insert(id, row)
  state.texts.insert(id, text)
  state.findings.insert(id, finding)
  proposals.record(edit state.templates, edit tx, id, suggestions)

  // A curator may have decided something since the text was examined.
  if finding.edition != state.edition { rechecks.schedule(edit tx) }
  receipt(201, id, row)
}

fn read_text(pages_json: Str) -> Transcript {
  if pages_json.size > max_text_bytes { fail error.new(413, "\"pages\" is over 4 MiB") }
  pages = json.try_decode<List<Text>>(pages_json)
  text = Transcript { pages: error.check_field("pages", pages, "must be a JSON array of strings") }

  // Only the strict reader refuses these. Reading them as U+FFFD would make different texts alike.
  _ = json.decode_strict<List<Text>>(pages_json) catch _ {
    fail error.bad_request("\"pages\" has half of a surrogate pair")
  }

  if text.line_count() > max_lines { fail error.new(413, "the text has over 200,000 lines") }

  // A copy with no text would pass for clean, whatever is stamped on it.
  has_text = text.pages.any(page => not transcript.ink_of(page).is_empty())
  error.check(has_text, "the pages have no text", code: "no_text")
  text
}

// Refuses the upload, or returns the id of the copy that it repeats, if any. privacy.stet proves
// that this doesn't depend on any other copy's text, or on the templates.
pub fn admit(state: State, row: PaperCopy, text: Transcript) -> Text? {
  earlier = earlier_upload(state, row, text)
  if earlier is none { check_quotas(state, row) }
  earlier
}

// A file has only one text, or it could be held back as one copy and served as another.
fn earlier_upload(state: State, row: PaperCopy, text: Transcript) -> Text? {
  (id, earlier) = try state.copies.find(it => it.sha256, row.file.sha256)
  if earlier.paper != row.paper {
    fail error.conflict("this file is stored under another paper", code: "other_paper")
  }

  if state.text_of(id) != text {
    fail error.conflict("this file is stored with another text", code: "other_text")
  }

  id
}

fn check_quotas(state: State, row: PaperCopy) {
  share = (row.paper, row.contributor)
  if state.copies.count_by(it => it.paper, row.paper) >= shared_places_per_paper
      and state.copies.count_by(it => it.share, share) >= own_places_per_paper {
    fail error.conflict(
      "this paper is full, and has 10 or more of your copies",
      code: "too_many_copies",
    )
  }

  if state.copies.sum_by(it => it.share, share) + row.text_bytes > max_text_bytes_per_share {
    fail error.forbidden("you have sent too much text for this paper", code: "over_quota")
  }

  if state.copies.sum_by(it => it.text_bytes, row.contributor) + row.text_bytes
      > max_text_bytes_per_contributor {
    fail error.forbidden("you have sent too much text", code: "over_quota")
  }
}

fn receipt(status: u16, id: Str, row: PaperCopy) -> Response {
  http.json_of(status, Receipt { id, paper: row.paper, sha256: row.file.sha256 })
}
