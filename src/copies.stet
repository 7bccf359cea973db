// The routes by which curators look into single copies, stamped or not, and remove bad ones.
import error
import json { Json }
import server/http { Request, Response, Staff }
import server/verbs { Verbs }
import ./page { Page }
import ./paging { Paging }
import ./paper_id
import ./stamps { Excerpt, Finding }
import ./state { database, PaperCopy }

pub fn add_routes(edit router: http.Router<Text>) {
  router.read("GET /papers/:paper*/copies", list)
  router.read("GET /copies/:id/text", show_text)
  router.write("DELETE /copies/:id", remove)
}

data CopyView is Json {
  id: Text,
  paper: Text,
  sha256: Text,
  bytes: Int,
  contributor: Text,
  uploaded_at: Moment,
  version: Text,
  is_stamped: Bool,
  is_preferred: Bool,
}

data CopyPage { copies: List<CopyView>, next: Text? }
CopyPage is Json { writes_null = true }

fn view(id: Str, row: PaperCopy, finding: Finding, is_preferred: Bool) -> CopyView {
  CopyView {
    id,
    paper: row.paper,
    sha256: row.file.sha256,
    bytes: row.file.blob.size,
    contributor: row.contributor,
    uploaded_at: row.uploaded_at,
    version: finding.version,
    is_stamped: finding.is_stamped,
    is_preferred,
  }
}

fn list(_: Staff<Text>, request: Request, paper: http.WithSlashes, wanted: Paging) -> CopyPage {
  of_paper = paper_id.from_path(paper)
  database.read(request, state => {
    detector = state.detector()
    rows = state.copies.all_with_key(it => it.paper, of_paper)
    page = rows.page(wanted.from, wanted.limit, (id, row) => {
      view(id, row, state.finding_of(id, detector), is_preferred: state.marks.has(id))
    })

    CopyPage { copies: page.items, next: page.next }
  })
}

data StampView { page: Int, line: Text, template: Text }
data TextView is Json { pages: List<Text>, stamps: List<StampView> }

fn show_text(_: Staff<Text>, request: Request, id: Str) -> TextView {
  database.read(request, state => {
    (text, detector) = (error.found(state.texts.get(id)), state.detector())
    var found = List<StampView>()
    for number, sent in text.pages {
      for Excerpt { span, template } in detector.excerpts(Page(sent, number)) {
        found.push(StampView { page: number + 1, line: sent[span.start..span.end], template })
      }
    }

    TextView { pages: text.pages, stamps: found }
  })
}

// This is for a file that isn't the paper, or whose text leaves out a stamp. Marking another
// would leave it to be served again if that one went.
fn remove(caller: Staff<Text>, request: Request, id: Str) -> Response {
  database.write(request, caller, (state, _) => {
    if not state.copies.has(id) { fail error.not_found() }
    state.copies.remove(id)
    state.texts.remove(id)
    state.findings.remove(id)
    state.overruns.remove(id)
    state.marks.remove(id)
    for report_id in state.reports.all_with_key(it => it.copy_id, id).keys() {
      state.reports.remove(report_id)
    }

    http.empty(204)
  })
}
