// The routes by which curators look at single copies, stamped or not.
import json { Json }
import server/http { Request, Staff }
import server/verbs { Verbs }
import ./paging { Paging }
import ./paper_id
import ./state { database, PaperCopy }

pub fn add_routes(edit router: http.Router<Text>) {
  router.read("GET /papers/:paper*/copies", list)
}

data CopyView is Json {
  id: Text,
  paper: Text,
  sha256: Text,
  bytes: Int,
  contributor: Text,
  uploaded_at: Moment,
}

data CopyPage { copies: List<CopyView>, next: Text? }
CopyPage is Json { writes_null = true }

fn view(id: Str, row: PaperCopy) -> CopyView {
  CopyView {
    id,
    paper: row.paper,
    sha256: row.file.sha256,
    bytes: row.file.blob.size,
    contributor: row.contributor,
    uploaded_at: row.uploaded_at,
  }
}

fn list(_: Staff<Text>, request: Request, paper: http.WithSlashes, wanted: Paging) -> CopyPage {
  of_paper = paper_id.from_path(paper)
  database.read(request, state => {
    rows = state.copies.all_with_key(it => it.paper, of_paper)
    page = rows.page(wanted.from, wanted.limit, (id, row) => view(id, row))
    CopyPage { copies: page.items, next: page.next }
  })
}
