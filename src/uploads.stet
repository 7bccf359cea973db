// Taking in contributors' copies.
import error
import json { Json }
import multipart
import server/attachments
import server/http { Request, Response, SignedIn }
import server/verbs { Verbs }
import ./paper_id { PaperId }
import ./state { database, FileKind, PaperCopy, State }

const max_upload_bytes = 64 << 20

pub fn add_routes(edit router: http.Router<Text>) {
  router.with(http.Options { max_body: max_upload_bytes, memory: 512 << 20, cpu: 2s }, group => {
    group.write("POST /papers/:paper*/copies", upload)
  })
}

data Receipt is Json { id: Text, paper: Text, sha256: Text }

fn upload(caller: SignedIn<Text>, paper: http.WithSlashes, form: multipart.Form) -> Response {
  of_paper = paper_id.from_path(paper)
  sent = form.file("file") else fail error.bad_request("the form has no file called \"file\"")
  kind: FileKind = if sent.content.starts_with("%PDF-") { :pdf } else { :other }
  folder = database.upload_folder()
  attachments.create_many(
    caller,
    caller.id,
    folder,
    [sent.content[..]],
    database,
    (state, tx, files) => {
      row = PaperCopy {
        paper: of_paper,
        file: files[0],
        kind,
        contributor: tx.user_id,
        uploaded_at: tx.now,
      }

      if earlier_upload(state, row) is some(id) { return receipt(200, id, row) }

      id = tx.new_id()
      state.copies.insert(id, row)
      receipt(201, id, row)
    },
  )
}

// Returns the id of the copy that this upload repeats, if any.
fn earlier_upload(state: State, row: PaperCopy) -> Text? {
  (id, earlier) = try state.copies.find(it => it.sha256, row.file.sha256)
  if earlier.paper != row.paper {
    fail error.conflict("this file is stored under another paper", code: "other_paper")
  }

  id
}

fn receipt(status: u16, id: Str, row: PaperCopy) -> Response {
  http.json_of(status, Receipt { id, paper: row.paper, sha256: row.file.sha256 })
}
