// The route that takes in contributors' copies, and the change that saves one.
import json { Json }
import multipart
import server/attachments
import server/http { Request, Response, SignedIn }
import server/saved_state { Tx }
import server/verbs { Verbs }
import ./admission { admit }
import ./paper_id
import ./proposals
import ./rechecks
import ./reports
import ./state { database, PaperCopy, State }
import ./study { Arrival, ExaminedText }
import ./upload_form { UploadForm }

const max_upload_bytes = 64 << 20

pub fn add_routes(edit router: http.Router<Text>) {
  router.with(http.Options { max_body: max_upload_bytes, memory: 512 << 20, cpu: 2s }, group => {
    group.write("POST /papers/:paper*/copies", upload)
  })
}

data Receipt is Json { id: Text, paper: Text, sha256: Text }

fn upload(
  caller: SignedIn<Text>,
  request: Request,
  paper: http.WithSlashes,
  form: multipart.Form,
) -> Response {
  of_paper = paper_id.from_path(paper)
  UploadForm { file, kind, text } = upload_form.read(form)
  arrival = study.prepare(request, of_paper, kind, text)

  (folder, contents) = (database.upload_folder(), [file])
  attachments.create_many(caller, caller.id, folder, contents, database, (state, tx, files) => {
    save(edit state, edit tx, arrival, files[0])
  }) catch refusal {
    is_stamped = arrival.examined.finding.is_stamped
    if is_stamped and refusal.client_code() is "other_text" | "other_paper" {
      reports.consider(request, caller.id, file, text)
    }

    fail refusal
  }
}

fn save(edit state: State, edit tx: Tx, arrival: Arrival, file: attachments.File) -> Response {
  // Nothing else turns an upload away.
  claim if fails { admit failed _ }
  claim if succeeds {
    result.status == if admit returned none { 201 } else { 200 }
  }

  // It proposes only what `study.prepare` suggested.
  claim before proposals.record(_, _, _, proposed) { identical(proposed, arrival.suggestions) }

  Arrival { paper, kind, examined, suggestions } = arrival
  ExaminedText { text, text_bytes, detector, finding } = examined
  row = PaperCopy { paper, file, kind, text_bytes, contributor: tx.user_id, uploaded_at: tx.now }

  if admit(state, row, text) is some(id) { return receipt(200, id, row) }

  state.check_detector(detector)
  id = tx.new_id()
  state.copies.insert(id, row)
  state.texts.insert(id, text)
  state.findings.insert(id, finding)
  proposals.record(edit state.templates, edit tx, id, suggestions)

  // A curator may have decided something since the text was examined.
  if finding.edition != state.edition { rechecks.schedule(edit tx) }
  receipt(201, id, row)
}

fn receipt(status: u16, id: Str, row: PaperCopy) -> Response {
  http.json_of(status, Receipt { id, paper: row.paper, sha256: row.file.sha256 })
}
