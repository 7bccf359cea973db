// Rows for the tests that build a State by hand.
import server/attachments
import ./pattern { Pattern }
import ./state { PaperCopy, State, Status, Template }
import ./transcript { Transcript }

pub fn row(file: Str) -> PaperCopy {
  PaperCopy {
    paper: "moths",
    file: attachments.fake_file(file),
    kind: :pdf,
    text_bytes: 0,
    contributor: "ann",
    uploaded_at: Moment.epoch(),
  }
}

pub fn add_copy(edit state: State, id: Str, pages: [Text] = ["Moths fly."]) {
  state.copies.insert(id, row(id))
  state.texts.insert(id, Transcript { pages })
  state.findings.insert(id, state.finding_of(id, state.detector()))
}

pub fn template(source: Str, status: Status) -> Template {
  Template {
    pattern: Pattern.read(source) else panic("it isn't a pattern"),
    proposer: "ann",
    status,
  }
}
