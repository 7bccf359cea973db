// The stored data, and the rules that every change to it has to pass.
import server/attachments
import server/saved_state { Tx }
import server/store
import ./paper_id { PaperId }
import ./transcript { Transcript }

// A download is never named as its contributor named it, since that name may be a reader's.
pub table FileKind | media_type: Str            | file_name: Str {
  pdf              | "application/pdf"          | "paper.pdf"
  other            | "application/octet-stream" | "paper"
}

// One file that a contributor sent.
pub data PaperCopy {
  paper: PaperId,
  file: attachments.File,
  kind: FileKind,
  text_bytes: Size,
  contributor: Text,
  uploaded_at: Moment,
}

pub data CopyIndexes {
  paper: store.Index<Text>,
  sha256: store.Index<Text>,
  text_bytes: store.Index<Text>,  // by contributor
}

pub CopyIndexes is store.Indexes<Text, PaperCopy> {
  fn add_keys(edit self, _id: Text, row: PaperCopy) {
    @paper.add(row.paper)
    @sha256.add_unique(row.file.sha256)
    @text_bytes.add_amount(row.contributor, row.text_bytes)
  }
}

pub type State {
  // Ids sort in the order of their uploads.
  pub copies: store.Table<Text, PaperCopy, store.InMemory, CopyIndexes> = store.Table(),
  // Each copy's text, under the same id.
  pub texts: store.Table<Text, Transcript, store.OnDisk> = store.Table(),
}

pub State is store.Tables

pub const database = saved_state.Database<State>.new()

pub fn State.text_of(self, copy_id: Str) -> Transcript {
  @texts.get(copy_id) else panic("a stored copy has its text")
}

pub State is saved_state.Stored {
  keeps_members = true
  keeps_files = true

  fn rules(before: State, after: State, edit tx: Tx) {
    State { copies, texts } = after

    copies_are_fixed = copies.all_changes(before.copies, (_, old_row, new_row) => {
      old_row is none or new_row is none
    })

    texts_are_fixed = texts.all_changes(before.texts, (_, old_text, new_text) => {
      old_text is none or new_text is none
    })

    tx.guard_rule("a stored copy is never edited", copies_are_fixed and texts_are_fixed)

    in_pairs = copies.all_changes(before.copies, (id, _, _) => copies.has(id) == texts.has(id))
      and texts.all_changes(before.texts, (id, _, _) => copies.has(id) == texts.has(id))
    tx.guard_rule("a copy and its text are kept together", in_pairs)
  }
}
