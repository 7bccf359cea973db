// The stored data, and the rules that every change to it has to pass.
import server/attachments
import server/saved_state { Tx }
import server/store
import ./paper_id { PaperId }

// A download is never named as its contributor named it, since that name may be a reader's.
pub table FileKind | media_type: Str            | file_name: Str {
  pdf              | "application/pdf"          | "paper.pdf"
  other            | "application/octet-stream" | "paper"
}

// One file that a contributor sent.
pub data PaperCopy {
  paper: PaperId,
  file: attachments.File,
  kind: FileKind,
  contributor: Text,
  uploaded_at: Moment,
}

pub data CopyIndexes { paper: store.Index<Text>, sha256: store.Index<Text> }

pub CopyIndexes is store.Indexes<Text, PaperCopy> {
  fn add_keys(edit self, _id: Text, row: PaperCopy) {
    @paper.add(row.paper)
    @sha256.add_unique(row.file.sha256)
  }
}

pub type State {
  // Ids sort in the order of their uploads.
  pub copies: store.Table<Text, PaperCopy, store.InMemory, CopyIndexes> = store.Table(),
}

pub State is store.Tables

pub const database = saved_state.Database<State>.new()

pub State is saved_state.Stored {
  keeps_members = true
  keeps_files = true

  fn rules(before: State, after: State, edit tx: Tx) {
    State { copies } = after

    copies_are_fixed = copies.all_changes(before.copies, (_, old_row, new_row) => {
      old_row is none or new_row is none
    })

    tx.guard_rule("a stored copy is never edited", copies_are_fixed)
  }
}
