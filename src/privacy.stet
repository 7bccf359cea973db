// Proves that what a confirmed stamp says makes no difference to a reader or a contributor. Nothing
// calls this code.
part proofs/privacy

import error
import ./admission
import ./downloads
import ./paper_id { PaperId }
import ./papers
import ./state {
  confirm_the_same, is_stamped, only_confirmed_count, PaperCopy, remaining_ink, State, version_of,
}
import ./transcript { Transcript }
import ./versions { ExaminedCopy, Version }

// Two stores that have the same confirmed templates, and the same copies but for their stamps.
// Their proposals, example lines, reports and saved findings may differ in any way.
spec fn differ_only_in_stamps(a: State, b: State) -> Bool {
  a.is_valid()
    and b.is_valid()
    and a.edition == b.edition
    and confirm_the_same(a.templates, b.templates)
    and every id: Text { copy_differs_only_in_stamps(a, b, id) }
}

// A stamped copy may have other stamps, and any number of them, in another file from someone else.
// It may also be marked in just one of the stores.
spec fn copy_differs_only_in_stamps(a: State, b: State, id: Text) -> Bool {
  ours = a.copies.row(id) else return b.copies.row(id) is none
  b.copies.row(id) is some(theirs)
    and ours.paper == theirs.paper
    and ours.uploaded_at == theirs.uploaded_at
    and ((identical(ours, theirs) and a.marks.row(id) == b.marks.row(id)) or not a.is_clean(id))
    and a.texts.row(id) is some(our_text)
    and b.texts.row(id) is some(their_text)
    and is_stamped(a.templates, our_text) == is_stamped(a.templates, their_text)
    and remaining_ink(a.templates, our_text) == remaining_ink(a.templates, their_text)
}

type Outcome<T> = replied(T) | refused(error.Error)

fn outcome<T>(reply: fn() -> T fails error.Error) -> Outcome<T> {
  :replied(reply() catch refusal { return :refused(refusal) })
}

pub fn stamps_change_no_listing(a: State, b: State, paper: PaperId) -> ProofOnly<Bool>
    fails nothing {
  claim result

  ours = outcome(() => papers.listing(a, paper))
  theirs = outcome(() => papers.listing(b, paper))
  copies = versions.examined_copies(a, paper)
  proof if differ_only_in_stamps(a, b) { copies_agree(a, b, paper, copies) }
  found = versions.group(copies)
  proof if differ_only_in_stamps(a, b) { listings_agree(a, b, paper, copies, found) }
  proof_only(if differ_only_in_stamps(a, b) { identical(ours, theirs) })
}

pub fn stamps_change_no_download(
  a: State,
  b: State,
  paper: PaperId,
  version: Str,
) -> ProofOnly<Bool> fails nothing {
  claim result

  ours = outcome(() => downloads.clean_original(a, paper, version))
  theirs = outcome(() => downloads.clean_original(b, paper, version))
  copies = versions.examined_copies(a, paper)
  proof if differ_only_in_stamps(a, b) { copies_agree(a, b, paper, copies) }
  proof_only(if differ_only_in_stamps(a, b) { identical(ours, theirs) })
}

// Whether an upload is new, a repeat or refused doesn't depend on any template or report, or on
// the text of any file but the one that was sent. The texts' sizes are in `copies`, so this doesn't
// cover those.
pub fn stamps_change_no_admission(
  a: State,
  b: State,
  row: PaperCopy,
  text: Transcript,
) -> ProofOnly<Bool> fails nothing {
  claim result

  ours = outcome(() => admission.admit(a, row, text))
  theirs = outcome(() => admission.admit(b, row, text))
  proof_only(if have_the_same_files(a, b, row.file.sha256) { identical(ours, theirs) })
}

spec fn have_the_same_files(a: State, b: State, sent_sha256: Str) -> Bool {
  identical(a.copies, b.copies) and every id: Text {
    if a.copies.row(id) is some(stored) and stored.file.sha256 == sent_sha256 {
      a.texts.row(id) == b.texts.row(id)
    }
  }
}
