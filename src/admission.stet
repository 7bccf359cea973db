// Whether an upload is new, repeats a stored copy, or is refused.
import error
import ./state { PaperCopy, State }
import ./transcript { Transcript }

// A paper's copies are all read to list it, so they're limited. But each contributor has a few
// places of their own, or anyone could fill a paper and keep its clean copy out.
const shared_places_per_paper = 1_000
const own_places_per_paper = 10

// The library's quota only counts the files.
const max_text_bytes_per_contributor = 10 << 30

// After a decision, a read examines all of a paper's text. This limit is for each contributor,
// since a shared one would let them fill a paper, and measure the stamps in other people's copies.
const max_text_bytes_per_share = 128 << 20

// Refuses the upload, or returns the id of the copy that it repeats, if any. privacy.stet proves
// that this doesn't depend on any other copy's text, or on the templates.
pub fn admit(state: State, row: PaperCopy, text: Transcript) -> Text? {
  earlier = earlier_upload(state, row, text)
  if earlier is none { check_quotas(state, row) }
  earlier
}

// A file has only one text, or it could be held back as one copy and served as another.
fn earlier_upload(state: State, row: PaperCopy, text: Transcript) -> Text? {
  (id, earlier) = try state.copies.find(it => it.sha256, row.file.sha256)
  if earlier.paper != row.paper {
    fail error.conflict("this file is stored under another paper", code: "other_paper")
  }

  if state.text_of(id) != text {
    fail error.conflict("this file is stored with another text", code: "other_text")
  }

  id
}

fn check_quotas(state: State, row: PaperCopy) {
  share = (row.paper, row.contributor)
  if state.copies.count_by(it => it.paper, row.paper) >= shared_places_per_paper
      and state.copies.count_by(it => it.share, share) >= own_places_per_paper {
    fail error.conflict(
      "this paper is full, and has 10 or more of your copies",
      code: "too_many_copies",
    )
  }

  if state.copies.sum_by(it => it.share, share) + row.text_bytes > max_text_bytes_per_share {
    fail error.forbidden("you have sent too much text for this paper", code: "over_quota")
  }

  if state.copies.sum_by(it => it.text_bytes, row.contributor) + row.text_bytes
      > max_text_bytes_per_contributor {
    fail error.forbidden("you have sent too much text", code: "over_quota")
  }
}
