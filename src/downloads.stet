// The only routes that send a stored file.
import error
import server/attachments
import server/http { Anyone, Request, Staff }
import server/verbs { Verbs }
import ./paper_id { PaperId }
import ./state { database, examining_is_right, PaperCopy, State }
import ./versions

pub fn add_routes(edit router: http.Router<Text>) {
  router.stream("GET /copies/:id/file", send_to_curator)

  // Unlike a plain read, a stream can't go past its CPU limit, and a long text takes seconds to try
  // against many templates. That's done in `database.read`, which gives other requests their turns.
  router.with(http.Options { cpu: 30s }, group => {
    group.stream("GET /papers/:paper*/versions/:version/file", send_original)
  })
}

pub fn send_original(
  _: Anyone,
  edit out: http.Stream,
  request: Request,
  paper: http.WithSlashes,
  version: Str,
) {
  // It sends the original of the paper and version that were asked for, and no other file.
  claim before attachments.send(_, _, file, _, _, _) {
    any clean_original(_, of_paper, of_version) returned original {
      original.file == file and of_paper == paper.text.lower_ascii() and of_version == version
    }
  }

  claim if succeeds { attachments.send returned _ }

  id = paper_id.from_path(paper)
  row = database.read(request, state => clean_original(state, id, version))
  send(request, row, edit out)
}

pub spec fn is_original(state: State, id: Text, paper: Str, version: Str) -> Bool {
  state.is_copy_of(id, paper, version) and state.is_clean(id) and every other: Text {
    if state.is_copy_of(other, paper, version) and state.is_clean(other) {
      versions.goes_first(state.marks, id, other)
    }
  }
}

pub fn clean_original(state: State, paper: PaperId, version_id: Str) -> PaperCopy {
  // No confirmed template finds a stamp in the copy's text, even if its saved finding is wrong.
  claim if succeeds {
    any id: Text {
      state.copies.row(id) == some(result) and state.is_clean(id) and state.shows_no_match(id)
    }
  }

  // It's a preferred clean copy of that paper and version, or failing that the oldest clean one.
  claim if state.is_valid() and succeeds {
    any id: Text {
      state.copies.row(id) == some(result) and is_original(state, id, paper, version_id)
    }
  }

  // A reader is only refused if there's no such copy, and the second look never stops a download.
  claim if state.is_valid() and fails {
    every id: Text {
      not (state.is_copy_of(id, paper, version_id) and state.is_clean(id))
    }
  }

  claim before stop_stamped_copy() { not state.is_valid() }

  all = versions.of_paper(state, paper)
  version = all.first_where(version => version.id == version_id) else fail error.not_found()
  copy_id = version.original(state.marks)
    else fail error.new(404, "every copy of this version is stamped", code: "no_clean_copy")

  // The choice may rest on a saved finding. A reader's privacy doesn't, so look at the text again.
  detector = state.detector()
  text = state.text_of(copy_id)
  proof examining_is_right(state.templates, detector, text)
  if detector.finds_any(text) { stop_stamped_copy() }
  prove state.shows_no_match(copy_id)

  state.copy_at(copy_id)
}

fn stop_stamped_copy() -> never { panic("a saved finding calls a stamped copy clean") }

pub fn send_to_curator(_: Staff<Text>, edit out: http.Stream, request: Request, id: Str) {
  row = database.read(request, state => error.found(state.copies.get(id)))
  send(request, row, edit out)
}

fn send(request: Request, row: PaperCopy, edit out: http.Stream) {
  folder = database.upload_folder()
  attachments.send(request, folder, row.file, row.kind.media_type, row.kind.file_name, edit out)
}
