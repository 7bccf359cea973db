// The routes that any reader may use. They show nothing of a copy's text or of who sent it.
import error
import json { Json }
import server/http { Anyone, Request }
import server/verbs { Verbs }
import ./paper_id { PaperId }
import ./state { database, State }
import ./versions { Version }

pub fn add_routes(edit router: http.Router<Text>) { router.read("GET /papers/:paper*", show) }

pub data PaperView is Json { paper: Text, versions: List<VersionView> }
pub data OriginalView is Json { sha256: Text, bytes: Int }

pub data VersionView {
  id: Text,
  first_seen: Moment,
  copies: Int,
  stamped_copies: Int,
  original: OriginalView?,
}

pub VersionView is Json { writes_null = true }

fn show(_: Anyone, request: Request, paper: http.WithSlashes) -> PaperView {
  id = paper_id.from_path(paper)
  database.read(request, state => listing(state, id))
}

// privacy.stet proves that this doesn't depend on what a stamp says, so keep the whole reply here.
pub fn listing(state: State, paper: PaperId) -> PaperView {
  found = versions.of_paper(state, paper)
  if found.is_empty() { fail error.not_found() }
  PaperView { paper, versions: found.map(version => view(state, version)) }
}

pub fn view(state: State, version: Version) -> VersionView {
  first = state.copy_at(version.copies[0].copy_id)
  VersionView {
    id: version.id,
    first_seen: first.uploaded_at,
    copies: version.copies.size,
    stamped_copies: version.copies.count(examined => examined.finding.is_stamped),
    original: version.original(state.marks).map(copy_id => {
      file = state.copy_at(copy_id).file
      OriginalView { sha256: file.sha256, bytes: file.blob.size }
    }),
  }
}
