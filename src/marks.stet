// The routes by which curators say which of a version's copies readers should get.
import error
import server/http { Request, Response, Staff }
import server/verbs { Verbs }
import ./state { database, Mark, State }

pub fn add_routes(edit router: http.Router<Text>) {
  router.write("PUT /copies/:id/preferred", mark)
  router.write("DELETE /copies/:id/preferred", unmark)
}

fn mark(caller: Staff<Text>, request: Request, id: Str) -> Response {
  database.write(request, caller, (state, _) => {
    if not state.copies.has(id) { fail error.not_found() }
    move_mark(edit state, id)
    http.empty(204)
  })
}

fn unmark(caller: Staff<Text>, request: Request, id: Str) -> Response {
  database.write(request, caller, (state, _) => {
    if not state.copies.has(id) { fail error.not_found() }
    state.marks.remove(id)
    http.empty(204)
  })
}

// Marks this copy, and unmarks the others of its version.
fn move_mark(edit state: State, id: Str) {
  stamps = state.stamps()
  version = state.finding_of(id, stamps).version
  replaced = marked_copies(state, state.copy_at(id).paper)
    .filter(other => state.finding_of(other, stamps).version == version)
  for other in replaced { state.marks.remove(other) }
  state.marks.put(id, Mark {})
}

fn marked_copies(state: State, paper: Str) -> List<Text> {
  state.copies.all_with_key(it => it.paper, paper).keys().filter(id => state.marks.has(id))
}
