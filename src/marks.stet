// The routes by which curators say which of a version's copies readers should get.
import error
import server/http { Request, Response, Staff }
import server/verbs { Verbs }
import ./rechecks
import ./state { database, Mark, State }

pub fn add_routes(edit router: http.Router<Text>) {
  router.write("PUT /copies/:id/preferred", mark)
  router.write("DELETE /copies/:id/preferred", unmark)
}

// Examining texts can take longer than a change may, so after a decision this first has the copies
// that it compares rechecked.
fn mark(caller: Staff<Text>, request: Request, id: Str) -> Response {
  loop {
    return database.write(request, caller, (state, tx) => {
      if not state.copies.has(id) { fail error.not_found() }
      if not awaiting_recheck(state, id).is_empty() {
        tx.rollback()  // This lets the request write again.
        fail error.conflict(code: "awaiting_recheck")
      }

      move_mark(edit state, id)
      http.empty(204)
    }) catch refusal {
      if refusal.client_code() is not "awaiting_recheck" { fail refusal }
      rechecks.hurry(caller, request, state => awaiting_recheck(state, id))
      continue
    }
  }
}

fn unmark(caller: Staff<Text>, request: Request, id: Str) -> Response {
  database.write(request, caller, (state, _) => {
    if not state.copies.has(id) { fail error.not_found() }
    state.marks.remove(id)
    http.empty(204)
  })
}

// Marks this copy, and unmarks the others of its version.
fn move_mark(edit state: State, id: Str) {
  stamps = state.stamps()
  version = state.finding_of(id, stamps).version
  replaced = marked_copies(state, state.copy_at(id).paper)
    .filter(other => state.finding_of(other, stamps).version == version)
  for other in replaced { state.marks.remove(other) }
  state.marks.put(id, Mark {})
}

// The copies whose text `move_mark` would have to examine.
fn awaiting_recheck(state: State, id: Str) -> List<Text> {
  row = state.copies.get(id) else return []
  var compared = marked_copies(state, row.paper)
  _ = compared.push_unique(id)
  compared.filter(other => state.findings.get(other)?.edition != state.edition)
}

fn marked_copies(state: State, paper: Str) -> List<Text> {
  state.copies.all_with_key(it => it.paper, paper).keys().filter(id => state.marks.has(id))
}
