// The routes by which curators say which of a version's copies readers should get.
import error
import server/http { Request, Response, Staff }
import server/verbs { Verbs }
import ./batch { Batch }
import ./downloads { is_original }
import ./state { database, Mark, State, version_of }

pub fn add_routes(edit router: http.Router<Text>) {
  router.write("PUT /copies/:id/preferred", mark)
  router.write("DELETE /copies/:id/preferred", unmark)
}

// Examining texts can take longer than a change may, so after a decision this first has the copies
// that it compares rechecked.
fn mark(caller: Staff<Text>, request: Request, id: Str) -> Response {
  loop {
    return database.write(request, caller, (state, tx) => {
      if not state.copies.has(id) { fail error.not_found() }
      if not awaiting_recheck(state, id).is_empty() {
        tx.rollback()  // This lets the request write again.
        fail error.conflict(code: "awaiting_recheck")
      }

      move_mark(edit state, id)
      http.empty(204)
    }) catch refusal {
      if refusal.client_code() is not "awaiting_recheck" { fail refusal }
      batch = database.read(request, state => {
        // A refusal has to come before any recheck is saved, or it gets the header x-partly-done.
        if state.copies.has(id) { refuse_if_stamped(state, id) }
        Batch.of(state, awaiting_recheck(state, id))
      })

      database.change(caller, (state, _) => batch.save(edit state))
      continue
    }
  }
}

fn unmark(caller: Staff<Text>, request: Request, id: Str) -> Response {
  database.write(request, caller, (state, _) => {
    if not state.copies.has(id) { fail error.not_found() }
    remove_mark(edit state, id)
    http.empty(204)
  })
}

spec fn are_one_version(state: State, id: Text, other: Text) -> Bool {
  state.copies.row(id) is some(row)
    and state.texts.row(id) is some(text)
    and state.is_copy_of(other, row.paper, version_of(state.templates, text))
}

// Every version keeps its copies, and all but this copy's keep their original.
spec fn spares_other_versions(before: State, after: State, id: Text) -> Bool {
  every other: Text {
    every paper: Text {
      every version: Text {
        after.is_copy_of(other, paper, version) == before.is_copy_of(other, paper, version)
          and (before.is_copy_of(id, paper, version)
            or is_original(after, other, paper, version)
              == is_original(before, other, paper, version))
      }
    }
  }
}

fn remove_mark(edit state: State, id: Str) {
  claim state.differs_only_in_marks(old state) and spares_other_versions(old state, state, id)
  claim state.marks.row(id) is none and state.marks.differs_only_at(old state.marks, id)

  state.marks.remove(id)
}

fn move_mark(edit state: State, id: Str) {
  claim state.differs_only_in_marks(old state)
  claim if (old state).is_valid() { spares_other_versions(old state, state, id) }

  // It marks this copy, and unmarks just the others of its version.
  claim if (old state).is_valid() and succeeds {
    every other: Text {
      (state.marks.row(other) is not none)
        == (other == id
          or ((old state).marks.row(other) is not none
            and not are_one_version(old state, id, other)))
    }
  }

  // Readers then get it, so no mark is ever given up for one that does nothing.
  claim if (old state).is_valid() and succeeds {
    every paper: Text {
      every version: Text {
        if state.is_copy_of(id, paper, version) { is_original(state, id, paper, version) }
      }
    }
  }

  // Only a stamped copy is refused, and then nothing changes.
  claim if (old state).is_valid() and fails { not (old state).is_clean(id) }
  claim if fails { identical(state, old state) }

  refuse_if_stamped(state, id)
  replaced = marked_in_version(state, id)
  spec before = state
  for done, other in replaced {
    invariant state.differs_only_in_marks(before)
    invariant every each: Text {
      state.marks.row(each)
        == if replaced[..done].has(each) { none } else { before.marks.row(each) }
    }

    state.marks.remove(other)
  }

  state.marks.put(id, Mark {})
}

fn refuse_if_stamped(state: State, id: Str) {
  claim if state.is_valid() { succeeds == state.is_clean(id) }

  if state.finding_of(id, state.detector()).is_stamped {
    fail error.conflict("a stamped copy can't be preferred", code: "stamped")
  }
}

// The marked copies of this copy's version.
fn marked_in_version(state: State, id: Str) -> List<Text> {
  claim state.copies.row(id) is not none
  claim if state.is_valid() {
    every other: Text {
      result.has(other)
        == (state.marks.row(other) is not none and are_one_version(state, id, other))
    }
  }

  detector = state.detector()
  version = state.finding_of(id, detector).version
  marked = marked_copies(state, state.copy_at(id).paper)
  var found = List<Text>()
  for done, other in marked {
    invariant if state.is_valid() {
      every each: Text {
        found.has(each) == (marked[..done].has(each) and are_one_version(state, id, each))
      }
    }

    if state.finding_of(other, detector).version == version { found.push(other) }
  }

  found
}

// The copies whose text `move_mark` would have to examine, beginning with this one.
fn awaiting_recheck(state: State, id: Str) -> List<Text> {
  row = state.copies.get(id) else return []
  var compared = marked_copies(state, row.paper).filter(other => other != id)
  compared.insert(0, id)
  compared.filter(other => state.awaits_recheck(other))
}

fn marked_copies(state: State, paper: Str) -> List<Text> {
  claim every id: Text {
    result.has(id)
      == (state.marks.row(id) is not none
        and state.copies.row(id) is some(row)
        and row.paper == paper)
  }

  state.copies.all_with_key(it => it.paper, paper).keys().filter(id => state.marks.has(id))
}
