// The routes by which curators say which of a version's copies readers should get.
import error
import server/http { Request, Response, Staff }
import server/verbs { Verbs }
import ./batch { Batch }
import ./downloads { is_original }
import ./state { database, Mark, State, version_of }

pub fn add_routes(edit router: http.Router<Text>) {
  router.write("PUT /copies/:id/preferred", mark)
  router.write("DELETE /copies/:id/preferred", unmark)
}

// Marking goes by the copies' findings. After a decision those are out of date, and examining the
// texts can take longer than a change may, so it's done between tries, a batch at a time.
fn mark(caller: Staff<Text>, request: Request, id: Str) -> Response {
  var unsaved: Batch? = none
  loop {
    if try_to_mark(caller, request, id, unsaved) is some(reply) { return reply }

    // A batch is only saved by itself once a try with it has found the copy clean. A refusal that
    // came after a save would get the header x-partly-done.
    if unsaved is some(batch) {
      database.change(caller, (state, _) => batch.save(edit state))
    }

    unsaved = database.read(request, state => Batch.of(state, to_examine_first(state, id)))
  }
}

// Saves the batch and the mark together. Returns none, and saves neither, if there's more to
// examine.
fn try_to_mark(caller: Staff<Text>, request: Request, id: Str, unsaved: Batch?) -> Response? {
  too_early: u16 = 425
  reply = database.write(request, caller, (state, tx) => {
    if not state.copies.has(id) { fail error.not_found() }
    if unsaved is some(batch) { batch.save(edit state) }
    if not to_examine_first(state, id).is_empty() {
      // The library only lets a request write again if it has rolled back and answered with a 4xx.
      tx.rollback()
      return http.empty(too_early)
    }

    move_mark(edit state, id)
    http.empty(204)
  })

  if reply.status == too_early { none } else { reply }
}

// The next copies whose findings `move_mark` needs, and that are out of date. This one comes alone,
// since the others don't matter if it's stamped.
fn to_examine_first(state: State, id: Str) -> List<Text> {
  finding = state.findings.get(id) else return []
  if state.awaits_recheck(id) { return [id] }
  if finding.is_stamped { return [] }
  marked_copies(state, state.copy_at(id).paper).filter(other => state.awaits_recheck(other))
}

fn unmark(caller: Staff<Text>, request: Request, id: Str) -> Response {
  database.write(request, caller, (state, _) => {
    if not state.copies.has(id) { fail error.not_found() }
    remove_mark(edit state, id)
    http.empty(204)
  })
}

spec fn are_one_version(state: State, id: Text, other: Text) -> Bool {
  state.copies.row(id) is some(row)
    and state.texts.row(id) is some(text)
    and state.is_copy_of(other, row.paper, version_of(state.templates, text))
}

// Every version keeps its copies, and all but this copy's keep their original.
spec fn spares_other_versions(before: State, after: State, id: Text) -> Bool {
  every other: Text {
    every paper: Text {
      every version: Text {
        after.is_copy_of(other, paper, version) == before.is_copy_of(other, paper, version)
          and (before.is_copy_of(id, paper, version)
            or is_original(after, other, paper, version)
              == is_original(before, other, paper, version))
      }
    }
  }
}

fn remove_mark(edit state: State, id: Str) {
  claim state.differs_only_in_marks(old state) and spares_other_versions(old state, state, id)
  claim state.marks.row(id) is none and state.marks.differs_only_at(old state.marks, id)

  state.marks.remove(id)
}

fn move_mark(edit state: State, id: Str) {
  claim state.differs_only_in_marks(old state)
  claim if (old state).is_valid() { spares_other_versions(old state, state, id) }

  // It marks this copy, and unmarks just the others of its version.
  claim if (old state).is_valid() and succeeds {
    every other: Text {
      (state.marks.row(other) is not none)
        == (other == id
          or ((old state).marks.row(other) is not none
            and not are_one_version(old state, id, other)))
    }
  }

  // Readers then get it, so no mark is ever given up for one that does nothing.
  claim if (old state).is_valid() and succeeds {
    every paper: Text {
      every version: Text {
        if state.is_copy_of(id, paper, version) { is_original(state, id, paper, version) }
      }
    }
  }

  // It's refused exactly when the copy is stamped, and then nothing changes.
  claim if (old state).is_valid() { succeeds == (old state).is_clean(id) }
  claim if fails { identical(state, old state) }

  if state.finding_of(id, state.detector()).is_stamped {
    fail error.conflict("a stamped copy can't be preferred", code: "stamped")
  }

  replaced = marked_in_version(state, id)
  spec before = state
  for done, other in replaced {
    invariant state.differs_only_in_marks(before)
    invariant every each: Text {
      state.marks.row(each)
        == if replaced[..done].has(each) { none } else { before.marks.row(each) }
    }

    state.marks.remove(other)
  }

  state.marks.put(id, Mark {})
}

// The marked copies of this copy's version.
fn marked_in_version(state: State, id: Str) -> List<Text> {
  claim state.copies.row(id) is not none
  claim if state.is_valid() {
    every other: Text {
      result.has(other)
        == (state.marks.row(other) is not none and are_one_version(state, id, other))
    }
  }

  detector = state.detector()
  version = state.finding_of(id, detector).version
  marked = marked_copies(state, state.copy_at(id).paper)
  var found = List<Text>()
  for done, other in marked {
    invariant if state.is_valid() {
      every each: Text {
        found.has(each) == (marked[..done].has(each) and are_one_version(state, id, each))
      }
    }

    if state.finding_of(other, detector).version == version { found.push(other) }
  }

  found
}

fn marked_copies(state: State, paper: Str) -> List<Text> {
  claim every id: Text {
    result.has(id)
      == (state.marks.row(id) is not none
        and state.copies.row(id) is some(row)
        and row.paper == paper)
  }

  state.copies.all_with_key(it => it.paper, paper).keys().filter(id => state.marks.has(id))
}
