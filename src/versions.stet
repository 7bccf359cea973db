// Sorting a paper's copies into versions.
part proofs/versions

import ./paper_id { PaperId }
import ./stamps { Finding }
import ./state { is_right, Marks, State }

// A stored copy, and what the confirmed templates make of it.
pub data ExaminedCopy { copy_id: Text, finding: Finding }

// Copies whose remaining text agrees, oldest first.
pub data Version { id: Text, copies: List<ExaminedCopy> }

pub spec fn Version.has(self, copy_id: Text) -> Bool {
  any examined in @copies { examined.copy_id == copy_id }
}

// Ids sort in the order of their uploads.
pub spec fn is_oldest_first(copies: [ExaminedCopy]) -> Bool {
  every j in 0..copies.size {
    every i in 0..j { copies[i].copy_id < copies[j].copy_id }
  }
}

// Returns the versions in the order that each first arrived.
pub fn of_paper(state: State, paper: PaperId) -> List<Version> {
  // A version has just the paper's copies whose remaining text is its own.
  claim if state.is_valid() {
    every version in result {
      every id: Text { version.has(id) == state.is_copy_of(id, paper, version.id) }
    }
  }

  // No copy is left out, and no version is empty or listed twice.
  claim every id: Text {
    if state.copies.row(id) is some(row) and row.paper == paper {
      any version in result { version.has(id) }
    }
  }

  claim every version in result { version.copies.size > 0 and is_oldest_first(version.copies) }

  claim every j in 0..result.size {
    every i in 0..j { result[i].id != result[j].id }
  }

  claim if state.is_valid() {
    every version in result {
      every examined in version.copies {
        examined.finding.is_stamped == not state.is_clean(examined.copy_id)
      }
    }
  }

  // They depend on nothing else in the store.
  claim every copies: List<ExaminedCopy> {
    if state.is_valid() and are_examined_copies(state, paper, copies) { result == group(copies) }
  }

  found = examined_copies(state, paper)
  prove every copies: List<ExaminedCopy> {
    if state.is_valid() and are_examined_copies(state, paper, copies) { found == copies }
  } by {
    examined_copies_are_unique(state, paper, found, copies)
  }

  group(found)
}

// Whether these are the paper's copies, oldest first.
spec fn are_copies_of(state: State, paper: Str, copies: [ExaminedCopy]) -> Bool {
  is_oldest_first(copies) and every id: Text {
    (any examined in copies { examined.copy_id == id })
      == (state.copies.row(id) is some(row) and row.paper == paper)
  }
}

pub spec fn has_right_finding(state: State, examined: ExaminedCopy) -> Bool {
  examined.finding.edition == state.edition
    and state.texts.row(examined.copy_id) is some(text)
    and is_right(state.templates, text, examined.finding)
}

pub spec fn are_examined_copies(state: State, paper: Str, copies: [ExaminedCopy]) -> Bool {
  are_copies_of(state, paper, copies)
    and every examined in copies { has_right_finding(state, examined) }
}

pub fn examined_copies(state: State, paper: PaperId) -> List<ExaminedCopy> {
  claim are_copies_of(state, paper, result)
  claim if state.is_valid() { are_examined_copies(state, paper, result) }

  detector = state.detector()
  state.copies.all_with_key(it => it.paper, paper).keys().map(copy_id => {
    ExaminedCopy { copy_id, finding: state.finding_of(copy_id, detector) }
  })
}

pub fn group(copies: [ExaminedCopy]) -> List<Version> {
  // Copies are together exactly when their findings agree, and keep their order.
  claim every version in result {
    version.copies.size > 0
      and version.copies == copies.filter(examined => examined.finding.version == version.id)
  }

  claim every j in 0..result.size {
    every i in 0..j { result[i].id != result[j].id }
  }

  claim every examined in copies {
    any version in result { version.copies.has(examined) }
  }

  copies
    .group_by(examined => examined.finding.version)
    .map((id, same) => Version { id, copies: same })
}

// The copy that readers get, which is always a clean one. Unless a curator prefers another, it's
// the oldest, so that nobody can displace it by sending another file with the same text.
pub fn Version.original(self, marks: Marks) -> Text? {
  claim (result is none) == every examined in @copies { examined.finding.is_stamped }
  claim if result is some(id) {
    any examined in @copies { examined.copy_id == id and not examined.finding.is_stamped }
  }

  claim if is_oldest_first(@copies) and result is some(id) {
    every examined in @copies {
      examined.finding.is_stamped or goes_first(marks, id, examined.copy_id)
    }
  }

  preferred =
    @copies.last_where(examined => not examined.finding.is_stamped and marks.has(examined.copy_id))
  preferred?.copy_id else @copies.first_where(examined => not examined.finding.is_stamped)?.copy_id
}

// The order in which a version's clean copies are chosen. A preferred copy comes ahead of every
// older one, and of any that isn't preferred.
pub spec fn goes_first(marks: Marks, id: Text, other: Text) -> Bool {
  if marks.row(other) is none {
    marks.row(id) is not none or id <= other
  } else {
    marks.row(id) is not none and id >= other
  }
}
