// Sorting a paper's copies into versions.
part proofs/versions

import ./paper_id { PaperId }
import ./stamps { Finding }
import ./state { is_right, Marks, State }

pub data Member { copy_id: Text, finding: Finding }

// Copies whose remaining text agrees, oldest first.
pub data Version { id: Text, members: List<Member> }

pub spec fn Version.has(self, copy_id: Text) -> Bool {
  any member in @members { member.copy_id == copy_id }
}

// Ids sort in the order of their uploads.
pub spec fn is_oldest_first(members: [Member]) -> Bool {
  every j in 0..members.size {
    every i in 0..j { members[i].copy_id < members[j].copy_id }
  }
}

// Returns the versions in the order that each first arrived.
pub fn of_paper(state: State, paper: PaperId) -> List<Version> {
  // A version has just the paper's copies whose remaining text is its own.
  claim if state.is_valid() {
    every version in result {
      every id: Text { version.has(id) == state.is_copy_of(id, paper, version.id) }
    }
  }

  // No copy is left out, and no version is empty or listed twice.
  claim every id: Text {
    if state.copies.row(id) is some(row) and row.paper == paper {
      any version in result { version.has(id) }
    }
  }

  claim every version in result {
    version.members.size > 0 and is_oldest_first(version.members)
  }

  claim every j in 0..result.size {
    every i in 0..j { result[i].id != result[j].id }
  }

  claim if state.is_valid() {
    every version in result {
      every member in version.members {
        member.finding.is_stamped == not state.is_clean(member.copy_id)
      }
    }
  }

  // They depend on nothing else in the store.
  claim every members: List<Member> {
    if state.is_valid() and are_members(state, paper, members) { result == group(members) }
  }

  found = members_of(state, paper)
  prove every members: List<Member> {
    if state.is_valid() and are_members(state, paper, members) { found == members }
  } by {
    members_are_unique(state, paper, found, members)
  }

  group(found)
}

// Whether these are the paper's copies, oldest first.
spec fn are_copies_of(state: State, paper: Str, members: [Member]) -> Bool {
  is_oldest_first(members) and every id: Text {
    (any member in members { member.copy_id == id })
      == (state.copies.row(id) is some(row) and row.paper == paper)
  }
}

pub spec fn has_right_finding(state: State, member: Member) -> Bool {
  member.finding.edition == state.edition
    and state.texts.row(member.copy_id) is some(text)
    and is_right(state.templates, text, member.finding)
}

pub spec fn are_members(state: State, paper: Str, members: [Member]) -> Bool {
  are_copies_of(state, paper, members)
    and every member in members { has_right_finding(state, member) }
}

pub fn members_of(state: State, paper: PaperId) -> List<Member> {
  claim are_copies_of(state, paper, result)
  claim if state.is_valid() { are_members(state, paper, result) }

  detector = state.detector()
  state.copies.all_with_key(it => it.paper, paper).keys().map(copy_id => {
    Member { copy_id, finding: state.finding_of(copy_id, detector) }
  })
}

pub fn group(members: [Member]) -> List<Version> {
  // Copies are together exactly when their findings agree, and keep their order.
  claim every version in result {
    version.members.size > 0
      and version.members == members.filter(member => member.finding.version == version.id)
  }

  claim every j in 0..result.size {
    every i in 0..j { result[i].id != result[j].id }
  }

  claim every member in members {
    any version in result { version.members.has(member) }
  }

  members
    .group_by(member => member.finding.version)
    .map((id, same) => Version { id, members: same })
}

// The copy that readers get, which is always a clean one. Unless a curator prefers another, it's
// the oldest, so that nobody can displace it by sending another file with the same text.
pub fn Version.original(self, marks: Marks) -> Text? {
  claim (result is none) == every member in @members { member.finding.is_stamped }
  claim if result is some(id) {
    any member in @members { member.copy_id == id and not member.finding.is_stamped }
  }

  claim if is_oldest_first(@members) and result is some(id) {
    every member in @members {
      member.finding.is_stamped or goes_first(marks, id, member.copy_id)
    }
  }

  preferred =
    @members.last_where(member => not member.finding.is_stamped and marks.has(member.copy_id))
  preferred?.copy_id else @members.first_where(member => not member.finding.is_stamped)?.copy_id
}

// The order in which a version's clean copies are chosen. A preferred copy comes ahead of every
// older one, and of any that isn't preferred.
pub spec fn goes_first(marks: Marks, id: Text, other: Text) -> Bool {
  if marks.row(other) is none {
    marks.row(id) is not none or id <= other
  } else {
    marks.row(id) is not none and id >= other
  }
}
