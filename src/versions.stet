// Sorting a paper's copies into versions.
import ./paper_id { PaperId }
import ./stamps { Finding }
import ./state { State }

pub data Member { copy_id: Text, finding: Finding }

// Copies whose remaining text agrees, oldest first.
pub data Version { id: Text, members: List<Member> }

// Returns the versions in the order that each first arrived.
pub fn of_paper(state: State, paper: PaperId) -> List<Version> {
  stamps = state.stamps()
  members = state.copies.all_with_key(it => it.paper, paper).keys().map(copy_id => {
    Member { copy_id, finding: state.finding_of(copy_id, stamps) }
  })

  group(members)
}

fn group(members: [Member]) -> List<Version> {
  // Copies are together only if their findings agree, and no copy is left out.
  claim every version in result {
    every member in version.members { members.has(member) and member.finding.version == version.id }
  }

  claim every member in members {
    any version in result { version.members.has(member) }
  }

  members
    .group_by(member => member.finding.version)
    .map((id, same) => Version { id, members: same })
}

// The copy that readers get. It's the oldest clean one, so that nobody can displace it by sending
// another file with the same text.
pub fn Version.original(self) -> Text? {
  claim (result is none) == every member in @members { member.finding.is_stamped }
  claim if result is some(id) {
    any member in @members { member.copy_id == id and not member.finding.is_stamped }
  }

  @members.first_where(member => not member.finding.is_stamped)?.copy_id
}
