// Why a store has only one list of a paper's members.
part of versions

proof fn is_among(state: State, paper: Str, members: [Member], member: Member) {
  require are_members(state, paper, members), has_right_finding(state, member)
  require state.copies.row(member.copy_id) is some(row) and row.paper == paper
  claim members.has(member)
}

proof fn members_are_unique(state: State, paper: Str, a: [Member], b: [Member]) {
  require are_members(state, paper, a), are_members(state, paper, b)
  claim a == b

  // Each has all of the other's members.
  prove every member in a { b.has(member) } by { is_among(state, paper, b, member) }
  prove every member in b { a.has(member) } by { is_among(state, paper, a, member) }

  // And both are in the same order.
  same_members_sorted(a, b, (x, y) => x.copy_id < y.copy_id)
}
