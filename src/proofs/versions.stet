// Why a store has only one list of a paper's examined copies.
part of versions

proof fn is_among(state: State, paper: Str, copies: [ExaminedCopy], examined: ExaminedCopy) {
  require are_examined_copies(state, paper, copies), has_right_finding(state, examined)
  require state.copies.row(examined.copy_id) is some(row) and row.paper == paper
  claim copies.has(examined)
}

proof fn examined_copies_are_unique(
  state: State,
  paper: Str,
  a: [ExaminedCopy],
  b: [ExaminedCopy],
) {
  require are_examined_copies(state, paper, a), are_examined_copies(state, paper, b)
  claim a == b

  // Each has all of the other's copies.
  prove every examined in a { b.has(examined) } by { is_among(state, paper, b, examined) }
  prove every examined in b { a.has(examined) } by { is_among(state, paper, a, examined) }

  // And both are in the same order.
  same_members_sorted(a, b, (x, y) => x.copy_id < y.copy_id)
}
