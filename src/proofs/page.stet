// Where a page's lines are in its ink.
part of page

proof fn sizes_add_up(inks: [[u8]]) {
  claim inks.flat_map(ink => ink).size == inks.sum(ink => ink.size)
}

proof fn last_edge_ends_ink(page: [u8]) {
  claim line_edge(page, inks_on(page).size) == ink_on(page).size

  sizes_add_up(inks_on(page))
}

proof fn line_is_in_ink(page: [u8], line: Int) {
  require 0 <= line < inks_on(page).size
  claim 0 <= line_edge(page, line) <= line_edge(page, line + 1) <= ink_on(page).size
  claim ink_on(page)[line_edge(page, line)..line_edge(page, line + 1)] == inks_on(page)[line]

  inks = inks_on(page)
  sizes_add_up(inks[..line])
  prove inks == inks[..line] + [inks[line]] + inks[line + 1..]
  prove ink_on(page)
    == inks[..line].flat_map(ink => ink) + inks[line] + inks[line + 1..].flat_map(ink => ink)
}

proof fn line_adds_ink(lines: [Line], line: Line) {
  claim all_ink(lines + [line]) == all_ink(lines) + line.ink.written.bytes
}
