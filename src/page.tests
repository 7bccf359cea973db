import ./transcript { Transcript }

table Piece  | text: Str {
  letter     | "a"
  wide       | "é"
  space      | " "
  wide_space | "\u{3000}"
  line_break | "\n"
  page_break | "\u{2029}"
}

data Pick { first: u8, last: u8, reach: Reach }

test "the lines that are left are those of the text without its stamps as they were sent" (
  pieces: [Piece; 16],
  picks: List<Pick>,
) {
  text = "b" + pieces.map(piece => "{piece.text}").join("")
  page = Page(text, 7)
  ink = page.ink()
  edges = List.filled_by(ink.size + 1, at => at).filter(at => ink.is_boundary(at))
  stamps = picks.first_items(4).map(pick => {
    first = Int(pick.first) % (edges.size - 1)
    last = min(first + Int(pick.last) % 3, edges.size - 2)
    stretch = Span { start: edges[first], end: edges[last + 1] }
    Stamp { span: page.extend(stretch, pick.reach), reach: pick.reach, template: 0 }
  })

  rest = span.outside(text, page.as_sent(stamps)).utf8_lossy()
  expect page.lines_without(stamps).map(line => (line.page, line.text))
    == Transcript { pages: [rest] }.lines().map(line => (Size(7), line.text))
}
