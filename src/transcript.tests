expect ink_of(" Moths\u{a0}fly\u{200b} at\tnight. ") == "Mothsflyatnight."

test "pages are cut into lines at any kind of break, and blank ones are left out" {
  text = Transcript { pages: ["a b\r\n \r\nc\u{2028}d", "", "e\u{c}f\rg"] }
  expect text.lines().map(line => "{line.page}:{line.text}")
    == ["0:a b", "0:c", "0:d", "2:e", "2:f", "2:g"]
  expect text.line_count() == 8
}

test "the lines hold every character that isn't spacing, in order" (pages: List<Text>) {
  kept = pages.join("").char_list().filter(char => {
    not char.is_space() and char != '\u{200b}' and char != '\u{feff}'
  })

  expect Transcript { pages }.lines().map(line => line.ink.written).join("").char_list() == kept
}

// Whatever a text is cut into takes memory and work, even a piece that's empty.
test "a text counts for its bytes, and for each page and line that it has" (pages: List<Text>) {
  text = Transcript { pages }
  expect text.footprint() >= pages.join("").size + 32 * (pages.size + text.lines().size)
}
