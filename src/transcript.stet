// A copy's extracted text, and what counts as a line and as spacing in it.
import unicode
import ./ink { Ink }
import ./wording { ends_line, ink_in, inks_on, is_blank, visible }

// The text exactly as its contributor sent it.
pub data Transcript { pages: List<Text> }

// A line that isn't blank. Its `ink` is its text without any spacing. Extractors disagree about
// spacing, so lines are only ever compared and matched by their ink.
pub type Line {
  pub readonly page: Size,    // counted from 0
  pub readonly offset: Size,  // where its text begins in the page's
  pub readonly text: Text,
  pub readonly ink: Ink,
}
  claim is_ink_of(@ink.written, @text)

pub spec fn is_ink_of(ink: [u8], text: [u8]) -> Bool {
  opaque
  ink == ink_in(utf8_chars(text))
}

pub fn Line.new(text: Str, page: Size = 0, offset: Size = 0) -> Line {
  claim result.ink.written == ink_in(utf8_chars(text))

  Line { page, offset, text, ink: Ink(ink_of(text)) }
}

// However short a line is, it takes memory, and it may be tried against every template.
const bytes_per_line = 64

// How many bytes the text counts for, in a quota or a batch. Even a blank page has a line.
pub fn Transcript.footprint(self) -> Size {
  @pages.sum(page => page.size) + bytes_per_line * @line_count()
}

pub spec fn inks_of(lines: [Line]) -> [[u8]] { lines.map(line => line.ink.written.bytes) }

// The lines' ink, end to end.
pub spec fn all_ink(lines: [Line]) -> [u8] { inks_of(lines).flat_map(ink => ink) }

pub fn Transcript.lines(self) -> List<Line> {
  claim inks_of(result) == @pages.flat_map(page => inks_on(page))

  var lines = List<Line>()
  for number, page in @pages { add_lines(edit lines, page, number) }

  lines
}

pub fn add_lines(edit lines: List<Line>, page: Str, number: Size) {
  claim inks_of(lines) == inks_of(old lines) + inks_on(page)

  var rest = page
  loop {
    invariant inks_of(lines) + inks_on(rest) == inks_of(old lines) + inks_on(page)

    (text, after) = cut_line(rest)
    line = Line(text, number, page.size - rest.size)
    if not line.ink.written.is_empty() { lines.push(line) }
    rest = after else return
  }
}

// Returns the first line, and what follows its line break if it has one.
fn cut_line(text: Str) -> (Str, Str?) {
  claim utf8_chars(text).split_where(ends_line)
    == [utf8_chars(result.0)]
      + if result.1 is some(rest) { utf8_chars(rest).split_where(ends_line) } else { [] }

  var at = 0
  for char in text.chars {
    invariant 0 <= at <= text.size and text.is_boundary(at) and text.bytes[at..] == _rest
    invariant every code in utf8_chars(text.bytes[..at]) { not ends_line(code) }

    next = at + char.utf8_size()
    proof utf8_chars_cut(text, at)
    proof utf8_chars_cut(text, next)
    prove utf8_chars(text.bytes[at..]) == [Int(char)] + utf8_chars(text.bytes[next..])
    prove utf8_chars(text.bytes[..next]) == utf8_chars(text.bytes[..at]) + [Int(char)]
    if is_line_break(char) { return (text[..at], text[next..]) }
    at = next
  }

  (text, none)
}

// Counts blank lines too.
pub fn Transcript.line_count(self) -> Int {
  var count = @pages.size
  for page in @pages {
    for char in page.chars {
      if is_line_break(char) { count += 1 }
    }

    count -= page.count("\r\n")
  }

  count
}

pub fn ink_of(text: Str) -> Text {
  claim utf8_chars(result) == visible(utf8_chars(text))
  claim result == ink_in(utf8_chars(text)) by { unicode.utf8_round_trips_text(result) }

  var ink = ""
  for char in text.chars {
    invariant utf8_chars(ink) + visible(utf8_chars(_rest)) == visible(utf8_chars(text))

    if not is_spacing(char) { ink.push_char(char) }
  }

  ink
}

pub fn words_of(text: Str) -> List<Str> {
  unicode.split_where(text, is_spacing).filter(word => not word.is_empty())
}

// Unicode's white space, and its two spaces of no width.
pub fn is_spacing(char: Char) -> Bool {
  claim result == is_blank(Int(char))

  char.is_space() or char is '\u{200b}' | '\u{feff}'
}

pub fn is_line_break(char: Char) -> Bool {
  claim result == ends_line(Int(char))

  char is '\n' | '\u{b}' | '\u{c}' | '\r' | '\u{85}' | '\u{2028}' | '\u{2029}'
}
