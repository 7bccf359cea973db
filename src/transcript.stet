// A copy's extracted text, and what counts as a line and as spacing in it.
import unicode

// The text exactly as its contributor sent it.
pub data Transcript { pages: List<Text> }

// A line that isn't blank. Its `ink` is its text without any spacing. Extractors disagree about
// spacing, so lines are only ever compared and matched by their ink.
pub type Line {
  pub readonly page: Size,  // counted from 0
  pub readonly text: Text,
  pub readonly ink: Text,
}

pub fn Line.new(text: Str, page: Size = 0) -> Line { Line { page, text, ink: ink_of(text) } }

pub fn Transcript.size(self) -> Size { @pages.sum(page => page.size) }

pub fn Transcript.lines(self) -> List<Line> {
  var lines = List<Line>()
  for number, page in @pages {
    for text in unicode.split_where(page, is_line_break) {
      line = Line(text, number)
      if not line.ink.is_empty() { lines.push(line) }
    }
  }

  lines
}

// Counts blank lines too.
pub fn Transcript.line_count(self) -> Int {
  var count = @pages.size
  for page in @pages {
    for char in page.chars {
      if is_line_break(char) { count += 1 }
    }

    count -= page.count("\r\n")
  }

  count
}

pub fn ink_of(text: Str) -> Text {
  var ink = ""
  for char in text.chars {
    if not is_spacing(char) { ink.push_char(char) }
  }

  ink
}

// Unicode's white space, and its two spaces of no width.
pub fn is_spacing(char: Char) -> Bool { char.is_space() or char is '\u{200b}' | '\u{feff}' }

pub fn is_line_break(char: Char) -> Bool {
  char is '\n' | '\u{b}' | '\u{c}' | '\r' | '\u{85}' | '\u{2028}' | '\u{2029}'
}
