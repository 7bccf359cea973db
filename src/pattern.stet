// The wording of a stamp, such as "Downloaded by {text} on {numeric}", and the lines that match it.
import unicode
import ./transcript { ink_of, Line }

pub const max_bytes = 1_000

// `text` stands for anything, even nothing. `numeric` stands for anything that has a digit in it,
// such as a date, a time or an IP address.
pub type Variable = text | numeric

// A variable, and the ink of the fixed text that follows it.
data Part { variable: Variable, fixed: Text }

pub type Pattern { source: Text, opening: Text, parts: List<Part> }

pub Pattern is Shown {
  fn text(self) -> Text { @source }
}

pub Pattern is FromText {
  misfit = `must be one line of up to 1,000 bytes, with a letter outside {text} and {numeric}, and {{ for any other {`

  fn read(source: Str) -> Pattern? {
    if source.size > max_bytes or source.chars.any(transcript.is_line_break) { return none }

    var rest = source, parts = List<Part>()
    opening = take_fixed(edit rest)
    while not rest.is_empty() {
      (name, after) = rest[1..].cut('}')
      variable = try Variable.from_name(name)
      rest = try after
      parts.push(Part { variable, fixed: take_fixed(edit rest) })
    }

    // With no wording of its own, it would match lines of every paper.
    if not has_letter(opening) and not parts.any(part => has_letter(part.fixed)) { return none }
    Pattern { source, opening, parts }
  }
}

// Moves `rest` to the brace that opens its next variable, and returns the ink that it passed.
fn take_fixed(edit rest: Str) -> Text {
  var fixed = ""
  loop {
    brace = rest.find_or_end('{')
    fixed += rest[..brace]
    rest = rest[brace..]
    rest = rest.strip_prefix(`{{`) else return ink_of(fixed)
    fixed += `{`
  }
}

fn has_letter(text: Str) -> Bool { text.chars.any(unicode.is_letter) }

// How fixed text and variables are written in a pattern.
pub fn escape(fixed: Str) -> Text { fixed.replace(`{`, `{{`) }
pub fn Variable.written(self) -> Text { "\{{@name}}" }

// Two patterns have the same key if they differ only in spacing.
pub fn Pattern.key(self) -> Text { ink_of(@source) }

// Whether the whole line matches, spacing aside.
//
// A variable can always stand for more, so taking each fixed text at its first occurrence misses no
// match. There's no backtracking for a contributor's text to exploit.
pub fn Pattern.matches(self, line: Line) -> Bool {
  ink = line.ink.bytes
  if not ink.starts_with(@opening) { return false }

  var at = @opening.size
  for index, part in @parts {
    from = part.variable.earliest_end(ink, at) else return false
    if index == @parts.size - 1 { return ink[from..].ends_with(part.fixed) }
    skipped = ink[from..].find_bytes(part.fixed) else return false
    at = from + skipped + part.fixed.size
  }

  at == ink.size
}

// Where the shortest text ends that begins at `start` and that this variable can stand for.
fn Variable.earliest_end(self, ink: [u8], start: Int) -> Int? {
  match self {
    :text => start
    :numeric => start + (try ink[start..].find_where(byte => byte.is_digit())) + 1
  }
}
