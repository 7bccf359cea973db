// The wording of a stamp, such as "Downloaded by {text} on {numeric}", and the lines that match it.
part proofs/pattern

import unicode
import ./ink { Form, Ink }
import ./transcript { ink_of, Line }
import ./wording { in_plain_form, visible }

pub const max_bytes = 1_000

// `text` stands for anything, even nothing. `numeric` stands for anything that has a digit in it,
// such as a date, a time or an IP address.
pub type Variable = text | numeric

// A variable, and the ink of the fixed text that follows it.
data Part { variable: Variable, fixed: Ink }

pub type Pattern { source: Text, opening: Ink, parts: List<Part>, is_plain: Bool }
  claim @is_plain == (@opening.is_plain() and every part in @parts { part.fixed.is_plain() })

// Whether its pieces, written out again, are this text, spacing aside. No two lists of pieces are
// written alike, so this settles what the text means.
spec fn Pattern.is_spelled(self, source: [u8]) -> Bool {
  shown(source) == escaped(utf8_chars(@opening.written)) + @parts.flat_map(part => part.spelled())
}

spec fn shown(text: [u8]) -> [Int] { visible(utf8_chars(text)) }

spec fn escaped(codes: [Int]) -> [Int] {
  codes.flat_map(code => if code == '{' { [code, code] } else { [code] })
}

spec fn Variable.spelled(self) -> [Int] {
  match self {
    :text => ['{', 't', 'e', 'x', 't', '}']
    :numeric => ['{', 'n', 'u', 'm', 'e', 'r', 'i', 'c', '}']
  }
}

spec fn Part.spelled(self) -> [Int] { @variable.spelled() + escaped(utf8_chars(@fixed.written)) }

pub Pattern is Shown {
  fn text(self) -> Text { @source }
}

pub Pattern is FromText {
  misfit = `must be one line of up to 1,000 bytes, with a letter outside {text} and {numeric}, and {{ for any other {`

  fn read(source: Str) -> Pattern? {
    claim if result is some(pattern) { pattern.source == source and pattern.is_spelled(source) }

    if source.size > max_bytes or source.chars.any(transcript.is_line_break) { return none }

    var rest = source, parts = List<Part>()
    opening = Ink(take_fixed(edit rest))
    while not rest.is_empty() {
      invariant rest.size == 0 or rest[0] == '{'
      invariant shown(source)
        == escaped(utf8_chars(opening.written))
          + parts.flat_map(part => part.spelled())
          + shown(rest)

      (name, after) = rest[1..].cut('}')
      variable = try Variable.from_name(name)
      proof if after is some(tail) { variable_is_spelled(rest, variable, name, tail) }
      rest = try after
      parts.push(Part { variable, fixed: Ink(take_fixed(edit rest)) })
    }

    // With no wording of its own, it would match lines of every paper.
    if not has_letter(opening) and not parts.any(part => has_letter(part.fixed)) { return none }
    is_plain = opening.is_plain() and parts.all(part => part.fixed.is_plain())
    Pattern { source, opening, parts, is_plain }
  }
}

// Moves `rest` to the brace that opens its next variable, and returns the ink that it passed.
fn take_fixed(edit rest: Str) -> Text {
  claim shown(old rest) == escaped(utf8_chars(result)) + shown(rest)
  claim rest.size == 0 or rest[0] == '{'

  var fixed = ""
  loop {
    invariant shown(old rest) == escaped(shown(fixed)) + shown(rest)

    brace = rest.find_or_end('{')
    proof plain_text_moves(fixed, rest, brace)
    fixed += rest[..brace]
    rest = rest[brace..]
    proof brace_moves(fixed, rest)
    rest = rest.strip_prefix(`{{`) else return ink_of(fixed)
    fixed += `{`
  }
}

fn has_letter(ink: Ink) -> Bool { ink.written.chars.any(unicode.is_letter) }

// How fixed text and variables are written in a pattern.
pub fn escape(fixed: Str) -> Text { fixed.replace(`{`, `{{`) }
pub fn Variable.written(self) -> Text { "\{{@name}}" }

// Two patterns have the same key if they differ only in spacing.
pub fn Pattern.key(self) -> Text { ink_of(@source) }

// What it means to match: the line fits the wording as both are written, or with both in plain
// form.
pub spec fn Pattern.describes(self, ink: [u8]) -> Bool {
  opaque
  @describes_in(:written, ink) or @describes_in(:plain, Form.plain.applied_to(ink))
}

// Whether ink that's in this form can be cut, in some way, into the opening and then each variable
// and its fixed text, with nothing left over.
spec fn Pattern.describes_in(self, form: Form, ink: [u8]) -> Bool {
  opening = form.applied_to(@opening.written)
  appears_at(ink, opening, 0) and fits(@parts, form, 0, ink, opening.size)
}

// Whether the parts from `index` on fit the ink from `start` on.
spec fn fits(parts: [Part], form: Form, index: Int, ink: [u8], start: Int) -> Bool {
  decreases parts.size - index

  part = parts.get(index) else return start == ink.size
  fixed = form.applied_to(part.fixed.written)
  any end in start..=ink.size {
    part.variable.stands_for(ink, start, end)
      and appears_at(ink, fixed, end)
      and fits(parts, form, index + 1, ink, end + fixed.size)
  }
}

spec fn Variable.stands_for(self, ink: [u8], start: Int, end: Int) -> Bool {
  self is :text or any at in 0..ink.size { start <= at < end and ink[at] is '0'..='9' }
}

// Whether the whole line matches, spacing aside, as it's written or in plain form.
pub inline fn Pattern.matches(self, line: Line) -> Bool {
  claim result == @describes(line.ink.written)
  claim never panics
  claim terminates

  if @matches_in(:written, line.ink.written) { return true }
  if @is_plain and line.ink.is_plain() {
    proof plain_parts_fit_alike(@parts, 0, line.ink.written, @opening.written.size)
    return false
  }

  @matches_in(:plain, line.ink.in_form(:plain))
}

// A variable can always stand for more, so taking each fixed text at its first occurrence misses no
// match. There's no backtracking for a contributor's text to exploit.
inline fn Pattern.matches_in(self, form: Form, ink: [u8]) -> Bool {
  claim result == @describes_in(form, ink)

  opening = @opening.in_form(form)
  if not starts_with(ink, opening) { return false }

  var at = opening.size
  for index in 0..@parts.size {
    // No choice that's been made so far has lost a match, or made one up.
    invariant fits(@parts, form, index, ink, at) == fits(@parts, form, 0, ink, opening.size)

    at = pass_part(@parts, form, index, ink, at) else return false
  }

  at == ink.size
}

// Returns where the part that begins at `start` should end, or none if it can't be there.
inline fn pass_part(parts: [Part], form: Form, index: Size, ink: [u8], start: Size) -> Size? {
  proved require index < parts.size and start <= ink.size
  claim if result is some(next) { next <= ink.size }
  claim fits(parts, form, index, ink, start)
    == (result is some(next) and fits(parts, form, index + 1, ink, next))

  (variable, fixed) = (parts[index].variable, parts[index].fixed.in_form(form))
  from = try variable.earliest_end(ink, start)
  if index == parts.size - 1 {
    return if ends_with(ink[from..], fixed) { ink.size } else { none }
  }

  (try find_from(ink, fixed, from)) + fixed.size
}

// Where the shortest text ends that begins at `start` and that this variable can stand for.
fn Variable.earliest_end(self, ink: [u8], start: Size) -> Size? {
  proved require start <= ink.size
  claim if result is some(first) { start <= first <= ink.size }
  claim every end in start..=ink.size {
    @stands_for(ink, start, end) == (result is some(first) and first <= end)
  }

  match self {
    :text => start
    :numeric => start + (try ink[start..].find_where(byte => byte.is_digit())) + 1
  }
}

fn find_from(ink: [u8], fixed: [u8], from: Size) -> Size? {
  proved require from <= ink.size
  claim if result is some(first) { from <= first and appears_at(ink, fixed, first) }
  claim every at in from..=ink.size {
    if appears_at(ink, fixed, at) { result is some(first) and first <= at }
  }

  from + (try ink[from..].find_bytes(fixed))
}

// Every line is tried against every template, and one byte settles most of those tries.
inline fn starts_with(ink: [u8], fixed: [u8]) -> Bool {
  claim result == ink.starts_with(fixed)

  fixed.is_empty() or (ink.first() == fixed.first() and ink.starts_with(fixed))
}

inline fn ends_with(ink: [u8], fixed: [u8]) -> Bool {
  claim result == ink.ends_with(fixed)

  fixed.is_empty() or (ink.last() == fixed.last() and ink.ends_with(fixed))
}
