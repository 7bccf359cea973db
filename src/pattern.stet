// The wording of a stamp, such as "Downloaded by {text} on {numeric}", and the lines that match it.
part shortest, proofs/pattern, proofs/shortest

import unicode
import ./ink { Form, Ink }
import ./page { Reach }
import ./phrase { Phrase }
import ./span { Span }
import ./transcript { ink_of, Line }
import ./wording { in_plain_form, visible }

pub const max_bytes = 1_000

// A pattern that begins with this floats: it also finds stamps that aren't whole lines.
pub const anywhere = `{anywhere}`
const min_floating_letters = 5

// `text` stands for anything, even nothing. `numeric` stands for anything that has a digit in it,
// such as a date, a time or an IP address.
pub type Variable = text | numeric

// This variable has a few exact forms, so it's matched as a part of a phrase.
pub const date_variable = `{date}`

// A variable, and the phrase that follows it.
data Part { variable: Variable, phrase: Phrase }

pub type Pattern {
  source: Text,
  pub readonly floats: Bool,
  opening: Phrase,
  parts: List<Part>,
  pub readonly is_plain: Bool,
}
  claim @is_plain == (@opening.is_plain() and every part in @parts { part.phrase.is_plain() })

// Whether its pieces, written out again, are this text, spacing aside. No two lists of pieces are
// written alike, so this settles what the text means.
spec fn Pattern.is_spelled(self, source: [u8]) -> Bool {
  shown(source)
    == spelled_marker(@floats) + spelled(@opening) + @parts.flat_map(part => part.spelled())
}

spec fn shown(text: [u8]) -> [Int] { visible(utf8_chars(text)) }

spec fn escaped(codes: [Int]) -> [Int] {
  codes.flat_map(code => if code == '{' { [code, code] } else { [code] })
}

spec fn spelled_marker(floats: Bool) -> [Int] {
  if floats { ['{', 'a', 'n', 'y', 'w', 'h', 'e', 'r', 'e', '}'] } else { [] }
}

spec fn Variable.spelled(self) -> [Int] {
  match self {
    :text => ['{', 't', 'e', 'x', 't', '}']
    :numeric => ['{', 'n', 'u', 'm', 'e', 'r', 'i', 'c', '}']
  }
}

spec fn spelled(phrase: Phrase) -> [Int] {
  escaped(utf8_chars(phrase.fixed.written)) + phrase.dated.flat_map(after => spelled_date(after))
}

spec fn spelled_date(after: Ink) -> [Int] {
  ['{', 'd', 'a', 't', 'e', '}'] + escaped(utf8_chars(after.written))
}

spec fn Part.spelled(self) -> [Int] { @variable.spelled() + spelled(@phrase) }

pub Pattern is Shown {
  fn text(self) -> Text { @source }
}

pub Pattern is FromText {
  misfit = `must be one line of up to 1,000 bytes, with a letter outside {text}, {numeric} and {date}, and {{ for any other {. It may begin with {anywhere}, if it has five letters`

  fn read(source: Str) -> Pattern? {
    claim if result is some(pattern) { pattern.source == source and pattern.is_spelled(source) }

    if source.size > max_bytes or source.chars.any(transcript.is_line_break) { return none }

    var rest = source, parts = List<Part>()
    floats = take_marker(edit rest)
    opening = take_phrase(edit rest)
    while not rest.is_empty() {
      invariant rest.size == 0 or rest[0] == '{'
      invariant shown(source)
        == spelled_marker(floats)
          + spelled(opening)
          + parts.flat_map(part => part.spelled())
          + shown(rest)
      decreases rest.size

      (name, after) = rest[1..].cut('}')
      variable = try Variable.from_name(name)
      proof if after is some(tail) { variable_is_spelled(rest, variable, name, tail) }
      rest = try after
      parts.push(Part { variable, phrase: take_phrase(edit rest) })
    }

    // With no wording of its own, it would match lines of every paper.
    wording = opening.wording() + parts.flat_map(part => part.phrase.wording())
    if not wording.any(has_letter) { return none }
    if floats and count_plain_letters(wording) < min_floating_letters { return none }
    is_plain = opening.is_plain() and parts.all(part => part.phrase.is_plain())
    Pattern { source, floats, opening, parts, is_plain }
  }
}

// Moves `rest` past {anywhere}, if it begins with that, spacing aside.
fn take_marker(edit rest: Str) -> Bool {
  claim shown(old rest) == spelled_marker(result) + shown(rest)

  var ahead = rest
  if not take_fixed(edit ahead).is_empty() { return false }
  proof marker_moves(ahead)
  rest = ahead.strip_prefix(anywhere) else return false
  true
}

// Moves `rest` to the brace that opens its next variable that isn't a date.
fn take_phrase(edit rest: Str) -> Phrase {
  claim shown(old rest) == spelled(result) + shown(rest)
  claim rest.size == 0 or rest[0] == '{'
  claim rest.size <= old rest.size

  var phrase = Phrase { fixed: Ink(take_fixed(edit rest)), dated: [] }
  loop {
    invariant shown(old rest) == spelled(phrase) + shown(rest)
    decreases rest.size

    proof date_moves(rest)
    rest = rest.strip_prefix(date_variable) else return phrase
    phrase.dated.push(Ink(take_fixed(edit rest)))
  }
}

// Moves `rest` to the brace that opens its next variable, and returns the ink that it passed.
fn take_fixed(edit rest: Str) -> Text {
  claim shown(old rest) == escaped(utf8_chars(result)) + shown(rest)
  claim rest.size == 0 or rest[0] == '{'
  claim rest.size <= old rest.size

  var fixed = ""
  loop {
    invariant shown(old rest) == escaped(shown(fixed)) + shown(rest)

    brace = rest.find_or_end('{')
    proof plain_text_moves(fixed, rest, brace)
    fixed += rest[..brace]
    rest = rest[brace..]
    proof brace_moves(fixed, rest)
    rest = rest.strip_prefix(`{{`) else return ink_of(fixed)
    fixed += `{`
  }
}

fn has_letter(ink: Ink) -> Bool { ink.written.chars.any(unicode.is_letter) }

fn count_plain_letters(wording: [Ink]) -> Int {
  wording.flat_map(ink => ink.in_form(:plain).char_list()).count(unicode.is_letter)
}

// How fixed text and variables are written in a pattern.
pub fn escape(fixed: Str) -> Text { fixed.replace(`{`, `{{`) }
pub fn Variable.written(self) -> Text { "\{{@name}}" }

// Two patterns have the same key if they differ only in spacing.
pub fn Pattern.key(self) -> Text { ink_of(@source) }

// What it means to match: the line fits the wording as both are written, or with both in plain
// form.
pub spec fn Pattern.describes(self, ink: [u8]) -> Bool {
  opaque
  @describes_in(:written, ink) or @describes_in(:plain, Form.plain.applied_to(ink))
}

spec fn Pattern.describes_in(self, form: Form, ink: [u8]) -> Bool { @spans(form, ink, 0, ink.size) }

// Whether ink that's in this form can be cut, in some way, from `start` to `stop`, into the opening
// and then each variable and its phrase, with nothing left over.
pub spec fn Pattern.spans(self, form: Form, ink: [u8], start: Int, stop: Int) -> Bool {
  opaque

  claim if result { 0 <= start <= stop <= ink.size }

  any next in start..=ink.size {
    @opening.spans(form, ink, start, next) and fits(@parts, form, 0, ink, next, stop)
  }
}

// Whether the parts from `index` on fit the ink from `start` to `stop`.
spec fn fits(parts: [Part], form: Form, index: Int, ink: [u8], start: Int, stop: Int) -> Bool {
  decreases parts.size - index
  claim if result and start <= ink.size { start <= stop <= ink.size }

  part = parts.get(index) else return start == stop
  any end in start..=ink.size {
    part.variable.stands_for(ink, start, end) and any next in end..=ink.size {
      part.phrase.spans(form, ink, end, next) and fits(parts, form, index + 1, ink, next, stop)
    }
  }
}

spec fn Variable.stands_for(self, ink: [u8], start: Int, end: Int) -> Bool {
  self is :text or any at in 0..ink.size { start <= at < end and ink[at] is '0'..='9' }
}

// Whether the whole line matches, spacing aside, as it's written or in plain form.
pub inline fn Pattern.matches(self, line: Line) -> Bool {
  claim result == @describes(line.ink.written)
  claim never panics
  claim terminates

  if @matches_in(:written, line.ink.written) { return true }
  if @is_plain and line.ink.is_plain() {
    proof plain_pattern_spans_alike(self, line.ink.written, 0, line.ink.written.size)
    return false
  }

  @matches_in(:plain, line.ink.in_form(:plain))
}

// A variable can always stand for more, so taking each phrase at its first occurrence misses no
// match. There's no backtracking for a contributor's text to exploit.
inline fn Pattern.matches_in(self, form: Form, ink: [u8]) -> Bool {
  claim result == @describes_in(form, ink)

  opening_end = @opening.end_of(form, ink, 0) else return false
  var at = opening_end
  for index in 0..@parts.size {
    // No choice that's been made so far has lost a match, or made one up.
    invariant fits(@parts, form, index, ink, at, ink.size)
      == fits(@parts, form, 0, ink, opening_end, ink.size)

    at = pass_part(@parts, form, index, ink, at) else return false
  }

  at == ink.size
}

// Returns where the part that begins at `start` should end, or none if it can't be there.
inline fn pass_part(parts: [Part], form: Form, index: Size, ink: [u8], start: Size) -> Size? {
  proved require index < parts.size and start <= ink.size
  claim if result is some(next) { next <= ink.size }
  claim fits(parts, form, index, ink, start, ink.size)
    == (result is some(next) and fits(parts, form, index + 1, ink, next, ink.size))

  Part { variable, phrase } = parts[index]
  from = try variable.earliest_end(ink, start)
  if index == parts.size - 1 {
    return if phrase.closes(form, ink, from) { ink.size } else { none }
  }

  (try phrase.find(form, ink, from)).1
}

// Where the shortest text ends that begins at `start` and that this variable can stand for.
fn Variable.earliest_end(self, ink: [u8], start: Size) -> Size? {
  proved require start <= ink.size
  claim if result is some(first) { start <= first <= ink.size }
  claim every end in start..=ink.size {
    @stands_for(ink, start, end) == (result is some(first) and first <= end)
  }

  match self {
    :text => start
    :numeric => start + (try ink[start..].find_where(byte => byte.is_digit())) + 1
  }
}
