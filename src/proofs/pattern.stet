// Why each step of reading a pattern keeps its spelling, and why plain text is only matched once.
part of pattern

proof fn shown_joins(a: [u8], b: [u8]) {
  require is_utf8(a)
  claim shown(a + b) == shown(a) + shown(b)
}

// A brace is never part of another character's bytes.
proof fn has_no_brace(text: [u8]) {
  require not text.has('{'), is_utf8(text)
  claim not utf8_chars(text).has('{')
  decreases text.size

  if text.size > 0 { has_no_brace(text[utf8_width(text[0])..]) }
}

proof fn plain_text_moves(fixed: Str, rest: Str, end: Int) {
  require 0 <= end <= rest.size, rest.is_boundary(end), not rest.bytes[..end].has('{')
  claim escaped(shown(fixed)) + shown(rest)
    == escaped(shown(fixed.bytes + rest.bytes[..end])) + shown(rest.bytes[end..])

  utf8_chars_cut(rest, end)
  shown_joins(fixed, rest.bytes[..end])
  has_no_brace(rest.bytes[..end])
  prove escaped(shown(rest.bytes[..end])) == shown(rest.bytes[..end])
}

proof fn brace_moves(fixed: Str, rest: Str) {
  claim if rest.starts_with(`{{`) {
    escaped(shown(fixed)) + shown(rest)
      == escaped(shown(fixed.bytes + `{`)) + shown(rest.bytes[2..])
  }

  prove shown(`{`) == ['{']

  shown_joins(fixed, `{`)
  shown_joins(`{`, `{`)
  if rest.starts_with(`{{`) {
    prove rest.bytes == `{{` + rest.bytes[2..]
    shown_joins(`{{`, rest.bytes[2..])
  }
}

proof fn variable_is_spelled(rest: [u8], variable: Variable, name: [u8], tail: [u8]) {
  require rest == `{` + name + `}` + tail, name == variable.name
  claim shown(rest) == variable.spelled() + shown(tail)

  prove shown(`{text}`) == Variable.text.spelled()
  prove shown(`{numeric}`) == Variable.numeric.spelled()
}

proof fn marker_moves(rest: Str) {
  claim if rest.starts_with(anywhere) {
    shown(rest) == spelled_marker(true) + shown(rest.bytes[10..])
  }

  prove shown(anywhere) == spelled_marker(true)

  if rest.starts_with(anywhere) { prove rest.bytes == anywhere.bytes + rest.bytes[10..] }
}

proof fn date_moves(rest: Str) {
  claim if rest.starts_with(date_variable) {
    shown(rest) == ['{', 'd', 'a', 't', 'e', '}'] + shown(rest.bytes[6..])
  }

  prove shown(date_variable) == ['{', 'd', 'a', 't', 'e', '}']

  if rest.starts_with(date_variable) { prove rest.bytes == date_variable.bytes + rest.bytes[6..] }
}

proof fn plain_parts_fit_alike(parts: [Part], index: Int, ink: [u8], start: Int, stop: Int) {
  require every part in parts { part.phrase.is_plain() }
  claim fits(parts, :plain, index, ink, start, stop)
    == fits(parts, :written, index, ink, start, stop)
  decreases parts.size - index

  if parts.get(index) is some(part) {
    prove every end in start..=ink.size {
      every next in end..=ink.size {
        part.phrase.spans(:plain, ink, end, next) == part.phrase.spans(:written, ink, end, next)
          and fits(parts, :plain, index + 1, ink, next, stop)
            == fits(parts, :written, index + 1, ink, next, stop)
      }
    } by {
      phrase.plain_phrase_spans_alike(part.phrase, ink, end, next)
      plain_parts_fit_alike(parts, index + 1, ink, next, stop)
    }
  }
}

proof fn plain_pattern_spans_alike(pattern: Pattern, ink: [u8], start: Int, stop: Int) {
  require pattern.is_plain
  claim pattern.spans(:plain, ink, start, stop) == pattern.spans(:written, ink, start, stop)

  prove every next in start..=ink.size {
    pattern.opening.spans(:plain, ink, start, next)
        == pattern.opening.spans(:written, ink, start, next)
      and fits(pattern.parts, :plain, 0, ink, next, stop)
        == fits(pattern.parts, :written, 0, ink, next, stop)
  } by {
    phrase.plain_phrase_spans_alike(pattern.opening, ink, start, next)
    plain_parts_fit_alike(pattern.parts, 0, ink, next, stop)
  }
}
