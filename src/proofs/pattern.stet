// Why each step of reading a pattern keeps its spelling, and why plain text is only matched once.
part of pattern

proof fn shown_joins(a: [u8], b: [u8]) {
  require is_utf8(a)
  claim shown(a + b) == shown(a) + shown(b)
}

// A brace is never part of another character's bytes.
proof fn has_no_brace(text: [u8]) {
  require not text.has('{'), is_utf8(text)
  claim not utf8_chars(text).has('{')
  decreases text.size

  if text.size > 0 { has_no_brace(text[utf8_width(text[0])..]) }
}

proof fn plain_text_moves(fixed: Str, rest: Str, end: Int) {
  require 0 <= end <= rest.size, rest.is_boundary(end), not rest.bytes[..end].has('{')
  claim escaped(shown(fixed)) + shown(rest)
    == escaped(shown(fixed.bytes + rest.bytes[..end])) + shown(rest.bytes[end..])

  utf8_chars_cut(rest, end)
  shown_joins(fixed, rest.bytes[..end])
  has_no_brace(rest.bytes[..end])
  prove escaped(shown(rest.bytes[..end])) == shown(rest.bytes[..end])
}

proof fn brace_moves(fixed: Str, rest: Str) {
  claim if rest.starts_with(`{{`) {
    escaped(shown(fixed)) + shown(rest)
      == escaped(shown(fixed.bytes + `{`)) + shown(rest.bytes[2..])
  }

  prove shown(`{`) == ['{']

  shown_joins(fixed, `{`)
  shown_joins(`{`, `{`)
  if rest.starts_with(`{{`) {
    prove rest.bytes == `{{` + rest.bytes[2..]
    shown_joins(`{{`, rest.bytes[2..])
  }
}

proof fn variable_is_spelled(rest: [u8], variable: Variable, name: [u8], tail: [u8]) {
  require rest == `{` + name + `}` + tail, name == variable.name
  claim shown(rest) == variable.spelled() + shown(tail)

  prove shown(`{text}`) == Variable.text.spelled()
  prove shown(`{numeric}`) == Variable.numeric.spelled()
}

proof fn plain_patterns_match_alike(pattern: Pattern, ink: [u8]) {
  require pattern.is_plain
  claim pattern.describes_in(:plain, ink) == pattern.describes_in(:written, ink)
}
