// Which of the characters that were written each character of plain form was made from.
import unicode
import ./ink { Ink }
import ./span { Span }

// Each byte of plain form has an entry. There are none if the ink is in plain form already.
pub type Origins { starts: List<u32> = [], ends: List<u32> = [] }

// Plain form moves no letter past another, so the two are lined up by counting letters and accents.
pub fn Origins.new(both: Ink) -> Origins {
  var origins = Origins {}
  if both.is_plain() { return origins }

  // `spare` counts what the written character at `source` has that hasn't been used yet.
  var source = Span { start: 0, end: 0 }, spare = 0
  for char in both.in_form(:plain).chars {
    while spare == 0 { spare += step(edit source, both.written) }
    start = source.start
    spare -= count_pieces(char)
    while spare < 0 { spare += step(edit source, both.written) }

    origins.starts.grow_by(char.utf8_size(), u32(start))
    origins.ends.grow_by(char.utf8_size(), u32(source.end))
  }

  origins
}

// Moves to the next character, and returns how many pieces it has.
fn step(edit source: Span, written: Str) -> Int {
  (char, size) = written.bytes.decode_char(source.end) else panic("plain form adds no letter")
  source = Span { start: source.end, end: source.end + size }
  count_pieces(char)
}

// How many letters and accents a character stands for in plain form.
fn count_pieces(char: Char) -> Int {
  if char is '!'..='~' { return 1 }

  var spelled = "", pieces = List<Int>()
  ink.spell_out(edit spelled, char)
  for each in spelled.chars { unicode.push_nfd_codes(edit pieces, each) }
  pieces.size
}

pub spec fn Origins.lead_from(self, plain: Span, written: Span) -> Bool {
  if @starts.size == 0 { return written == plain }
  @starts.get(plain.start) is some(start)
    and @ends.get(plain.end - 1) is some(end)
    and written.start == start
    and written.end == end
}

// What this span of plain form was made from.
pub fn Origins.of(self, plain: Span) -> Span {
  claim every written: Span { @lead_from(plain, written) == (written == result) }

  if @starts.is_empty() { return plain }
  Span { start: Int(@starts[plain.start]), end: Int(@ends[plain.end - 1]) }
}
