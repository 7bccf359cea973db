// A page's ink in both forms, lined up so that a match in plain form can be traced to what was
// written. Plain form moves no letter past another, so they're lined up by counting pieces, which
// are letters and accents.
import unicode
import unicode/forms
import ./ink { Ink }
import ./span { Span }
import ./wording { count_pieces, holds_piece, in_plain_form, pieces_before }

// The lists say how many pieces come before each byte. They're empty if the two forms are alike.
pub type Readings { pub readonly ink: Ink, in_written: List<u32>, in_plain: List<u32> }
  claim if in_plain_form(@ink.written) == @ink.written {
    @in_written.size == 0
  } else {
    are_counts(@ink.written, @in_written) and are_counts(in_plain_form(@ink.written), @in_plain)
  }

spec fn are_counts(text: [u8], counts: [u32]) -> Bool {
  counts.size == text.size + 1
    and (every at, count in counts { count == pieces_before(text, at) })
    and every j in 0..counts.size {
      every i in 0..j { counts[i] <= counts[j] }
    }
}

pub fn Readings.new(take written: Text) -> Readings {
  claim result.ink.written == old written

  both = Ink(written)
  plain = both.in_form(:plain)
  if plain == both.written { return Readings { ink: both, in_written: [], in_plain: [] } }
  Readings { in_written: running_counts(both.written), in_plain: running_counts(plain), ink: both }
}

fn running_counts(text: [u8]) -> List<u32> {
  claim are_counts(text, result)

  var counts: List<u32> = [0], total = 0
  for at in 0..text.size {
    invariant counts.size == at + 1 and total == counts[at]

    if text.decode_char(at) is some((char, _)) {
      prove Int(char) == utf8_point(text, at)
      total += pieces_of(char)
    }

    counts.push(u32(total))
  }

  counts
}

fn pieces_of(char: Char) -> Size {
  claim result == count_pieces(Int(char))

  if char is '!'..='~' {
    proof ascii_is_one_piece(u8(Int(char)))
    return 1
  }

  var spelled = ""
  ink.spell_out(edit spelled, char)
  proof forms.form_matches_spec(:nfd, spelled)
  unicode.nfd(spelled).char_count()
}

proof fn ascii_is_one_piece(byte: u8) {
  require byte is '!'..='~'
  claim count_pieces(byte) == 1

  forms.form_matches_spec(:nfd, [byte])
}

// Whether `source` has the written characters that this span of plain form was made from.
pub spec fn is_source(written: [u8], source: Span, of_plain: Span) -> Bool {
  opaque
  plain = in_plain_form(written)
  if plain == written { return source == of_plain }
  holds_piece(written, source.start, pieces_before(plain, of_plain.start))
    and any last in 0..written.size {
      holds_piece(written, last, pieces_before(plain, of_plain.end) - 1)
        and source.end == last + utf8_width(written[last])
    }
}

pub fn Readings.source_of(self, of_plain: Span) -> Span {
  claim every source: Span {
    is_source(@ink.written, source, of_plain) == (source == result)
  }

  if @in_written.is_empty() { return of_plain }
  (start, _) = @char_with(Int(@in_plain[of_plain.start]))
  (_, end) = @char_with(Int(@in_plain[of_plain.end]) - 1)
  Span { start, end }
}

// Where the written character that has this piece begins and ends.
fn Readings.char_with(self, piece: Int) -> (Size, Size) {
  proved require @in_written.size > 0
  claim result.0 < @ink.written.size and result.1 == result.0 + utf8_width(@ink.written[result.0])
  claim every at: Int { holds_piece(@ink.written, at, piece) == (at == result.0) }

  start = @in_written.partition_point(count => count <= piece) - 1
  (_, size) = @ink.written.bytes.decode_char(start) else panic("plain form adds no piece")
  (start, start + size)
}
