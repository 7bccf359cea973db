// What a page's stamps take from its lines. A place is an offset into the page's ink.
part proofs/cuts

import unicode
import ./page { Reach, Stamp }
import ./span { coverage, Span, without }
import ./transcript { Line }
import ./wording { ink_in, is_blank }

// `is_cut` says of each byte whether it's in a stamp. The others only say which spacing goes too,
// and have an item for each place.
pub type Cuts {
  pub readonly is_cut: List<Bool>,
  is_inside: List<Bool>,  // whether one stamp has the bytes on both sides
  reaches: List<Reach>,   // whether a stamp reaches to a line's start or end there
}
  claim @is_inside.size == @is_cut.size + 1 and not @is_inside[@is_cut.size]

pub fn Cuts.new(stamps: [Stamp], ink_size: Size) -> Cuts {
  claim result.is_cut == coverage(ink_size, stamps.map(stamp => stamp.span))

  var reaches = List.filled(ink_size + 1, Reach { to_start: false, to_end: false })
  for stamp in stamps {
    if stamp.reach.to_start { reaches[stamp.span.start].to_start = true }
    if stamp.reach.to_end { reaches[stamp.span.end].to_end = true }
  }

  spans = stamps.map(stamp => stamp.span)
  insides = spans.map(each => Span { start: each.start + 1, end: each.end })
  Cuts { is_cut: span.mask(ink_size, spans), is_inside: span.mask(ink_size + 1, insides), reaches }
}

pub fn Cuts.touch(self, start: Size, end: Size) -> Bool { @is_cut[start..end].has(true) }

pub fn Cuts.run_across(self, at: Size) -> Bool { @is_inside[at] }

// Adds what's left of the line that begins at `start`.
pub fn Cuts.add_rest(self, edit kept: Text, line: Line, start: Size) {
  require start + line.ink.written.size <= @is_cut.size
  claim ink_in(utf8_chars(kept))
    == ink_in(utf8_chars(old kept)) + without(line.ink.written, @is_cut[start..])

  end = start + line.ink.written.size
  var at = start
  spec ink = line.ink.written.bytes
  spec is_cut = @is_cut[start..]
  spec var codes = utf8_chars(line.text)
  for char in line.text.chars {
    invariant codes == utf8_chars(_rest) and ends_with_ink(ink, at - start, codes)
    invariant ink_in(utf8_chars(kept))
      == ink_in(utf8_chars(old kept)) + without(ink[..at - start], is_cut)

    proof pass_char(ink, at - start, codes, char)
    proof ink_joins(utf8_chars(kept), [Int(char)])
    spec codes = codes[1..]
    if transcript.is_spacing(char) {
      is_at_edge = (at == start and @reaches[at].to_start) or (at == end and @reaches[at].to_end)
      if not (is_at_edge or @is_inside[at]) { kept.push_char(char) }
      continue
    }

    next = at + char.utf8_size()
    if not @is_cut[at..next].has(true) {
      proof span.run_is_kept(ink, is_cut, at - start, next - start)
      kept.push_char(char)
    } else {
      if @is_cut[at..next].has(false) { panic("a stamp has whole characters") }
      proof span.run_is_left_out(ink, is_cut, at - start, next - start)
    }

    at = next
  }
}
