// Searching a page for the stretches that match a floating template. A stretch is a span of the
// page's ink, so it takes no notice of line breaks.
part proofs/stretches

import ./pattern { Pattern, plain_pattern_is_shortest_alike }
import ./readings { is_source, Readings }
import ./span { Span }
import ./wording { in_plain_form }

pub const max_chars = 500

// Whether it's a match that has no shorter one inside it, in either form, and isn't too long.
pub spec fn is_stretch(pattern: Pattern, written: [u8], stretch: Span) -> Bool {
  opaque
  is_candidate(pattern, written, stretch)
    and (every other: Span {
      not (is_candidate(pattern, written, other) and stretch.surrounds(other))
    })
    and is_short(written, stretch.start, stretch.end)
}

spec fn is_candidate(pattern: Pattern, written: [u8], stretch: Span) -> Bool {
  opaque
  pattern.is_shortest(:written, written, stretch) or any found: Span {
    pattern.is_shortest(:plain, in_plain_form(written), found)
      and is_source(written, stretch, found)
  }
}

// Whether anything that's short enough matches as written, or is a shortest match in plain form.
pub spec fn has_match(pattern: Pattern, written: [u8]) -> Bool {
  opaque
  any source: Span {
    is_short(written, source.start, source.end)
      and (pattern.spans(:written, written, source.start, source.end)
        or is_candidate(pattern, written, source))
  }
}

// Every code point has one byte that isn't from 0x80 to 0xbf.
spec fn is_short(written: [u8], start: Int, end: Int) -> Bool {
  0 <= start <= end <= written.size
    and written[start..end].count(byte => byte is not 0x80..=0xbf) <= 500
}

pub fn search(readings: Readings, pattern: Pattern) -> List<Span> {
  claim every stretch: Span {
    result.has(stretch) == is_stretch(pattern, readings.ink.written, stretch)
  }

  // No match is lost, whatever is beside it or inside it.
  claim if has_match(pattern, readings.ink.written) { result.size > 0 }

  proof match_has_a_stretch(pattern, readings.ink.written)
  span.innermost(candidates(readings, pattern))
    .filter(stretch => fits_limit(readings.ink.written, stretch))
}

fn candidates(readings: Readings, pattern: Pattern) -> List<Span> {
  claim every stretch: Span {
    result.has(stretch) == is_candidate(pattern, readings.ink.written, stretch)
  }

  found = pattern.shortest_matches(:written, readings.ink.written)
  if pattern.is_plain and readings.ink.is_plain() {
    prove every each: Span {
      pattern.is_shortest(:plain, readings.ink.written, each)
        == pattern.is_shortest(:written, readings.ink.written, each)
    } by {
      plain_pattern_is_shortest_alike(pattern, readings.ink.written, each)
    }

    return found
  }

  found + pattern.shortest_matches(:plain, readings.ink.in_form(:plain))
    .map(each => readings.source_of(each))
}

fn fits_limit(written: [u8], stretch: Span) -> Bool {
  claim result == is_short(written, stretch.start, stretch.end)

  written[stretch.start..stretch.end].count(byte => byte is not 0x80..=0xbf) <= max_chars
}
