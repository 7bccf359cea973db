// Searching a page for the stretches that match a floating template. A stretch is a span of the
// page's ink, so it takes no notice of line breaks.
import ./ink { Form, Ink }
import ./origins { Origins }
import ./pattern { Pattern }
import ./span { Span }
import ./transcript { ink_of }
import ./wording { in_plain_form, ink_in }

pub const max_chars = 500

// A page's ink in both forms, and where the plain one came from.
pub type Readings { page: Str, ink: Ink, origins: Origins }

pub fn Readings.new(page: Str) -> Readings {
  claim result.ink.written == ink_in(utf8_chars(page))

  both = Ink(ink_of(page))
  Readings { page, origins: Origins(both), ink: both }
}

// Whether it's a match that has no shorter one inside it, in either form, and isn't too long.
pub spec fn is_stretch(pattern: Pattern, page: Str, stretch: Span) -> Bool {
  is_candidate(pattern, page, stretch)
    and (every other: Span {
      not (is_candidate(pattern, page, other) and stretch.surrounds(other))
    })
    and is_short(ink_in(utf8_chars(page)), stretch.start, stretch.end)
}

spec fn is_candidate(pattern: Pattern, page: Str, stretch: Span) -> Bool {
  written = ink_in(utf8_chars(page))
  pattern.is_shortest(:written, written, stretch) or any found: Span {
    pattern.is_shortest(:plain, in_plain_form(written), found)
      and Readings(page).origins.lead_from(found, stretch)
  }
}

// Every code point has one byte that isn't from 0x80 to 0xbf.
pub spec fn is_short(written: [u8], start: Int, end: Int) -> Bool {
  0 <= start <= end <= written.size
    and written[start..end].count(byte => byte is not 0x80..=0xbf) <= 500
}

pub fn Readings.search(self, pattern: Pattern) -> List<Span> {
  var found = pattern.shortest_matches(:written, @ink.written)
  if not (pattern.is_plain and @ink.is_plain()) {
    plain = pattern.shortest_matches(:plain, @ink.in_form(:plain))
    found += plain.map(each => @origins.of(each))
  }

  if found.is_empty() { return found }
  span.innermost(found).filter(stretch => {
    @ink.written[stretch.start..stretch.end].char_count() <= max_chars
  })
}
