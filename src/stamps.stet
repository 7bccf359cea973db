// What the confirmed templates make of a copy's text.
import codec
import sha256
import server/store
import ./page { is_extended, Page, Reach }
import ./pattern { Pattern }
import ./span { Span, without }
import ./stretches { is_stretch, Readings }
import ./transcript { Line, Transcript }
import ./wording { ink_on, inks_on, line_edge }

// Add 1 whenever a release changes what `examine` finds in any text, so that it rechecks the stored
// copies. Method 0 only matched lines as they were written.
pub const current_method = 1

// The confirmed templates' ids and patterns. Each change to that set has a new `edition`.
pub data Stamps { edition: Int, confirmed: List<(Text, Pattern)> }

// `version` is the SHA-256 of the text that remains once stamps and spacing are set aside.
pub type Finding {
  pub readonly edition: Int,
  pub readonly is_stamped: Bool,
  pub readonly version: Text,
}

pub Finding is store.Row

// Whether this span of a page's ink is one of the pattern's stamps.
pub spec fn is_stamp_of(pattern: Pattern, page: Str, stamp: Span) -> Bool {
  opaque
  is_whole_line = any line in 0..inks_on(page).size {
    pattern.describes(inks_on(page)[line])
      and stamp.start == line_edge(page, line)
      and stamp.end == line_edge(page, line + 1)
  }

  is_whole_line
    or (pattern.floats and any stretch: Span {
      is_stretch(pattern, page, stretch) and is_extended(page, stretch, pattern.reach(), stamp)
    })
}

pub spec fn Stamps.describe(self, page: Str, stamp: Span) -> Bool {
  any entry in @confirmed { is_stamp_of(entry.1, page, stamp) }
}

pub spec fn Stamps.mark(self, text: Transcript) -> Bool {
  any page in text.pages {
    any stamp: Span { @describe(page, stamp) }
  }
}

// The page's ink that's in no stamp.
pub spec fn Stamps.leave(self, page: Str) -> [u8] {
  ink = ink_on(page)
  without(ink, range_list(0, ink.size)
    .map(at => any stamp: Span { @describe(page, stamp) and stamp.has(at) }))
}

// The id of the version that has this ink.
pub spec fn version_id(ink: [u8]) -> Text { codec.hex_of(sha256.sha256_of(ink)) }

// Whether this is what they make of the text.
pub spec fn Stamps.find(self, text: Transcript, finding: Finding) -> Bool {
  finding.edition == @edition
    and finding.is_stamped == @mark(text)
    and finding.version == version_id(text.pages.flat_map(page => @leave(page)))
}

// A span of a page's ink, and the index in `confirmed` of a template that finds it.
data Stamp { span: Span, reach: Reach, template: Size }

const whole_line = Reach { to_start: true, to_end: true }

// They come in no order, and may overlap or repeat.
fn Stamps.on_page(self, page: Page) -> List<Stamp> {
  claim every span: Span {
    (any stamp in result { stamp.span == span }) == @describe(page.text, span)
  }

  var found = List<Stamp>()
  for index, line in page.lines {
    template = @confirmed.find_where(((_, pattern)) => pattern.matches(line)) else continue
    found.push(Stamp { span: page.span_of_line(index), reach: whole_line, template })
  }

  if not @confirmed.any(((_, pattern)) => pattern.floats) { return found }
  readings = Readings(page.text)
  for template, (_, pattern) in @confirmed {
    if not pattern.floats { continue }
    for stretch in readings.search(pattern) {
      reach = pattern.reach()
      found.push(Stamp { span: page.extend(stretch, reach), reach, template })
    }
  }

  found
}

pub fn Stamps.examine(self, text: Transcript) -> Finding {
  claim @find(text, result)

  var remaining = List<u8>(), is_stamped = false
  for number, sent in text.pages {
    page = Page(sent, number)
    found = @on_page(page)
    if not found.is_empty() { is_stamped = true }
    remaining += span.outside(page.ink(), found.map(stamp => stamp.span))
  }

  Finding { edition: @edition, is_stamped, version: codec.hex(sha256.sha256(remaining)) }
}

pub fn Stamps.are_in(self, text: Transcript) -> Bool {
  claim result == @mark(text)

  text.pages.any(sent => not @on_page(Page(sent, 0)).is_empty())
}

// A span of a page's text as it was sent, and the id of the first template that finds it.
pub data Excerpt { span: Span, template: Text }

// The page's stamps in order, leaving out repeats and any that's inside another.
pub fn Stamps.excerpts(self, page: Page) -> List<Excerpt> {
  found = @on_page(page)
  spans = page.as_sent(found.map(stamp => (stamp.span, stamp.reach)))
  var sent = List.filled_by(found.size, at => (spans[at], found[at].template))
  sent.sort_by(((span, template)) => (span.start, -span.end, template))

  var kept = List<Excerpt>()
  for (span, template) in sent {
    if (kept.last()?.span.end else 0) < span.end {
      kept.push(Excerpt { span, template: @confirmed[template].0 })
    }
  }

  kept
}

// The first stamp as it was sent, line breaks included.
pub fn Stamps.first_in(self, text: Transcript) -> Text? {
  claim (result is not none) == @mark(text)

  for number, sent in text.pages {
    first = @excerpts(Page(sent, number)).first() else continue
    return sent[first.span.start..first.span.end]
  }

  none
}

// The lines that are left once the stamps are cut out, along with any line breaks inside them.
pub fn Stamps.remaining_lines(self, text: Transcript) -> List<Line> {
  var lines = List<Line>()
  for number, sent in text.pages {
    page = Page(sent, number)
    spans = @excerpts(page).map(excerpt => excerpt.span)
    lines += page.lines_without(spans)
  }

  lines
}
