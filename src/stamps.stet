// What the confirmed templates make of a copy's text.
part proofs/stamps

import codec
import sha256
import server/store
import ./page { is_extended, Page, Reach, Stamp }
import ./pattern { Pattern }
import ./readings { Readings }
import ./span { coverage, Span, without }
import ./stretches { has_match, is_stretch }
import ./transcript { all_ink, Line, Transcript }
import ./wording { ink_on, inks_on, line_edge }

// Add 1 whenever a release changes what `examine` finds with templates that may be stored, so that
// it rechecks the stored copies. Method 0 only matched lines as they were written.
pub const current_method = 1

// Finds the stamps of the confirmed templates, whose ids and patterns it holds. Each change to that
// set has a new `edition`.
pub data Detector { edition: Int, confirmed: List<(Text, Pattern)> }

// `version` is the SHA-256 of the text that remains once stamps and spacing are set aside.
pub type Finding {
  pub readonly edition: Int,
  pub readonly is_stamped: Bool,
  pub readonly version: Text,
}

pub Finding is store.Row

// Whether this span of a page's ink is one of the pattern's stamps.
pub spec fn is_stamp_of(pattern: Pattern, page: Str, stamp: Span) -> Bool {
  opaque
  (any line in 0..inks_on(page).size {
    pattern.describes(inks_on(page)[line]) and is_line(page, line, stamp)
  }) or is_floating_stamp(pattern, page, stamp)
}

spec fn is_line(page: [u8], line: Int, stamp: Span) -> Bool {
  stamp.start == line_edge(page, line) and stamp.end == line_edge(page, line + 1)
}

spec fn is_floating_stamp(pattern: Pattern, page: Str, stamp: Span) -> Bool {
  opaque
  pattern.floats and any stretch: Span {
    is_stretch(pattern, ink_on(page), stretch)
      and is_extended(page, stretch, pattern.reach(), stamp)
  }
}

// Whether the pattern matches anything on the page. It says nothing of where a stamp begins or
// ends, so no mistake about that can let a stamped copy through.
pub spec fn shows(page: Str, pattern: Pattern) -> Bool {
  opaque
  (any ink in inks_on(page) { pattern.describes(ink) })
    or (pattern.floats and has_match(pattern, ink_on(page)))
}

pub spec fn Detector.finds(self, page: Str, stamp: Span) -> Bool {
  opaque
  any entry in @confirmed { is_stamp_of(entry.1, page, stamp) }
}

pub spec fn Detector.calls_stamped(self, text: Transcript) -> Bool {
  opaque
  any page in text.pages {
    any stamp: Span { @finds(page, stamp) }
  }
}

// Says of each byte of the page's ink whether it's in a stamp.
pub spec fn Detector.cover(self, page: Str) -> [Bool] {
  opaque
  range_list(0, ink_on(page).size)
    .map(at => any stamp: Span { @finds(page, stamp) and stamp.has(at) })
}

// The ink that's in no stamp.
pub spec fn Detector.leaves(self, pages: [Text]) -> [u8] {
  opaque
  pages.flat_map(page => without(ink_on(page), @cover(page)))
}

// The id of the version that has this ink.
pub spec fn version_id(ink: [u8]) -> Text { codec.hex_of(sha256.sha256_of(ink)) }

// Whether this is what it makes of the text.
pub spec fn Detector.agrees_with(self, text: Transcript, finding: Finding) -> Bool {
  finding.edition == @edition
    and finding.is_stamped == @calls_stamped(text)
    and finding.version == version_id(@leaves(text.pages))
}

const whole_line = Reach { to_start: true, to_end: true }

spec fn includes(found: [Stamp], span: Span) -> Bool {
  any stamp in found { stamp.span == span }
}

// They come in no order, and may overlap or repeat.
fn Detector.on_page(self, page: Page) -> List<Stamp> {
  claim every span: Span { includes(result, span) == @finds(page.text, span) }
  claim result.is_empty() == not any span: Span { @finds(page.text, span) }
  claim if result.is_empty() {
    every entry in @confirmed { not shows(page.text, entry.1) }
  }

  found = @whole_lines(page) + @floating(page)
  prove every span: Span { includes(found, span) == @finds(page.text, span) }
  prove if found.size > 0 { @finds(page.text, found[0].span) }
  found
}

spec fn Detector.matches_line(self, ink: [u8]) -> Bool {
  any entry in @confirmed { entry.1.describes(ink) }
}

fn Detector.whole_lines(self, page: Page) -> List<Stamp> {
  claim every span: Span {
    includes(result, span) == any line in 0..inks_on(page.text).size {
      @matches_line(inks_on(page.text)[line]) and is_line(page.text, line, span)
    }
  }

  claim if result.is_empty() {
    every ink in inks_on(page.text) { not @matches_line(ink) }
  }

  var found = List<Stamp>()
  for index, line in page.lines {
    invariant every span: Span {
      includes(found, span) == any done in 0..index {
        @matches_line(inks_on(page.text)[done]) and is_line(page.text, done, span)
      }
    }

    template = @template_of(line) else continue
    found.push(Stamp { span: page.span_of_line(index), reach: whole_line, template })
  }

  found
}

// Returns the index of the first template that the line matches.
fn Detector.template_of(self, line: Line) -> Size? {
  claim (result is not none) == @matches_line(line.ink.written)

  @confirmed.find_where(((_, pattern)) => pattern.matches(line))
}

fn Detector.floating(self, page: Page) -> List<Stamp> {
  claim every span: Span {
    includes(result, span)
      == any entry in @confirmed { is_floating_stamp(entry.1, page.text, span) }
  }

  claim if result.is_empty() {
    every entry in @confirmed {
      not (entry.1.floats and has_match(entry.1, ink_on(page.text)))
    }
  }

  var found = List<Stamp>()
  if not @confirmed.any(((_, pattern)) => pattern.floats) { return found }

  readings = Readings(page.ink())
  for template, (_, pattern) in @confirmed {
    if pattern.floats { found += search(page, readings, pattern, template) }
  }

  found
}

fn search(page: Page, readings: Readings, pattern: Pattern, template: Size) -> List<Stamp> {
  proved require pattern.floats and readings.ink.written == ink_on(page.text)
  claim every span: Span {
    includes(result, span) == is_floating_stamp(pattern, page.text, span)
  }

  claim if has_match(pattern, ink_on(page.text)) { not result.is_empty() }

  reach = pattern.reach()
  stretches.search(readings, pattern)
    .map(stretch => Stamp { span: page.extend(stretch, reach), reach, template })
}

pub fn Detector.examine(self, text: Transcript) -> Finding {
  claim @agrees_with(text, result)

  var remaining = List<u8>(), is_stamped = false
  for number, sent in text.pages {
    invariant remaining == @leaves(text.pages[..number])

    page = Page(sent, number)
    found = @on_page(page)
    spans = found.map(stamp => stamp.span)
    proof spans_cover(self, sent, found, spans)
    if not found.is_empty() { is_stamped = true }
    remaining += span.outside(page.ink(), spans)
  }

  Finding { edition: @edition, is_stamped, version: codec.hex(sha256.sha256(remaining)) }
}

pub fn Detector.finds_any(self, text: Transcript) -> Bool {
  claim result == @calls_stamped(text)
  claim result or every page in text.pages {
    every entry in @confirmed { not shows(page, entry.1) }
  }

  for number, sent in text.pages {
    if not @on_page(Page(sent, number)).is_empty() { return true }
  }

  false
}

// A span of a page's text as it was sent, and the id of the first template that finds it.
pub data Excerpt { span: Span, template: Text }

// The page's stamps in order, leaving out repeats and any that's inside another.
pub fn Detector.excerpts(self, page: Page) -> List<Excerpt> {
  claim result.is_empty() == not any stamp: Span { @finds(page.text, stamp) }

  found = @on_page(page)
  spans = page.as_sent(found)
  var sent = List.filled_by(found.size, at => (spans[at], found[at].template))
  sent.sort_by(((span, template)) => (span.start, -span.end, template))

  var kept = List<Excerpt>()
  for at, (span, template) in sent {
    invariant kept.is_empty() == (at == 0)

    if kept.last() is some(last) and span.end <= last.span.end { continue }
    kept.push(Excerpt { span, template: @confirmed[template].0 })
  }

  kept
}

// The first stamp as it was sent, line breaks included.
pub fn Detector.first_stamp(self, text: Transcript) -> Text? {
  claim (result is not none) == @calls_stamped(text)

  for number, sent in text.pages {
    first = @excerpts(Page(sent, number)).first() else continue
    return sent[first.span.start..first.span.end]
  }

  none
}

// The lines that are left once the stamps are cut out, along with any line breaks inside them.
pub fn Detector.remaining_lines(self, text: Transcript) -> List<Line> {
  claim all_ink(result) == @leaves(text.pages)

  var lines = List<Line>()
  for number, sent in text.pages {
    invariant all_ink(lines) == @leaves(text.pages[..number])

    page = Page(sent, number)
    found = @on_page(page)
    proof spans_cover(self, sent, found, found.map(stamp => stamp.span))
    lines += page.lines_without(found)
  }

  lines
}
