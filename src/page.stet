// One page of a text. A place on it is an offset into its ink, which is its lines' inks end to end.
part proofs/page

import unicode
import ./cuts { Cuts }
import ./span { coverage, Span, without }
import ./transcript { all_ink, inks_of, Line }
import ./wording { ink_in, ink_on, inks_on, line_edge }

// `edges` has where each line's ink begins, and then where the last one's ends.
pub type Page { pub readonly text: Str, pub readonly lines: List<Line>, edges: List<Size> }
  claim inks_of(@lines) == inks_on(@text)
  claim @edges.size == @lines.size + 1
  claim every count, edge in @edges { edge == line_edge(@text, count) }
  claim every j in 0..@edges.size {
    every i in 0..j { @edges[i] <= @edges[j] }
  }

pub fn Page.new(text: Str, number: Size) -> Page {
  claim result.text == text

  var lines = List<Line>(), edges: List<Size> = [0]
  transcript.add_lines(edit lines, text, number)
  for at, line in lines { edges.push(edges[at] + line.ink.written.size) }

  Page { text, lines, edges }
}

pub fn Page.ink(self) -> Text {
  claim result == ink_on(@text)

  inks = @lines.map(line => line.ink.written)
  proof joins_end_to_end(inks_of(@lines))
  inks.join("")
}

proof fn joins_end_to_end(inks: [[u8]]) { claim inks.join("") == inks.flat_map(ink => ink) }

pub fn Page.span_of_line(self, index: Size) -> Span {
  proved require index < @lines.size
  claim result.start == line_edge(@text, index) and result.end == line_edge(@text, index + 1)

  Span { start: @edges[index], end: @edges[index + 1] }
}

// The indexes of the lines in which a span begins and ends.
fn Page.first_line(self, span: Span) -> Int {
  @edges.partition_point(edge => edge <= span.start) - 1
}

fn Page.last_line(self, span: Span) -> Int { @edges.partition_point(edge => edge < span.end) - 1 }

// Which ends of a stamp reach to the edges of its lines.
pub data Reach { to_start: Bool, to_end: Bool }

// A span of a page's ink, and the index in a Detector's `confirmed` of a template that finds it.
pub data Stamp { span: Span, reach: Reach, template: Size }

pub spec fn is_extended(page: [u8], stretch: Span, reach: Reach, stamp: Span) -> Bool {
  opaque
  starts_right = if reach.to_start {
    any line in 0..inks_on(page).size {
      stamp.start == line_edge(page, line)
        and stamp.start <= stretch.start < line_edge(page, line + 1)
    }
  } else {
    stamp.start == stretch.start
  }

  starts_right
    and if reach.to_end {
      any line in 0..inks_on(page).size {
        stamp.end == line_edge(page, line + 1) and line_edge(page, line) < stretch.end <= stamp.end
      }
    } else {
      stamp.end == stretch.end
    }
}

pub fn Page.extend(self, stretch: Span, reach: Reach) -> Span {
  require stretch.start < stretch.end <= @edges[@lines.size]
  claim every stamp: Span {
    is_extended(@text, stretch, reach, stamp) == (stamp == result)
  }

  Span {
    start: if reach.to_start { @edges[@first_line(stretch)] } else { stretch.start },
    end: if reach.to_end { @edges[@last_line(stretch) + 1] } else { stretch.end },
  }
}

// Returns each stamp's span in the text as it was sent. One that reaches to a line's edge takes in
// the spacing there.
pub fn Page.as_sent(self, stamps: [Stamp]) -> List<Span> {
  var offsets = List<u32>()
  if stamps.any(stamp => not (stamp.reach.to_start and stamp.reach.to_end)) {
    offsets = @ink_offsets()
  }

  stamps.map(stamp => {
    Stamp { span, reach, .. } = stamp
    (first, last) = (@lines[@first_line(span)], @lines[@last_line(span)])
    Span {
      start: if reach.to_start { first.offset } else { Int(offsets[span.start]) },
      end: if reach.to_end { last.offset + last.text.size } else { Int(offsets[span.end - 1]) + 1 },
    }
  })
}

// Where each byte of the ink is in the text.
fn Page.ink_offsets(self) -> List<u32> {
  var offsets = List<u32>()
  for (at, char) in unicode.char_indices(@text) {
    if transcript.is_spacing(char) { continue }
    for offset in at..at + char.utf8_size() { offsets.push(u32(offset)) }
  }

  offsets
}

// The lines that are left once these stamps are cut out, with the spacing that `as_sent` gives
// them. Where one has a line break, what's on either side of it becomes one line.
pub fn Page.lines_without(take self, stamps: [Stamp]) -> List<Line> {
  claim all_ink(result)
    == without(ink_on(old @text), coverage(ink_on(old @text).size, stamps.map(stamp => stamp.span)))

  spec ink = ink_on(@text)
  if stamps.is_empty() {
    proof span.run_is_kept(ink, coverage(ink.size, stamps.map(stamp => stamp.span)), 0, ink.size)
    return @lines
  }

  proof last_edge_ends_ink(@text)
  cuts = Cuts(stamps, @edges[@lines.size])
  Page { text, lines, edges } = take self
  var left = List<Line>(), kept = ""
  for index, line in take lines {
    invariant all_ink(left) + ink_in(utf8_chars(kept)) == without(ink[..edges[index]], cuts.is_cut)
    invariant kept.is_empty() or edges[index] < ink.size

    (start, end) = (edges[index], edges[index + 1])
    proof line_is_in_ink(text, index)
    prove ink[..end] == ink[..start] + line.ink.written.bytes
    if kept.is_empty() and not cuts.touch(start, end) {
      proof span.run_is_kept(ink, cuts.is_cut, start, end)
      proof line_adds_ink(left, line)
      left.push(line)
      continue
    }

    proof span.without_joins(ink[..start], line.ink.written, cuts.is_cut)
    cuts.add_rest(edit kept, line, start)
    prove all_ink(left) + ink_in(utf8_chars(kept)) == without(ink[..end], cuts.is_cut)
    if cuts.run_across(end) { continue }
    joined = Line(replace(edit kept, ""), line.page)
    proof line_adds_ink(left, joined)
    if not joined.ink.written.is_empty() { left.push(joined) }
  }

  left
}
