import ./samples

fn examined(pages: [Text]) -> Finding {
  pattern = samples.template(`Downloaded by {text} on {numeric}`, :confirmed).pattern
  Detector { edition: 1, confirmed: [("t", pattern)] }.examine(Transcript { pages })
}

// This is the SHA-256 of "abc".
expect examined(["a b", "c"]).version
  == "ba7816bf8f01cfea414140de5dae2223b00361a396177a9cb410ff61f20015ad"

// Saved findings rest on this answer, which was worked out by another program. A release that
// changes it has to raise `current_method`, or old copies keep their old findings.
test "a text with every kind of spacing and line break has the finding that it always had" {
  spaces = "\t \u{a0}\u{1680}\u{2000}\u{200a}\u{200b}\u{202f}\u{205f}\u{3000}\u{feff}"
  edge = each("\n", "\r\n", "\r", "\u{b}", "\u{c}", "\u{85}", "\u{2028}", "\u{2029}")
  found =
    examined(["Zoë’s{spaces}ﬁne{edge}Downloaded{spaces}by Ann on 3 May{edge}mo\u{ad}-", "ths"])
  expect found.is_stamped
  expect found.version == "617b0ca9ab2fbc242b2f494fc82670a7ddaf393166e10a6d67bd55136e6d83f5"
}

test "a stamp is found wherever it is, and doesn't change the version" {
  clean = examined(["We caught\n12 moths.", "The end."])
  stamp = "Downloaded by Ann on 3 May"
  pages: List<Text> = match each(0..3) {
    0 => ["{stamp}\nWe caught\n12 moths.", "{stamp}\nThe end."]
    1 => ["We  caught 12\n{stamp}\nmoths. The", "end."]
    else => ["We caught\n12 moths.", "The end.", stamp]
  }

  expect not clean.is_stamped and examined(pages).is_stamped
  expect examined(pages).version == clean.version
}

test "any other difference is another version" {
  revised = each(
    "We caught\n13 moths.",
    "We caught\n12 Moths.",
    "We caught\n12 moths",
    "12 moths.\nWe caught",
    "We caught\n12 moths.\n12 moths.",
    "We caught\n12 moths.\nLicensed to Ann",
  )
  expect examined([revised]).version != examined(["We caught\n12 moths."]).version
}

// ## A slow model of floating stamps, on a page as it's sent. It tries every start and end.

table Floating | source: Str                  | to_start: Bool | to_end: Bool {
  fixed        | "abcba"                      | false          | false
  overlapping  | "baabc"                      | false          | false
  between      | `abc{text}abc`               | false          | false
  open_start   | `{numeric}abc{text}ba`       | true           | false
  open_end     | `ba{text}abc{text}`          | false          | true
  dated        | `ba{text}abc{date}`          | false          | false
  date_first   | `{date}abc{text}ba{numeric}` | true           | true
}

table Piece  | text: Str {
  word       | "abc"
  look_alike | "a\u{ad}bc"
  other      | "ba"
  accented   | "e\u{301}"
  digit      | "1"
  date       | "3.5.2026"
  space      | "\u{a0}"
  line_break | "\n"
}

type Pieces = List<Piece> where it.size <= 12

fn is_inside(inner: (Int, Int), outer: (Int, Int)) -> Bool {
  outer.0 <= inner.0 and inner.1 <= outer.1 and inner != outer
}

fn slow_stamps(template: Floating, page: Str) -> List<(Int, Int)> {
  pattern = samples.template(`{anywhere}` + template.source, :confirmed).pattern
  edges = List.filled_by(page.size + 1, at => at).filter(at => page.is_boundary(at))
  line_starts = edges.filter(at => at == 0 or page[at - 1] == '\n')
  line_ends = edges.filter(at => at == page.size or page[at] == '\n')
  matches = edges
    .flat_map(start => edges.filter(end => start < end).map(end => (start, end)))
    .filter(((start, end)) => pattern.matches(Line(page[start..end])))

  whole_lines = matches.filter(((start, end)) => {
    line_starts.has(start) and line_ends.has(end) and not page[start..end].has('\n')
  })

  shortest = matches.filter(outer => not matches.any(inner => is_inside(inner, outer)))
  whole_lines + shortest.map(
    ((start, end)) => (
      line_starts.last_where(at => template.to_start and at <= start) else start,
      line_ends.first_where(at => template.to_end and at >= end) else end,
    )
  )
}

test "a page's stamps, its version and what remains are as the model says" (pieces: Pieces) {
  set_time_limit(120s)
  page = pieces.map(piece => "{piece.text}").join("")
  text = Transcript { pages: ["", page] }
  for chosen in Floating.all.map(each => [each].list()) + [Floating.all.list()] {
    detector = Detector {
      edition: 1,
      confirmed: chosen.map(each => {
        ("{each.name}", samples.template(`{anywhere}` + each.source, :confirmed).pattern)
      }),
    }

    all = chosen.flat_map(each => slow_stamps(each, page))
    listed =
      Set.of(all.filter(inner => not all.any(outer => is_inside(inner, outer)))).keys().sorted()
    expect detector.excerpts(Page(page, 1)).map(each => (Int(each.span.start), Int(each.span.end)))
      == listed
    expect detector.first_stamp(text) == listed.first().map(((start, end)) => "{page[start..end]}")

    var kept = List<u8>()
    for at, byte in page.bytes {
      if not all.any(((start, end)) => start <= at < end) { kept.push(byte) }
    }

    rest = kept.utf8_lossy()
    finding = detector.examine(text)
    expect finding.is_stamped == not all.is_empty()
      and detector.finds_any(text) == finding.is_stamped
    expect finding.version == codec.hex(sha256.sha256(rest.replace("\u{a0}", "").replace("\n", "")))
    expect detector.remaining_lines(text).map(line => line.text)
      == Transcript { pages: [rest] }.lines().map(line => line.text)
  }
}
