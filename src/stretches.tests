import ./transcript { ink_of, Line }

fn floating_pattern(source: Str) -> Pattern {
  Pattern.read(pattern.anywhere + source) else panic("it isn't a pattern")
}

// The ink of each stretch that's found.
fn found_in(source: Str, page: Str) -> List<Text> {
  written = ink_of(page)
  search(Readings(written), floating_pattern(source)).map(each => "{written[each.start..each.end]}")
}

const ends_with_date = `Downloaded by {text} on {date}`

expect found_in(ends_with_date, "Downloaded by moths. Downloaded by Ann\non 3/5/2026 12")
  == ["DownloadedbyAnnon3/5/2026"]

expect found_in(ends_with_date, "Downloaded by Simon on 3 May 2026 on 4 May 2026")
  == ["DownloadedbySimonon3May2026"]

expect found_in(`{numeric} Licensed to {text}`, "1467, Licensed to Bo") == ["7,Licensedto"]
expect found_in(`{date} Licensed`, "13 May 2026 Licensed") == ["3May2026Licensed"]
expect found_in("ababa", "abababa") == ["ababa", "ababa"]

test "a stretch has at most 500 code points as it was sent, spacing aside" {
  letter = each("a", "ë ", "\u{ad}", "\u{fb03}", "\u{1f98b}\n")
  count = each(478, 479)
  page = "\u{ad}x Downloaded by {letter.repeat(count)} on 3 May 2026\u{ad}"
  expect found_in(ends_with_date, page).size == if count == 478 { 1 } else { 0 }
}

test "a match that's too long doesn't hide a later one" {
  page = "Downloaded by {"a".repeat(600)} on 3 May 2026 Downloaded by Bo on 4 May 2026"
  expect found_in(ends_with_date, page) == ["DownloadedbyBoon4May2026"]
}

test "a match in one form is left out if it has a shorter one in the other" {
  expect found_in(ends_with_date, "Downloaded by moths. Down\u{ad}loaded by Ann on 3/5/2026")
    == ["Down\u{ad}loadedbyAnnon3/5/2026"]
  expect found_in(`Sent to {text} cafe`, "Sent to Ann's cafe\u{301} cafe") == ["SenttoAnn'scafe"]
  expect found_in("\u{ad}Private", "a \u{ad}Private") == ["Private"]
}

test "an edge takes the whole of a ligature, and leaves an accent that isn't the wording's" {
  expect found_in("ine print", "the \u{fb01}ne print") == ["\u{fb01}neprint"]
  expect found_in("For staf", "For sta\u{fb00} only") == ["Forsta\u{fb00}"]
  expect found_in("Private copy", "Private copy\u{301}") == ["Privatecopy"]
  expect found_in("Private copy", "Pri\u{ad}vate copy\u{301}") == []
  expect found_in("Copie priv\u{e9}", "e\u{301} Copie prive\u{301}\u{316}") == ["Copieprive\u{301}"]
  expect found_in(ends_with_date, "Down\u{ad}loaded by Ann on 3/5/2026\u{301}\u{323}")
    == ["Down\u{ad}loadedbyAnnon3/5/2026"]
}

test "whatever is before and after a look-alike, just it is found" (before: Text, after: Text) {
  stamp = "Con\u{fb01}dentiel:Zoe\u{308}\u{2060},2026-05-03"
  expect found_in(`Confidentiel: {text}, {date}`, before + stamp + after).has(stamp)
}

test "every character can be lined up with its plain form" {
  set_time_limit(120s)
  var page = ""
  for code in 0..0x20000 {
    if Char.of(u32(code)) is some(char) { page.push_char(char) }
  }

  expect found_in("Private", "{page}Pri\u{ad}vate{page}") == ["Pri\u{ad}vate"]
}

// No stretch of these can begin or end inside a ligature, or before an accent.
table Piece  | text: Str {
  word       | "abc"
  other      | "ba"
  look_alike | "a\u{ad}b\u{0}c"
  accented   | "\u{e9}"
  parted     | "o\u{308}"
  ligature   | "\u{fb01}"
  unseen     | "\u{200e}"
  digit      | "1"
  date       | "3.5.2026"
  gap        | " \n"
}

table Shape  | source: Str {
  fixed      | "abcba"
  twice      | `abc{text}abc`
  numbered   | `{numeric}abc{numeric}ba`
  dated      | `ba{text}abc{date}`
  date_first | `{date}{text}ba{text}abc{text}`
  unplain    | "a\u{ad}bc\{text}\u{f6}\{text}fi"
}

type Pieces = List<Piece> where it.size <= 14

test "the stretches are those that trying every start and end finds" (pieces: Pieces) {
  set_time_limit(120s)
  page = pieces.map(piece => "{piece.text}").join("")
  written = ink_of(page)
  edges = List.filled_by(written.size + 1, at => at).filter(at => written.is_boundary(at))
  for shape in Shape.all {
    template = floating_pattern(shape.source)
    var matches = List<Span>()
    for start in edges {
      for end in edges {
        if start < end and template.matches(Line(written[start..end])) {
          matches.push(Span { start, end })
        }
      }
    }

    expect search(Readings(written), template) == matches.filter(outer => {
      matches.count(inner => outer.start <= inner.start and inner.end <= outer.end) == 1
    })
  }
}
