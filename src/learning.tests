import ./transcript { Transcript }

fn letter(index: Int) -> Text { "abcdefgh"[index..index + 1] }

// A paper whose pages have eight lines of their own between a head and a foot, in which PAGE stands
// for the page's number.
fn paper(foot: Str, pages: Int = 3) -> List<Text> {
  List.filled_by(pages, page => {
    body =
      List.filled_by(8, line => "Finding {letter(page)}-{letter(line)} is about moths.").join("\n")
    "Journal of Moths 12 (2026) PAGE\n{body}\n{foot}".replace("PAGE", "{page + 1}")
  })
}

fn suggested(pages: [Text], other: [Text] = []) -> List<Text> {
  survey = Survey(Transcript { pages }.lines(), pages.size)
  var comparisons = List<Comparison>()
  if not other.is_empty() {
    comparisons.push(survey.compare(Transcript { pages: other }.lines()))
  }

  survey.suggest(comparisons, _ => false).map(found => "{found.pattern}")
}

const stamp = "Downloaded by Ann Lee on 3 May 2026"

expect suggested(paper("")) == []

// Each page's last sentence ends alike, so a run takes in those words too.
expect suggested(paper(stamp)) == [
  `{anywhere}is about moths. Downloaded by {text} on {date}`,
  `Downloaded by {text} on {numeric}`,
]

expect suggested(paper("Page PAGE, licensed to Ann Lee"))
  == [`{anywhere}licensed to {text}`, `Page {numeric} licensed to {text}`]

test "a line isn't a repeated margin if it's on one page, on few, or in their middles" {
  expect suggested(paper(stamp, pages: 1)) == []
  expect suggested(paper(stamp, pages: 2) + paper("", pages: 3)) == []
  expect suggested(paper("{stamp}\nOne\nTwo\nThree"))
    == [`{anywhere}is about moths. Downloaded by {text} on {numeric} One Two Three`]
}

// The paper without a foot, with one of its lines replaced.
fn edited(line: Str, replacement: Str) -> List<Text> {
  paper("").map(page => page.replace(line, replacement))
}

const middle_line = "Finding b-e is about moths."
const bottom_line = "Finding a-h is about moths."

test "two readers' copies show which words vary, in any language" {
  (ann, bo) = (paper("Persönliche Kopie für Ann Lee"), paper("Persönliche Kopie für Bo"))
  expect suggested(ann) == []
  expect suggested(ann, bo) == [`Persönliche Kopie für {text}`]
}

test "a name that begins with the other reader's still varies" {
  expect suggested(paper("Kopie für Anna"), paper("Kopie für Ann")) == [`Kopie für {text}`]
}

// With so few syllables, one reader's name is often a part of another's.
type Syllable = an | na
type Name = List<Syllable> where 1 <= it.size <= 3

test "any two readers' stamps lead to a pattern that matches a third's" (a: Name, b: Name) {
  if a == b { return }
  wording = each("Kopie für NAME", "NAME hat diese Kopie", "Nur für NAME bestimmt")
  is_on_every_page = each(false, true)
  copies = [a, b].map(name => {
    line = wording.replace("NAME", name.map(syllable => syllable.name).join(""))
    if is_on_every_page { paper(line) } else { edited(bottom_line, "{bottom_line}\n{line}") }
  })

  expect suggested(copies[0], copies[1]) == [wording.replace("NAME", `{text}`)]
}

test "a comparison takes the place of a guess that would keep the reader's name" {
  (ann, bo) = (paper("Ann Lee, saved 2026-05-03"), paper("Bo Chan, saved 2026-06-01"))
  expect suggested(ann, bo)
    == [`{anywhere}is about moths. Ann Lee, saved {date}`, `{text} saved {numeric}`]
}

test "a stamp on one page is found by comparing" {
  ann = edited(bottom_line, "{bottom_line}\nReader: Ann Lee")
  expect suggested(ann, edited(bottom_line, "{bottom_line}\nReader: Bo")) == [`Reader: {text}`]
}

test "a clean copy shows the other's stamps, whichever comes first" {
  for (stamped, source) in [
    (edited(middle_line, "{middle_line}\n{stamp}"), `Downloaded by {text} on {numeric}`),
    (paper("For personal use only."), "For personal use only."),
  ] {
    expect suggested(stamped) == []
    expect suggested(stamped, paper("")) == [source] and suggested(paper(""), stamped) == [source]
  }
}

test "a correction or a reflow suggests nothing" {
  expect suggested(paper(""), paper("")) == []
  expect suggested(edited(middle_line, "Finding b-e is about bats."), paper("")) == []
  expect suggested(edited("moths.\nFinding", "moths. Finding"), paper("")) == []
}

test "margins are compared even when the rest is laid out differently" {
  bo = paper("Kopie für Bo").map(page => page.replace("moths.\nFinding", "moths. Finding"))
  expect suggested(paper("Kopie für Ann"), bo) == [`Kopie für {text}`]
}

test "one upload makes at most 20 suggestions" {
  // None of these is part of another.
  notes = List.filled_by(30, i => "y{"x".repeat(i + 1)}y 2026-05-03")
  expect suggested(
    edited(middle_line, notes[..15].join("\n")),
    edited(middle_line, notes[15..].join("\n")),
  ).size == 20
}

test "a personal run at either edge is proposed to float, ahead of the other guesses" {
  pages = ["Ants dig.", "Bees hum."].map(text => {
    "Saved\n2026-05-03 {text}\nSent to bo@example.org\n{text} {stamp}"
  })

  expect suggested(pages)
    == [`{anywhere}Downloaded by {text} on {date}`, `{anywhere}Saved {date}`, `Sent to {text}`]
}

expect suggested(["Ants dig. Journal of Moths", "Bees hum. Journal of Moths"]) == []
