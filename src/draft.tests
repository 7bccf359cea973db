import ./transcript { Line }

fn guess(line: Str) -> Text? { Draft(line).pattern().map(pattern => "{pattern}") }

test "publishers' usual stamps are personal, and their readers' details become variables" {
  for (line, source) in [
    ("Downloaded by Prof. J. van der Berg on 3 May 2026", `Downloaded by {text} on {numeric}`),
    ("Downloaded by [Tartu University] at 04:12 03 May 2026", `Downloaded by {text} at {numeric}`),
    ("Prepared for Zoë Monk (zoe7@example.org)", `Prepared for {text}`),
    (
      "This content downloaded from 192.0.2.7 on Sun, 03 May 2026 10:15:02 UTC",
      `This content downloaded from {numeric} on {numeric} UTC`,
    ),
    (
      "Use limited to: University of Tartu. Downloaded on May 03,2026 at 10:15:02 PM. Terms apply.",
      `Use limited to: {text} Downloaded on {numeric} at {numeric} Terms apply.`,
    ),
    (`{text} 2026-05-03`, `{{text} {numeric}`),
  ] {
    expect Draft(line).is_personal and guess(line) == source
  }
}

test "a date that ends a run is written as one" {
  for (run, source) in [
    ("Downloaded by Ann on May 3, 2026", `Downloaded by {text} on {date}`),
    ("Downloaded by Ann 3.5.2026", `Downloaded by {text} {date}`),
    ("Saved at 04:12 03 May 2026", `Saved at {numeric} {date}`),
    ("Saved on Sun, 3 May 2026", `Saved on {text} {date}`),
    ("Saved on (2026-05-03).", `Saved on ({date}).`),
    ("Saved on 3 May 2026 at 04:12", `Saved on {numeric} at {numeric}`),
    ("Saved on 3/5/26", `Saved on {numeric}`),
  ] {
    expect Draft.of_run(run).is_personal
    expect Draft.of_run(run).pattern(floats: true).map(found => "{found}") == `{anywhere}` + source
  }
}

test "running heads aren't personal" {
  line = each(
    "Journal of Moths 12 (May 2026) 45-67",
    "Moths 12(3):45-67",
    "A Guide to Moths",
    "doi: 10.1016/j.moth.2026.01.003",
    "Page 3 of 12",
  )
  expect not Draft(line).is_personal
}

expect guess("2026-05-03 10:15:02") is none

test "a name beside an e-mail address that has a digit isn't a date" {
  for line in [
    "Copy of Jan (jan7@example.org), 2026",
    "Copy May @2 aM",
    "Reader: May <may7@example.org> only",
  ] {
    expect Draft(line).pattern() is some(guessed) and guessed.matches(Line(line))
  }

  expect guess("Sent to lee7@example.org (Jan Lee)") == `Sent to {text} (Jan Lee)`
}

const vocabulary: List<Text> = [
  "by",
  "on",
  "Licensed",
  "to",
  "May",
  "PM",
  "3",
  "Ann.",
  "a@b",
  "a7@b",
  `{`,
  `{text}`,
  "é",
]

type Word = Int where 0 <= it < 13

fn sentence(words: [Word]) -> Text { words.map(word => vocabulary[word]).join(" ") }

test "a line matches the pattern that's guessed from it" (words: List<Word>, rest: Text) {
  line = "Copy {sentence(words.first_items(50))} {rest.first_bytes(100)}"
  expect Draft(line).pattern() is some(guessed) and guessed.matches(Line(line))
}

test "a run matches the pattern that's guessed from it" (words: List<Word>) {
  run = "Private {sentence(words.first_items(50))} {each("3 May 2026", "May 3, 2026.", "3/5/2026")}"
  expect Draft.of_run(run).pattern(floats: true) is some(guessed) and guessed.matches(Line(run))
}

test "a guess also matches the line with another address and other numbers" (words: List<Word>) {
  line = "Copy {sentence(words.first_items(50))}"
  another = line.replace("a7@b", "c@d").replace("3", "28")
  expect Draft(line).pattern() is some(guessed) and guessed.matches(Line(another))
}

fn merged(a: Str, b: Str) -> Text? {
  Draft(a).merge(Draft(b))?.pattern().map(pattern => "{pattern}")
}

expect merged("Reader: Ann Lee", "Reader: Bo") == `Reader: {text}`

expect merged("Ann Lee, personal copy 17", "Bo Chan, personal copy 204")
  == `{text} personal copy {numeric}`

expect merged("Reader: Ann Lee", "Moths fly at night.") is none
expect merged("The moths flew off early.", "The copy is not yours.") is none

test "two lines both match the pattern that's merged from them" (a: List<Word>, b: List<Word>) {
  lines = ["Copy {sentence(a.first_items(30))}", "Copy {sentence(b.first_items(30))}"]
  both = Draft(lines[0]).merge(Draft(lines[1])) else return
  expect both.pattern() is some(guessed) and lines.all(line => guessed.matches(Line(line)))
}
