import ./transcript { Transcript }

fn run_of(pages: [Text], edge: Edge = :end) -> Text? {
  repeated_run(Transcript { pages }.lines(), pages.size, edge)
}

expect run_of(["Ants dig. For Ann\nLee", "Bees hum.\nFor  Ann Lee\n"]) == "For Ann Lee"
expect run_of(["For Ann\nLee Ants dig.", "For Ann Lee Bees hum."], :start) == "For Ann Lee"
expect run_of(["a on 2026-05-\n03", "b on 2026-05-03"]) == "on 2026-05-03"

test "a run is the longest that more than half of the pages have, and at least two" {
  expect run_of(["a x y z", "b y z", "c x y z"]) == "x y z"
  expect run_of(["a x y z", "b y z", "c x y z", "d z"]) == "y z"
  expect run_of(["a y z", "b y z", "c", ""]) is none
  expect run_of(["a y z"]) is none
}

test "a run that's exactly one whole line on each of its pages is left to the margins" {
  expect run_of(["a\ny z", "b\n y z ", "c z"]) is none
  expect run_of(["a\ny z", "b y z"]) == "y z"
  expect run_of(["a\ny\nz", "b\ny\nz"]) == "y z"
}

test "a run of over 500 code points isn't cut down to fit" {
  count = each(250, 251, 2_000)
  run = "ëë ".repeat(count)
  expect run_of(["a {run}", "b {run}"]) == if count == 250 { some("{run.trim()}") } else { none }
}

// Each of these ends and begins like another.
type Word = a | aba | b | bcb
type Words = List<Word> where 1 <= it.size <= 4
type Pages = List<Words> where it.size <= 6

test "the run is the one that trying every page's finds" (pages: Pages) {
  edge = each(Edge.all)

  // The dot keeps two runs of words from having the same ink, and x keeps a run from being a line.
  texts = pages.map(words => words.map(word => "{word.name}.").join(" "))
  var longest: Text? = none
  for words in pages {
    for size in 1..=words.size {
      kept = if edge is :end { words.last_items(size) } else { words.first_items(size) }
      count = pages.count(other => if edge is :end {
        other.ends_with(kept)
      } else {
        other.starts_with(kept)
      })

      run = kept.map(word => "{word.name}.").join(" ")
      if count >= 2 and 2 * count > pages.size and run.size > (longest?.size else 0) {
        longest = run
      }
    }
  }

  sent = List.filled_by(texts.size, at => if edge is :end {
    "x{at} {texts[at]}"
  } else {
    "{texts[at]} x{at}"
  })

  expect run_of(sent, edge) == longest
}
