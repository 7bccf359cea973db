import ./transcript { Transcript }

// A paper whose pages have eight lines of their own between a head and a foot, in which PAGE stands
// for the page's number.
fn paper(foot: Str, pages: Int = 3) -> List<Text> {
  List.filled_by(pages, page => {
    body = List.filled_by(8, line => "Finding {page}.{line} is about moths.").join("\n")
    "Journal of Moths 12 (2026) PAGE\n{body}\n{foot}".replace("PAGE", "{page + 1}")
  })
}

fn suggested(pages: [Text]) -> List<Text> {
  suggest(Transcript { pages }.lines()).map(found => "{found.pattern}")
}

const stamp = "Downloaded by Ann Lee on 3 May 2026"

expect suggested(paper("")) == []
expect suggested(paper(stamp)) == [`Downloaded by {text} on {numeric}`]
expect suggested(paper("Page PAGE, licensed to Ann Lee")) == [`Page {numeric} licensed to {text}`]

test "a line isn't a repeated margin if it's on one page, on few, or in their middles" {
  expect suggested(paper(stamp, pages: 1)) == []
  expect suggested(paper(stamp, pages: 2) + paper("", pages: 3)) == []
  expect suggested(paper("{stamp}\nOne\nTwo\nThree")) == []
}
