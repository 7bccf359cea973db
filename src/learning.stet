// Finding the lines of a new copy that may be stamps. These are only ever suggestions for curators.
import ./draft { Draft }
import ./pattern { Pattern }
import ./transcript { Line }

// This many lines at the top and at the bottom of a page are its margins.
const margin_lines = 3
const max_stamp_bytes = 400
const max_suggestions = 20

pub type Clue = repeated_margin

// A pattern, and a line that it was made from.
pub data Suggestion { pattern: Pattern, clue: Clue, line: Text }

// `lines` leaves out the stamps that are already confirmed.
pub fn suggest(lines: [Line]) -> List<Suggestion> {
  var found = List<Suggestion>()
  for line in repeated_in_margins(lines) {
    guess = Draft(line.text)
    if guess.is_personal { add(edit found, guess, :repeated_margin, line) }
  }

  found
}

// An earlier suggestion that covers the line is the better one, so the line then adds nothing.
fn add(edit found: List<Suggestion>, guess: Draft, clue: Clue, line: Line) {
  if found.size == max_suggestions or found.any(earlier => earlier.pattern.matches(line)) { return }
  if guess.pattern() is some(pattern) { found.push(Suggestion { pattern, clue, line: line.text }) }
}

fn in_margins(lines: [Line]) -> List<Line> {
  var found = List<Line>()
  for page in lines.chunks_by(line => line.page) {
    for at, line in page {
      is_at_edge = at < margin_lines or at >= page.size - margin_lines
      if is_at_edge and line.text.size <= max_stamp_bytes { found.push(line) }
    }
  }

  found
}

// Returns one of each line that's in the margins of several pages, and of at least half of them. It
// may have other numbers on each, such as the page's.
fn repeated_in_margins(lines: [Line]) -> List<Line> {
  min_pages = max(2, count_pages(lines).ceil_div(2))
  in_margins(lines).group_by(line => Draft(line.text)).filter_map((_, alike) => {
    if count_pages(alike) >= min_pages { alike[0] } else { none }
  })
}

fn count_pages(lines: [Line]) -> Int { lines.chunks_by(line => line.page).size }
