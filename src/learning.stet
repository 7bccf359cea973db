// Finding the lines of a new copy that may be stamps. These are only ever suggestions for curators.
import ./draft { Draft }
import ./pattern { Pattern }
import ./runs { Edge }
import ./transcript { Line }

// This many lines at the top and at the bottom of a page are its margins.
const margin_lines = 3
const max_stamp_bytes = 400
const max_suggestions = 20

// Copies that each have more lines of their own than this were extracted or laid out differently,
// or are far apart as revisions. A line's being in only one then says little.
const max_differences = 20

pub type Clue = repeated_margin | differs_between_copies | repeated_run

// A pattern, and a line or a run that it was made from.
pub data Suggestion { pattern: Pattern, clue: Clue, line: Text }

// A new copy's repeated runs, and its lines. Those leave out the stamps that are already confirmed.
pub type Survey { runs: List<Text>, sheet: Sheet }

pub fn Survey.new(lines: [Line], page_count: Int) -> Survey {
  Survey {
    runs: Edge.all.filter_map(edge => runs.repeated_run(lines, page_count, edge)),
    sheet: Sheet(lines),
  }
}

// The few lines that set a new copy apart from another of the same paper, however long that is.
pub type Comparison { ours: List<Suspect>, theirs: List<Suspect> }

pub fn Survey.compare(self, other_lines: [Line]) -> Comparison {
  other = Sheet(other_lines)
  Comparison { ours: @sheet.suspects(other), theirs: other.suspects(@sheet) }
}

// A rejected pattern is passed over, or it would take the place of a better one.
pub fn Survey.suggest(
  self,
  comparisons: [Comparison],
  is_rejected: fn(Pattern) -> Bool,
) -> List<Suggestion> {
  var found = List<Suggestion>()
  for run in @runs {
    guess = Draft.of_run(run)
    if guess.is_personal {
      add(edit found, guess, :repeated_run, Line(run), is_rejected)
    }
  }

  for Comparison { ours, theirs } in comparisons {
    add_differences(edit found, ours, theirs, is_rejected)
  }

  for guess, line in @sheet.repeated {
    if guess.is_personal { add(edit found, guess, :repeated_margin, line, is_rejected) }
  }

  found
}

// A line that only one of two copies has.
data Suspect {
  line: Line,
  guess: Draft,
  // Its words are nowhere in the other copy. If they are, that may only be broken into lines at
  // other places, but it may also have a longer stamp, as "for Anna" is to "for Ann".
  is_new: Bool,
  // It's worth suggesting even if the other copy has nothing like it.
  stands_alone: Bool,
}

fn add_differences(
  edit found: List<Suggestion>,
  ours: [Suspect],
  theirs: [Suspect],
  is_rejected: fn(Pattern) -> Bool,
) {
  for suspect in ours {
    merges = theirs.filter_map(other => {
      if suspect.is_new or other.is_new { suspect.guess.merge(other.guess) } else { none }
    })

    // Only the closest one that isn't rejected is added, since that then covers the line.
    for merged in merges.sorted_by(merged => -merged.word_count()) {
      add(edit found, merged, :differs_between_copies, suspect.line, is_rejected)
    }
  }

  for suspect in ours + theirs {
    if suspect.stands_alone {
      add(edit found, suspect.guess, :differs_between_copies, suspect.line, is_rejected)
    }
  }
}

// An earlier suggestion that covers the line is the better one, so the line then adds nothing.
fn add(
  edit found: List<Suggestion>,
  guess: Draft,
  clue: Clue,
  line: Line,
  is_rejected: fn(Pattern) -> Bool,
) {
  if found.size == max_suggestions or found.any(earlier => earlier.pattern.matches(line)) { return }
  pattern = guess.pattern(floats: clue is :repeated_run) else return
  if not is_rejected(pattern) { found.push(Suggestion { pattern, clue, line: line.text }) }
}

// One copy's lines, arranged for comparing.
type Sheet {
  ink: Text,
  distinct: Map<Text, Line>,  // by ink
  margin_inks: Set<Text>,
  repeated: Map<Draft, Line>,
}

fn Sheet.new(lines: [Line]) -> Sheet {
  margins = in_margins(lines)
  Sheet {
    ink: lines.map(line => line.ink.written).join(""),
    distinct: Map.of(lines, line => (line.ink.written, line)),
    margin_inks: Set.of(margins.map(line => line.ink.written)),
    repeated: repeated_lines(margins, count_pages(lines)),
  }
}

fn Sheet.is_close_to(self, other: Sheet) -> Bool {
  shared = @distinct.count((ink, _) => other.distinct.has(ink))
  shared > 0 and max(@distinct.size, other.distinct.size) - shared <= max_differences
}

// Picks the lines that `other` lacks and that look like stamps, and not like corrections. A line in
// the middle of a page only does if it has a reader's details.
//
// There are few: at most `max_differences`, or else the dozen that can repeat in the margins.
fn Sheet.suspects(self, other: Sheet) -> List<Suspect> {
  is_close = @is_close_to(other)
  var found = List<Suspect>()
  for ink, line in @distinct {
    if other.distinct.has(ink) or line.text.size > max_stamp_bytes { continue }
    is_in_margin = @margin_inks.has(ink)
    if not (is_close or is_in_margin) { continue }

    guess = Draft(line.text)
    is_repeated = is_in_margin and @repeated.has(guess)
    is_suspect = is_repeated or (is_close and (is_in_margin or guess.is_personal))
    if not is_suspect or found.any(earlier => earlier.guess == guess) { continue }

    is_new = not other.ink.contains(ink)
    stands_alone = is_new and (guess.is_personal or (is_close and is_repeated))
    found.push(Suspect { line, guess, is_new, stands_alone })
  }

  found
}

fn in_margins(lines: [Line]) -> List<Line> {
  var found = List<Line>()
  for page in lines.chunks_by(line => line.page) {
    for at, line in page {
      is_at_edge = at < margin_lines or at >= page.size - margin_lines
      if is_at_edge and line.text.size <= max_stamp_bytes { found.push(line) }
    }
  }

  found
}

// Returns one of each line that's in the margins of several pages, and of at least half of them. It
// may have other numbers on each, such as the page's.
fn repeated_lines(margins: [Line], page_count: Int) -> Map<Draft, Line> {
  min_pages = max(2, page_count.ceil_div(2))
  var repeated = Map<Draft, Line>()
  for guess, alike in margins.group_by(line => Draft(line.text)) {
    if count_pages(alike) >= min_pages { repeated[guess] = alike[0] }
  }

  repeated
}

fn count_pages(lines: [Line]) -> Int { lines.chunks_by(line => line.page).size }
