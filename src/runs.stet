// Finding the words that most of a copy's pages end or begin with, wherever their lines break.
import ./stretches
import ./transcript { Line }

pub type Edge = end | start

// Returns the longest run of words that's at this edge of more than half of the pages, and of at
// least two. Returns none if it's too long to be a stamp, or is one whole line on each of them.
pub fn repeated_run(lines: [Line], page_count: Int, edge: Edge) -> Text? {
  min_pages = max(2, page_count / 2 + 1)
  pages = lines.chunks_by(line => line.page)
  if pages.size < min_pages { return none }

  // Sorting puts the pages with a run side by side, so if they're most, the middle one has it.
  inks = pages.map(page => ink_from(page, edge))
  middle = inks.sorted()[inks.size / 2]
  shared = inks.map(ink => ink.common_prefix(middle).size)

  // How many pages have a run with each size of ink.
  var counts = List.filled(middle.size + 1, u32(0))
  for at, page in pages {
    var size = 0
    for word in words_from(page, edge, shared[at]) {
      size += word.size
      counts[size] += 1
    }
  }

  longest = try counts.find_last_where(count => count >= min_pages)
  if longest > 4 * stretches.max_chars { return none }

  var spellings = List<Text>(), is_whole_line = true
  for at, page in pages {
    var words = words_from(page, edge, min(longest, shared[at]))
    if words.sum(word => word.size) < longest { continue }
    if edge is :end { words.reverse() }
    spellings.push(words.join(" "))
    if line_from(page, edge, 0).ink.written.size != longest { is_whole_line = false }
  }

  // A page may break a line inside a word, so take the usual spelling, or else the least broken.
  (run, _) = try spellings
    .group_by(spelling => spelling)
    .map((spelling, same) => (spelling, same.size))
    .max_by(((spelling, count)) => (count, -spelling.size))
  if is_whole_line or transcript.ink_of(run).char_count() > stretches.max_chars {
    none
  } else {
    run
  }
}

fn line_from(page: [Line], edge: Edge, count: Size) -> read Line {
  page[if edge is :start { count } else { page.size - 1 - count }]
}

// The page's ink, from this edge inward.
fn ink_from(page: [Line], edge: Edge) -> List<u8> {
  var ink = page.map(line => line.ink.written).join("").into_bytes()
  if edge is :end { ink.reverse() }
  ink
}

// As many of the page's words as fit in `max_bytes`, from this edge inward.
fn words_from(page: [Line], edge: Edge, max_bytes: Int) -> List<Str> {
  var found = List<Str>(), room = max_bytes
  for count in 0..page.size {
    var words = transcript.words_of(line_from(page, edge, count).text)
    if edge is :end { words.reverse() }
    for word in words {
      room -= word.size
      if room < 0 { return found }
      found.push(word)
    }
  }

  found
}
