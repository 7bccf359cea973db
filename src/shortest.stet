// Finding a pattern's shortest matches anywhere in some ink.
part of pattern

// A variable at either end of a pattern has no wording to stop at, so it takes the rest of its
// line. A date that ends a pattern stops by itself.
pub fn Pattern.reach(self) -> Reach {
  Reach {
    to_start: @opening.fixed.written.is_empty(),
    to_end: @parts.last() is some(part) and part.phrase.is_empty(),
  }
}

// Whether some match lies between `from` and `to`.
pub spec fn Pattern.occurs(self, form: Form, ink: [u8], from: Int, to: Int) -> Bool {
  any start in from..=to {
    any stop in start..=to { @spans(form, ink, start, stop) }
  }
}

pub spec fn Pattern.is_shortest(self, form: Form, ink: [u8], found: Span) -> Bool {
  @spans(form, ink, found.start, found.end)
    and not @occurs(form, ink, found.start + 1, found.end)
    and not @occurs(form, ink, found.start, found.end - 1)
}

// Returns each match that has no other inside it, in order. They may overlap. It jumps from one
// match to the next, so a text with many openings and no ending is only read once.
pub fn Pattern.shortest_matches(self, form: Form, ink: [u8]) -> List<Span> {
  claim every found: Span { result.has(found) == @is_shortest(form, ink, found) }

  var matches = List<Span>(), from = 0
  while from <= ink.size and @first_end(form, ink, from) is some(end) {
    start = @last_start(form, ink, from, end)
    matches.push(Span { start, end })
    from = start + 1
  }

  matches
}

// The soonest that a match ends, of those that begin at `from` or later.
fn Pattern.first_end(self, form: Form, ink: [u8], from: Size) -> Size? {
  proved require from <= ink.size
  claim if result is some(end) { from <= end <= ink.size }
  claim every to: Int {
    @occurs(form, ink, from, to) == (result is some(end) and end <= to)
  }

  var at = (try @opening.find(form, ink, from)).1
  for Part { variable, phrase } in @parts {
    at = (try phrase.find(form, ink, try variable.earliest_end(ink, at))).1
  }

  at
}

// The latest that a match begins, of those that are over by `end`. It's a binary search.
fn Pattern.last_start(self, form: Form, ink: [u8], from: Size, end: Size) -> Size {
  proved require from <= end <= ink.size and @occurs(form, ink, from, end)
  claim from <= result <= end
  claim @occurs(form, ink, result, end) and not @occurs(form, ink, result + 1, end)

  var low = from, high = end + 1
  while high - low > 1 {
    invariant from <= low < high <= end + 1
    invariant @occurs(form, ink, low, end) and not @occurs(form, ink, high, end)

    middle = (low + high) / 2
    if @first_end(form, ink[..end], middle) is none { high = middle } else { low = middle }
  }

  low
}
