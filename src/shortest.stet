// Finding a pattern's shortest matches anywhere in some ink.
part of pattern

// A variable at either end of a pattern has no wording to stop at, so it takes the rest of its
// line. A date that ends a pattern stops by itself.
pub fn Pattern.reach(self) -> Reach {
  Reach {
    to_start: @opening.fixed.written.is_empty(),
    to_end: @parts.last() is some(part) and part.phrase.is_empty(),
  }
}

// Whether some match lies between `from` and `to`.
pub spec fn Pattern.occurs(self, form: Form, ink: [u8], from: Int, to: Int) -> Bool {
  any start in from..=to {
    any stop in start..=to { @spans(form, ink, start, stop) }
  }
}

pub spec fn Pattern.is_shortest(self, form: Form, ink: [u8], found: Span) -> Bool {
  opaque

  claim if result {
    found.end <= ink.size and @occurs(form, ink, found.start, found.end)
  }

  @spans(form, ink, found.start, found.end)
    and not @occurs(form, ink, found.start + 1, found.end)
    and not @occurs(form, ink, found.start, found.end - 1)
}

// Returns each match that has no other inside it, in order. They may overlap. It jumps from one
// match to the next, so a text with many openings and no ending is only read once.
pub fn Pattern.shortest_matches(self, form: Form, ink: [u8]) -> List<Span> {
  claim every found: Span { result.has(found) == @is_shortest(form, ink, found) }

  var matches = List<Span>(), from = 0
  while from <= ink.size and @first_end(form, ink, from) is some(end) {
    invariant every found: Span {
      matches.has(found) == (@is_shortest(form, ink, found) and found.start < from)
    }

    start = @last_start(form, ink, end)
    proof next_is_shortest(self, form, ink, from, Span { start, end })
    matches.push(Span { start, end })
    from = start + 1
  }

  matches
}

// The soonest that a match ends, of those that begin at `from` or later.
fn Pattern.first_end(self, form: Form, ink: [u8], from: Size) -> Size? {
  proved require from <= ink.size
  claim if result is some(end) { from <= end <= ink.size }
  claim every to: Int {
    @occurs(form, ink, from, to) == (result is some(end) and end <= to)
  }

  opening_end = (try @opening.find(form, ink, from)).1
  prove every to: Int {
    @occurs(form, ink, from, to) == ends_by(@parts, form, 0, ink, opening_end, to)
  }

  var at = opening_end
  for index in 0..@parts.size {
    invariant every to: Int {
      ends_by(@parts, form, index, ink, at, to) == ends_by(@parts, form, 0, ink, opening_end, to)
    }

    at = try find_part(@parts, form, index, ink, at)
  }

  at
}

// Whether the parts from `index` on fit the ink from `start` on, and are over by `to`.
spec fn ends_by(parts: [Part], form: Form, index: Int, ink: [u8], start: Int, to: Int) -> Bool {
  any stop in start..=to { fits(parts, form, index, ink, start, stop) }
}

// Returns the soonest that the part which begins at `start` can end.
fn find_part(parts: [Part], form: Form, index: Size, ink: [u8], start: Size) -> Size? {
  proved require index < parts.size and start <= ink.size
  claim if result is some(next) { start <= next <= ink.size }
  claim every to: Int {
    ends_by(parts, form, index, ink, start, to)
      == (result is some(next) and ends_by(parts, form, index + 1, ink, next, to))
  }

  Part { variable, phrase } = parts[index]
  (_, next) = try phrase.find(form, ink, try variable.earliest_end(ink, start))
  next
}

// The latest that a match begins, of those that are over by `to`.
fn Pattern.last_start(self, form: Form, ink: [u8], to: Size) -> Size {
  proved require to <= ink.size
  claim result <= to
  claim every from: Int { @occurs(form, ink, from, to) == (from <= result) }

  var bound = to
  for index in reverse 0..@parts.size {
    // The parts that are done fit from just the places up to `bound`.
    invariant bound <= to
      and every at in 0..=ink.size { ends_by(@parts, form, index, ink, at, to) == (at <= bound) }

    spec before = bound
    bound = @parts[index].last_start(form, ink, bound) else panic("a match ends there")
    proof part_moves_bound(@parts, form, index, ink, before, bound, to)
  }

  @opening.find_last(form, ink, bound) else panic("a match ends there")
}

spec fn Part.is_between(self, form: Form, ink: [u8], start: Int, to: Int) -> Bool {
  any end in start..=to {
    @variable.stands_for(ink, start, end)
      and any next in end..=to { @phrase.spans(form, ink, end, next) }
  }
}

fn Part.last_start(self, form: Form, ink: [u8], to: Size) -> Size? {
  proved require to <= ink.size
  claim if result is some(start) {
    start <= to and every at in 0..=ink.size { @is_between(form, ink, at, to) == (at <= start) }
  }

  end = try @phrase.find_last(form, ink, to)
  match @variable {
    :text => end
    :numeric => ink[..end].find_last_where(byte => byte.is_digit())
  }
}
