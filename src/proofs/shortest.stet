// Why taking each phrase where it's first found misses no shortest match.
part of pattern

// The next variable can always stand for more.
proof fn sooner_is_no_worse(parts: [Part], form: Form, index: Int, ink: [u8], start: Int) {
  require 0 <= start, 0 <= index
  claim every later in start..=ink.size {
    every to: Int {
      if ends_by(parts, form, index, ink, later, to) { ends_by(parts, form, index, ink, start, to) }
    }
  }

  if index < parts.size {
    prove every later in start..=ink.size {
      every stop in later..=ink.size {
        if fits(parts, form, index, ink, later, stop) { fits(parts, form, index, ink, start, stop) }
      }
    }
  } else {
    prove fits(parts, form, index, ink, start, start)
  }
}

proof fn first_opening_will_do(
  pattern: Pattern,
  form: Form,
  ink: [u8],
  from: Int,
  first: Int,
  to: Int,
) {
  require any start in from..=ink.size { pattern.opening.spans(form, ink, start, first) }
  require every start in from..=ink.size {
    every end in start..=ink.size {
      if pattern.opening.spans(form, ink, start, end) { first <= end }
    }
  }

  claim pattern.occurs(form, ink, from, to) == ends_by(pattern.parts, form, 0, ink, first, to)

  prove every start in from..=to {
    every stop in start..=to {
      if pattern.spans(form, ink, start, stop) { ends_by(pattern.parts, form, 0, ink, first, to) }
    }
  } by {
    sooner_is_no_worse(pattern.parts, form, 0, ink, first)
  }

  prove every start in from..=ink.size {
    every stop in first..=to {
      if pattern.opening.spans(form, ink, start, first)
          and fits(pattern.parts, form, 0, ink, first, stop) {
        pattern.spans(form, ink, start, stop)
      }
    }
  }
}

proof fn part_moves_bound(
  parts: [Part],
  form: Form,
  index: Int,
  ink: [u8],
  before: Int,
  after: Int,
  to: Int,
) {
  require 0 <= index < parts.size, before <= to <= ink.size
  require every at in 0..=ink.size {
    ends_by(parts, form, index + 1, ink, at, to) == (at <= before)
  }

  require every at in 0..=ink.size {
    parts[index].is_between(form, ink, at, before) == (at <= after)
  }

  claim every at in 0..=ink.size { ends_by(parts, form, index, ink, at, to) == (at <= after) }

  prove every at in 0..=ink.size {
    ends_by(parts, form, index, ink, at, to) == parts[index].is_between(form, ink, at, before)
  }
}

proof fn last_opening_will_do(
  pattern: Pattern,
  form: Form,
  ink: [u8],
  from: Int,
  bound: Int,
  to: Int,
) {
  require to <= ink.size
  require every at in 0..=ink.size {
    ends_by(pattern.parts, form, 0, ink, at, to) == (at <= bound)
  }

  claim pattern.occurs(form, ink, from, to) == any start in from..=ink.size {
    any end in start..=bound { pattern.opening.spans(form, ink, start, end) }
  }

  prove every start in from..=ink.size {
    every end in start..=bound {
      if pattern.opening.spans(form, ink, start, end) { pattern.occurs(form, ink, from, to) }
    }
  } by {
    prove ends_by(pattern.parts, form, 0, ink, end, to)
    prove every stop in end..=to {
      if fits(pattern.parts, form, 0, ink, end, stop) { pattern.spans(form, ink, start, stop) }
    }
  }
}

proof fn next_is_shortest(pattern: Pattern, form: Form, ink: [u8], from: Int, next: Span) {
  require from <= next.start, not pattern.occurs(form, ink, from, next.end - 1)
  require pattern.occurs(form, ink, next.start, next.end),
    not pattern.occurs(form, ink, next.start + 1, next.end)
  claim every found: Span {
    if from <= found.start <= next.start {
      pattern.is_shortest(form, ink, found) == (found == next)
    }
  }

  prove pattern.spans(form, ink, next.start, next.end)
}

pub proof fn plain_pattern_is_shortest_alike(pattern: Pattern, ink: [u8], found: Span) {
  require pattern.is_plain
  claim pattern.is_shortest(:plain, ink, found) == pattern.is_shortest(:written, ink, found)

  prove every start in found.start..=found.end {
    every stop in start..=found.end {
      pattern.spans(:plain, ink, start, stop) == pattern.spans(:written, ink, start, stop)
    }
  } by {
    plain_pattern_spans_alike(pattern, ink, start, stop)
  }
}
