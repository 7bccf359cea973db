// Why taking each phrase where it's first found misses no shortest match.
part of pattern

proof fn part_moves_bound(
  parts: [Part],
  form: Form,
  index: Int,
  ink: [u8],
  before: Int,
  after: Int,
  to: Int,
) {
  require 0 <= index < parts.size, before <= to <= ink.size
  require every at in 0..=ink.size {
    ends_by(parts, form, index + 1, ink, at, to) == (at <= before)
  }

  require every at in 0..=ink.size {
    parts[index].is_between(form, ink, at, before) == (at <= after)
  }

  claim every at in 0..=ink.size { ends_by(parts, form, index, ink, at, to) == (at <= after) }

  prove every at in 0..=ink.size {
    ends_by(parts, form, index, ink, at, to) == parts[index].is_between(form, ink, at, before)
  }
}

proof fn next_is_shortest(pattern: Pattern, form: Form, ink: [u8], from: Int, next: Span) {
  require from <= next.start, not pattern.occurs(form, ink, from, next.end - 1)
  require pattern.occurs(form, ink, next.start, next.end),
    not pattern.occurs(form, ink, next.start + 1, next.end)
  claim every found: Span {
    if from <= found.start <= next.start {
      pattern.is_shortest(form, ink, found) == (found == next)
    }
  }
}

pub proof fn plain_pattern_is_shortest_alike(pattern: Pattern, ink: [u8], found: Span) {
  require pattern.is_plain
  claim pattern.is_shortest(:plain, ink, found) == pattern.is_shortest(:written, ink, found)

  prove every start in found.start..=found.end {
    every stop in start..=found.end {
      pattern.spans(:plain, ink, start, stop) == pattern.spans(:written, ink, start, stop)
    }
  } by {
    plain_pattern_spans_alike(pattern, ink, start, stop)
  }
}
