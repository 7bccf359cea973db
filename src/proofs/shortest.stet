// Why taking each phrase where it's first found misses no shortest match.
part of pattern

// The next variable can always stand for more.
proof fn sooner_is_no_worse(parts: [Part], form: Form, index: Int, ink: [u8], start: Int) {
  require 0 <= start, 0 <= index
  claim every later in start..=ink.size {
    every to: Int {
      if ends_by(parts, form, index, ink, later, to) { ends_by(parts, form, index, ink, start, to) }
    }
  }

  if index < parts.size {
    prove every later in start..=ink.size {
      every stop in later..=ink.size {
        if fits(parts, form, index, ink, later, stop) { fits(parts, form, index, ink, start, stop) }
      }
    }
  } else {
    prove fits(parts, form, index, ink, start, start)
  }
}

proof fn first_opening_will_do(
  pattern: Pattern,
  form: Form,
  ink: [u8],
  from: Int,
  first: Int,
  to: Int,
) {
  require any start in from..=ink.size { pattern.opening.spans(form, ink, start, first) }
  require every start in from..=ink.size {
    every end in start..=ink.size {
      if pattern.opening.spans(form, ink, start, end) { first <= end }
    }
  }

  claim pattern.occurs(form, ink, from, to) == ends_by(pattern.parts, form, 0, ink, first, to)

  prove every start in from..=to {
    every stop in start..=to {
      if pattern.spans(form, ink, start, stop) { ends_by(pattern.parts, form, 0, ink, first, to) }
    }
  } by {
    sooner_is_no_worse(pattern.parts, form, 0, ink, first)
  }

  prove every start in from..=ink.size {
    every stop in first..=to {
      if pattern.opening.spans(form, ink, start, first)
          and fits(pattern.parts, form, 0, ink, first, stop) {
        pattern.spans(form, ink, start, stop)
      }
    }
  }
}

proof fn parts_are_local(
  parts: [Part],
  form: Form,
  index: Int,
  ink: [u8],
  to: Int,
  start: Int,
  stop: Int,
) {
  require 0 <= start <= to, 0 <= stop <= to <= ink.size
  claim fits(parts, form, index, ink[..to], start, stop)
    == fits(parts, form, index, ink, start, stop)
  decreases parts.size - index

  if parts.get(index) is some(part) {
    prove every end in start..=to {
      part.variable.stands_for(ink[..to], start, end) == part.variable.stands_for(ink, start, end)
    }

    prove every end in start..=to {
      every next in end..=to {
        part.phrase.spans(form, ink[..to], end, next) == part.phrase.spans(form, ink, end, next)
          and fits(parts, form, index + 1, ink[..to], next, stop)
            == fits(parts, form, index + 1, ink, next, stop)
      }
    } by {
      phrase.phrase_is_local(part.phrase, form, ink, to, end, next)
      parts_are_local(parts, form, index + 1, ink, to, next, stop)
    }
  }
}

proof fn match_is_local(pattern: Pattern, form: Form, ink: [u8], to: Int, start: Int, stop: Int) {
  require 0 <= start <= stop <= to <= ink.size
  claim pattern.spans(form, ink[..to], start, stop) == pattern.spans(form, ink, start, stop)

  prove every next in start..=to {
    pattern.opening.spans(form, ink[..to], start, next)
        == pattern.opening.spans(form, ink, start, next)
      and fits(pattern.parts, form, 0, ink[..to], next, stop)
        == fits(pattern.parts, form, 0, ink, next, stop)
  } by {
    phrase.phrase_is_local(pattern.opening, form, ink, to, start, next)
    parts_are_local(pattern.parts, form, 0, ink, to, next, stop)
  }
}

proof fn matches_are_local(pattern: Pattern, form: Form, ink: [u8], from: Int, to: Int) {
  require 0 <= from <= to <= ink.size
  claim pattern.occurs(form, ink[..to], from, to) == pattern.occurs(form, ink, from, to)

  prove every start in from..=to {
    every stop in start..=to {
      pattern.spans(form, ink[..to], start, stop) == pattern.spans(form, ink, start, stop)
    }
  } by {
    match_is_local(pattern, form, ink, to, start, stop)
  }
}

proof fn next_is_shortest(pattern: Pattern, form: Form, ink: [u8], from: Int, next: Span) {
  require from <= next.start, not pattern.occurs(form, ink, from, next.end - 1)
  require pattern.occurs(form, ink, next.start, next.end),
    not pattern.occurs(form, ink, next.start + 1, next.end)
  claim every found: Span {
    if from <= found.start <= next.start {
      pattern.is_shortest(form, ink, found) == (found == next)
    }
  }

  prove pattern.spans(form, ink, next.start, next.end)
}

pub proof fn plain_pattern_is_shortest_alike(pattern: Pattern, ink: [u8], found: Span) {
  require pattern.is_plain
  claim pattern.is_shortest(:plain, ink, found) == pattern.is_shortest(:written, ink, found)

  prove every start in found.start..=found.end {
    every stop in start..=found.end {
      pattern.spans(:plain, ink, start, stop) == pattern.spans(:written, ink, start, stop)
    }
  } by {
    plain_pattern_spans_alike(pattern, ink, start, stop)
  }
}
