// Runs of bytes, which may overlap.
part proofs/span

pub data Span { start: Size, end: Size } where start <= end

pub spec fn Span.has(self, at: Int) -> Bool { @start <= at < @end }

pub spec fn Span.surrounds(self, other: Span) -> Bool {
  @start <= other.start and other.end <= @end and self != other
}

// Keeps one of each span that has no other inside it.
pub fn innermost(spans: [Span]) -> List<Span> {
  claim every span: Span {
    result.has(span) == (spans.has(span) and not any other in spans { span.surrounds(other) })
  }

  sorted = spans.sorted_by(span => (span.end, -span.start))
  prove every span: Span { sorted.has(span) == spans.has(span) }
  var kept = List<Span>(), last_start = -1
  for at, span in sorted {
    invariant every i in 0..at { sorted[i].start <= last_start }
    invariant last_start == -1 or any i in 0..at { sorted[i].start == last_start }
    invariant every each in kept {
      sorted.has(each) and every other in sorted { not each.surrounds(other) }
    }

    invariant every i in 0..at {
      kept.has(sorted[i]) or any other in sorted { sorted[i].surrounds(other) }
    }

    if last_start < span.start {
      kept.push(span)
      last_start = span.start
    }
  }

  kept
}

// Says of each of `size` bytes whether it's in a span.
pub spec fn coverage(size: Int, spans: [Span]) -> [Bool] {
  range_list(0, size).map(at => any span in spans { span.has(at) })
}

// Takes linear time after its sort, however much the spans overlap.
pub fn mask(size: Size, spans: [Span]) -> List<Bool> {
  require every span in spans { span.end <= size }
  claim result == coverage(size, spans)

  sorted = spans.sorted_by(span => span.start)
  var is_covered = List<Bool>()
  is_covered.reserve(size)
  for done, span in sorted {
    invariant is_covered.size <= size
    invariant every i in 0..done { sorted[i].end <= is_covered.size }
    invariant every at in 0..is_covered.size {
      is_covered[at] == any each in sorted { each.has(at) }
    }

    is_covered.grow_to(span.start, false)
    is_covered.grow_to(span.end, true)
  }

  is_covered.grow_to(size, false)
  is_covered
}

pub spec fn without(bytes: [u8], is_left_out: [Bool]) -> [u8] {
  if bytes.size == 0 { return [] }
  last = bytes.size - 1
  without(bytes[..last], is_left_out)
    + if is_left_out.get(last) == true { [] } else { [bytes[last]] }
}

// Returns the bytes that are in none of the spans, which may come in any order.
pub fn outside(bytes: [u8], spans: [Span]) -> List<u8> {
  require every span in spans { span.end <= bytes.size }
  claim result == without(bytes, coverage(bytes.size, spans))

  sorted = spans.sorted_by(span => span.start)
  spec covered = coverage(bytes.size, spans)
  prove every at in 0..bytes.size {
    covered[at] == any span in sorted { span.has(at) }
  }

  var kept = List<u8>(), done = 0
  for span in sorted {
    invariant kept == without(bytes[..done], covered)

    if done < span.start {
      proof run_is_kept(bytes, covered, done, span.start)
      kept.extend(bytes[done..span.start])
      done = span.start
    }

    proof if done < span.end { run_is_left_out(bytes, covered, done, span.end) }
    done = max(done, span.end)
  }

  proof run_is_kept(bytes, covered, done, bytes.size)
  kept.extend(bytes[done..])
  kept
}
