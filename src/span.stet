// The bytes of some text from `start` up to `end`.
pub data Span { start: Size, end: Size }

pub spec fn Span.has(self, at: Int) -> Bool { @start <= at < @end }

pub spec fn Span.surrounds(self, other: Span) -> Bool {
  @start <= other.start and other.end <= @end and self != other
}

// Keeps one of each span that has no other inside it.
pub fn innermost(spans: [Span]) -> List<Span> {
  claim every span: Span {
    result.has(span) == (spans.has(span) and not any other in spans { span.surrounds(other) })
  }

  var kept = List<Span>()
  for span in spans.sorted_by(span => (span.end, -span.start)) {
    if (kept.last()?.start else -1) < span.start { kept.push(span) }
  }

  kept
}

// Returns the bytes that are in none of the spans, which may overlap and come in any order.
pub fn outside(bytes: [u8], spans: [Span]) -> List<u8> {
  claim result
    == without(bytes, range_list(0, bytes.size).map(at => spans.any(span => span.has(at))))

  var kept = List<u8>(), done = 0
  for span in spans.sorted_by(span => span.start) {
    if done < span.start { kept.extend(bytes[done..span.start]) }
    done = max(done, span.end)
  }

  kept.extend(bytes[done..])
  kept
}

pub spec fn without(bytes: [u8], is_left_out: [Bool]) -> [u8] {
  if bytes.size == 0 { return [] }
  last = bytes.size - 1
  without(bytes[..last], is_left_out)
    + if is_left_out.get(last) == true { [] } else { [bytes[last]] }
}
