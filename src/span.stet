// The bytes of some text from `start` up to `end`.
pub data Span { start: Size, end: Size }

pub spec fn Span.has(self, at: Int) -> Bool { @start <= at < @end }

pub spec fn Span.surrounds(self, other: Span) -> Bool {
  @start <= other.start and other.end <= @end and self != other
}

// Keeps one of each span that has no other inside it.
pub fn innermost(spans: [Span]) -> List<Span> {
  claim every span: Span {
    result.has(span) == (spans.has(span) and not any other in spans { span.surrounds(other) })
  }

  var kept = List<Span>()
  for span in spans.sorted_by(span => (span.end, -span.start)) {
    if (kept.last()?.start else -1) < span.start { kept.push(span) }
  }

  kept
}
