// Why a match can't be lost by looking for a shorter one.
part of stretches

proof fn candidate_has_a_stretch(pattern: Pattern, written: [u8], outer: Span) {
  require is_candidate(pattern, written, outer), is_short(written, outer.start, outer.end)
  claim any stretch: Span { is_stretch(pattern, written, stretch) }
  decreases outer.end - outer.start

  prove every inner: Span {
    if is_candidate(pattern, written, inner) and outer.surrounds(inner) {
      any stretch: Span { is_stretch(pattern, written, stretch) }
    }
  } by {
    candidate_has_a_stretch(pattern, written, inner)
  }
}

proof fn written_match_has_a_stretch(pattern: Pattern, written: [u8], outer: Span) {
  require pattern.occurs(:written, written, outer.start, outer.end)
  require is_short(written, outer.start, outer.end)
  claim any stretch: Span { is_stretch(pattern, written, stretch) }
  decreases outer.end - outer.start

  if pattern.occurs(:written, written, outer.start + 1, outer.end) {
    inner = Span { start: outer.start + 1, end: outer.end }
    written_match_has_a_stretch(pattern, written, inner)
  } else if pattern.occurs(:written, written, outer.start, outer.end - 1) {
    inner = Span { start: outer.start, end: outer.end - 1 }
    written_match_has_a_stretch(pattern, written, inner)
  } else {
    candidate_has_a_stretch(pattern, written, outer)
  }
}

proof fn match_has_a_stretch(pattern: Pattern, written: [u8]) {
  claim if has_match(pattern, written) {
    any stretch: Span { is_stretch(pattern, written, stretch) }
  }

  prove every source: Span {
    if is_short(written, source.start, source.end)
        and (pattern.spans(:written, written, source.start, source.end)
          or is_candidate(pattern, written, source)) {
      any stretch: Span { is_stretch(pattern, written, stretch) }
    }
  } by {
    if is_candidate(pattern, written, source) {
      candidate_has_a_stretch(pattern, written, source)
    } else {
      written_match_has_a_stretch(pattern, written, source)
    }
  }
}
