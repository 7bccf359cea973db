// A part of a pattern that can only match in one way from where it begins, such as " on {date}.".
part proofs/phrase

import ./date
import ./ink { Form, Ink }
import ./wording { is_date }

// Fixed text, and then any number of dates. `dated` has the fixed text that follows each.
pub data Phrase { fixed: Ink, dated: List<Ink> }

pub fn Phrase.wording(self) -> List<Ink> { [@fixed] + @dated }

pub fn Phrase.is_empty(self) -> Bool { @fixed.written.is_empty() and @dated.is_empty() }

pub fn Phrase.is_plain(self) -> Bool { @fixed.is_plain() and @dated.all(ink => ink.is_plain()) }

// Whether ink that's in this form has the phrase from `start` to `end`.
pub spec fn Phrase.spans(self, form: Form, ink: [u8], start: Int, end: Int) -> Bool {
  opaque

  claim if result { 0 <= start <= end <= ink.size }

  fixed = form.applied_to(@fixed.written)
  appears_at(ink, fixed, start) and dates_span(@dated, form, 0, ink, start + fixed.size, end)
}

spec fn dates_span(dated: [Ink], form: Form, index: Int, ink: [u8], start: Int, end: Int) -> Bool {
  decreases dated.size - index
  claim if result and start <= ink.size { start <= end <= ink.size }

  after = dated.get(index) else return start == end
  fixed = form.applied_to(after.written)
  any cut in start..=ink.size {
    is_date(ink, start, cut)
      and appears_at(ink, fixed, cut)
      and dates_span(dated, form, index + 1, ink, cut + fixed.size, end)
  }
}

// Returns where the phrase ends, if it begins at `start`.
pub inline fn Phrase.end_of(self, form: Form, ink: [u8], start: Size) -> Size? {
  proved require start <= ink.size
  claim if result is some(end) { @spans(form, ink, start, end) }
  claim every end: Int {
    if @spans(form, ink, start, end) { result == some(end) }
  }

  fixed = @fixed.in_form(form)
  if not starts_with(ink[start..], fixed) { return none }
  if @dated.is_empty() { return start + fixed.size }
  pass_dates(@dated, form, ink, start + fixed.size)
}

fn pass_dates(dated: [Ink], form: Form, ink: [u8], start: Size) -> Size? {
  proved require start <= ink.size
  claim every end: Int {
    dates_span(dated, form, 0, ink, start, end) == (result == some(end))
  }

  var at = start
  for index, after in dated {
    invariant at <= ink.size and every end: Int {
      dates_span(dated, form, index, ink, at, end) == dates_span(dated, form, 0, ink, start, end)
    }

    (cut, fixed) = (try date.end_of(ink, at), after.in_form(form))
    if not starts_with(ink[cut..], fixed) { return none }
    at = cut + fixed.size
  }

  at
}

// Returns where the phrase first begins and ends, from `from` on. No later one ends sooner.
pub fn Phrase.find(self, form: Form, ink: [u8], from: Size) -> (Size, Size)? {
  proved require from <= ink.size
  claim if result is some((start, end)) { from <= start and @spans(form, ink, start, end) }
  claim every start in from..=ink.size {
    every end in start..=ink.size {
      if @spans(form, ink, start, end) {
        result is some(first)
          and first.0 <= start
          and first.1 <= end
          and (first.0 < start or first.1 == end)
      }
    }
  }

  // A phrase that begins with a date is tried at every byte, so look for its wording first.
  for index, after in @dated {
    if find_from(ink, after.in_form(form), from) is none {
      proof needs_its_wording(self, form, ink, from, index)
      return none
    }
  }

  var at = from
  while at <= ink.size {
    decreases ink.size + 1 - at

    start = try find_from(ink, @fixed.in_form(form), at)
    if @end_of(form, ink, start) is some(end) {
      proof phrases_keep_order(self, form, ink, start, end)
      return (start, end)
    }

    at = start + 1
  }

  none
}

// Returns where the phrase last begins, of those that are over by `to`.
pub fn Phrase.find_last(self, form: Form, ink: [u8], to: Size) -> Size? {
  proved require to <= ink.size
  claim if result is some(start) {
    any end in start..=to { @spans(form, ink, start, end) }
  }

  claim every start in 0..=to {
    every end in start..=to {
      if @spans(form, ink, start, end) { result is some(last) and start <= last }
    }
  }

  fixed = @fixed.in_form(form)
  var limit: Int = to
  while limit >= 0 {
    invariant limit <= to and every start in 0..=to {
      every end in start..=to {
        if @spans(form, ink, start, end) { start + fixed.size <= limit }
      }
    }

    start = try find_before(ink, fixed, limit)
    if @end_of(form, ink, start) is some(end) and end <= to { return start }
    limit = start + fixed.size - 1
  }

  none
}

// Whether the ink ends with the phrase, which begins at `from` or later.
pub inline fn Phrase.closes(self, form: Form, ink: [u8], from: Size) -> Bool {
  proved require from <= ink.size
  claim result == any start in from..=ink.size { @spans(form, ink, start, ink.size) }

  proof if @dated.is_empty() { fixed_text_closes(self, form, ink, from) }
  if @dated.is_empty() { return ends_with(ink[from..], @fixed.in_form(form)) }

  var at = from
  while at <= ink.size and @find(form, ink, at) is some((start, end)) {
    decreases ink.size + 1 - at

    if end == ink.size { return true }
    at = start + 1
  }

  false
}

fn find_from(ink: [u8], fixed: [u8], from: Size) -> Size? {
  proved require from <= ink.size
  claim if result is some(first) { from <= first and appears_at(ink, fixed, first) }
  claim every at in from..=ink.size {
    if appears_at(ink, fixed, at) { result is some(first) and first <= at }
  }

  from + (try ink[from..].find_bytes(fixed))
}

fn find_before(ink: [u8], fixed: [u8], to: Size) -> Size? {
  proved require to <= ink.size
  claim if result is some(last) { last + fixed.size <= to }
  claim every at in 0..=to - fixed.size {
    if appears_at(ink, fixed, at) { result is some(last) and at <= last }
  }

  ink[..to].find_last_bytes(fixed)
}

// Every line is tried against every template, and one byte settles most of those tries.
inline fn starts_with(ink: [u8], fixed: [u8]) -> Bool {
  claim result == ink.starts_with(fixed)

  fixed.is_empty() or (ink.first() == fixed.first() and ink.starts_with(fixed))
}

inline fn ends_with(ink: [u8], fixed: [u8]) -> Bool {
  claim result == ink.ends_with(fixed)

  fixed.is_empty() or (ink.last() == fixed.last() and ink.ends_with(fixed))
}
