// What the searches rely on: where a phrase can end, what it needs, and when its form matters.
part of phrase

proof fn dates_keep_order(
  dated: [Ink],
  form: Form,
  index: Int,
  ink: [u8],
  start: Int,
  end: Int,
  later_start: Int,
  later_end: Int,
) {
  require dates_span(dated, form, index, ink, start, end), start <= later_start
  require dates_span(dated, form, index, ink, later_start, later_end)
  claim end <= later_end
  decreases dated.size - index

  if dated.get(index) is some(after) {
    size = form.applied_to(after.written).size
    prove every cut in start..=ink.size {
      every later in later_start..=ink.size {
        if is_date(ink, start, cut)
            and is_date(ink, later_start, later)
            and dates_span(dated, form, index + 1, ink, cut + size, end)
            and dates_span(dated, form, index + 1, ink, later + size, later_end) {
          end <= later_end
        }
      }
    } by {
      date.dates_keep_order(ink, start, cut, later_start, later)
      dates_keep_order(dated, form, index + 1, ink, cut + size, end, later + size, later_end)
    }
  }
}

proof fn phrases_keep_order(phrase: Phrase, form: Form, ink: [u8], start: Int, end: Int) {
  require phrase.spans(form, ink, start, end)
  claim every later in start..=ink.size {
    every stop in later..=ink.size {
      if phrase.spans(form, ink, later, stop) { end <= stop }
    }
  }

  size = form.applied_to(phrase.fixed.written).size
  prove every later in start..=ink.size {
    every stop in later..=ink.size {
      if phrase.spans(form, ink, later, stop) { end <= stop }
    }
  } by {
    dates_keep_order(phrase.dated, form, 0, ink, start + size, end, later + size, stop)
  }
}

proof fn wording_appears(
  dated: [Ink],
  form: Form,
  index: Int,
  ink: [u8],
  start: Int,
  end: Int,
  wanted: Int,
) {
  require dates_span(dated, form, index, ink, start, end), 0 <= index <= wanted < dated.size
  claim any at in start..=ink.size { appears_at(ink, form.applied_to(dated[wanted].written), at) }
  decreases dated.size - index

  size = form.applied_to(dated[index].written).size
  if index < wanted {
    prove every cut in start..=ink.size {
      if dates_span(dated, form, index + 1, ink, cut + size, end) {
        any at in start..=ink.size { appears_at(ink, form.applied_to(dated[wanted].written), at) }
      }
    } by {
      wording_appears(dated, form, index + 1, ink, cut + size, end, wanted)
    }
  }
}

proof fn needs_its_wording(phrase: Phrase, form: Form, ink: [u8], from: Int, wanted: Int) {
  require 0 <= wanted < phrase.dated.size
  require every at in from..=ink.size {
    not appears_at(ink, form.applied_to(phrase.dated[wanted].written), at)
  }

  claim every start in from..=ink.size {
    every end in start..=ink.size { not phrase.spans(form, ink, start, end) }
  }

  size = form.applied_to(phrase.fixed.written).size
  prove every start in from..=ink.size {
    every end in start..=ink.size { not phrase.spans(form, ink, start, end) }
  } by {
    if phrase.spans(form, ink, start, end) {
      wording_appears(phrase.dated, form, 0, ink, start + size, end, wanted)
    }
  }
}

proof fn plain_dates_span_alike(dated: [Ink], index: Int, ink: [u8], start: Int, end: Int) {
  require every after in dated { Form.plain.applied_to(after.written) == after.written }
  claim dates_span(dated, :plain, index, ink, start, end)
    == dates_span(dated, :written, index, ink, start, end)
  decreases dated.size - index

  if dated.get(index) is some(after) {
    size = after.written.size
    prove every cut in start..=ink.size {
      dates_span(dated, :plain, index + 1, ink, cut + size, end)
        == dates_span(dated, :written, index + 1, ink, cut + size, end)
    } by {
      plain_dates_span_alike(dated, index + 1, ink, cut + size, end)
    }
  }
}

pub proof fn plain_phrase_spans_alike(phrase: Phrase, ink: [u8], start: Int, end: Int) {
  require phrase.is_plain()
  claim phrase.spans(:plain, ink, start, end) == phrase.spans(:written, ink, start, end)

  plain_dates_span_alike(phrase.dated, 0, ink, start + phrase.fixed.written.size, end)
}

proof fn fixed_text_closes(phrase: Phrase, form: Form, ink: [u8], from: Int) {
  require phrase.dated.size == 0, 0 <= from <= ink.size
  claim ink[from..].ends_with(form.applied_to(phrase.fixed.written))
    == any start in from..=ink.size { phrase.spans(form, ink, start, ink.size) }

  fixed = form.applied_to(phrase.fixed.written)
  prove if ink[from..].ends_with(fixed) { phrase.spans(form, ink, ink.size - fixed.size, ink.size) }
}
