// Why examining a text a page at a time leaves the ink that's in no stamp.
part of stamps

proof fn spans_cover(detector: Detector, page: Str, found: [Stamp], spans: [Span]) {
  require every span: Span { includes(found, span) == detector.finds(page, span) }
  require spans == found.map(stamp => stamp.span)
  claim coverage(ink_on(page).size, spans) == detector.cover(page)

  prove every span: Span { spans.has(span) == detector.finds(page, span) }
}

pub proof fn clean_text_is_left(detector: Detector, text: Transcript) {
  require not detector.calls_stamped(text)
  claim detector.leaves(text.pages)
    == text.pages.flat_map(page => inks_on(page)).flat_map(ink => ink)

  prove every page in text.pages {
    without(ink_on(page), detector.cover(page)) == ink_on(page)
  } by {
    span.run_is_kept(ink_on(page), detector.cover(page), 0, ink_on(page).size)
  }

  inks_join(text.pages)
}

proof fn inks_join(pages: [Text]) {
  claim pages.flat_map(page => inks_on(page)).flat_map(ink => ink)
    == pages.flat_map(page => ink_on(page))
  decreases pages.size

  if pages.size > 0 { inks_join(pages[..pages.size - 1]) }
}
