// Why examining a text a page at a time leaves the ink that's in no stamp.
part of stamps

proof fn spans_cover(stamps: Stamps, page: Str, found: [Stamp], spans: [Span]) {
  require every span: Span { includes(found, span) == stamps.describe(page, span) }
  require spans == found.map(stamp => stamp.span)
  claim coverage(ink_on(page).size, spans) == stamps.cover(page)

  prove every span: Span { spans.has(span) == stamps.describe(page, span) }
}
