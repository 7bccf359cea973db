// What the claims mean by spacing, a line and plain form, in terms of code points. None of this is
// built, and it shares nothing with the code that's proved to agree with it.
import unicode
import unicode/forms

// Unicode's white space, U+200B and U+FEFF.
pub spec fn is_blank(code: Int) -> Bool {
  code is 0x9..=0xd | 0x20 | 0x85 | 0xa0 | 0x1680 | 0x2000..=0x200b
    or code is 0x2028 | 0x2029 | 0x202f | 0x205f | 0x3000 | 0xfeff
}

pub spec fn ends_line(code: Int) -> Bool { code is 0xa..=0xd | 0x85 | 0x2028 | 0x2029 }

pub spec fn visible(codes: [Int]) -> [Int] { codes.filter(code => not is_blank(code)) }

// A line's ink is its text without any spacing, as UTF-8.
pub spec fn ink_in(codes: [Int]) -> [u8] { unicode.utf8_of_chars(visible(codes)) }

// The ink of each line of a page that isn't blank, in order.
pub spec fn inks_on(page: [u8]) -> [[u8]] {
  utf8_chars(page).split_where(ends_line).map(line => ink_in(line)).filter(ink => ink.size > 0)
}

pub spec fn ink_on(page: [u8]) -> [u8] { inks_on(page).flat_map(ink => ink) }

// Where a page's first `count` lines end in its ink.
pub spec fn line_edge(page: [u8], count: Int) -> Int {
  inks_on(page).first_items(count).sum(ink => ink.size)
}

// Spacing, control characters and Unicode's default ignorable characters.
pub spec fn is_unseen(code: Int) -> Bool {
  is_blank(code) or code is 0..=0x1f | 0x7f..=0x9f or unicode.is_default_ignorable_spec(code)
}

// What plain form has in a character's place, before its accents are composed.
pub spec fn spelled_out(code: Int) -> [Int] {
  match code {
    0xfb00 => ['f', 'f']
    0xfb01 => ['f', 'i']
    0xfb02 => ['f', 'l']
    0xfb03 => ['f', 'f', 'i']
    0xfb04 => ['f', 'f', 'l']
    0xfb05 | 0xfb06 => ['s', 't']
    else => if is_unseen(code) { [] } else { [code] }
  }
}

pub spec fn in_plain_form(text: [u8]) -> [u8] {
  opaque
  unicode.nfc_spec(unicode.utf8_of_chars(utf8_chars(text).flat_map(spelled_out)))
}

// How many letters and accents a character stands for in plain form.
pub spec fn count_pieces(code: Int) -> Int {
  opaque

  claim result >= 0

  forms.normalize_spec(:nfd, spelled_out(code)).size
}

// How many pieces the characters have that begin before the byte `at`.
pub spec fn pieces_before(text: [u8], at: Int) -> Int {
  if at <= 0 or at > text.size { return 0 }
  last = at - 1
  pieces_before(text, last)
    + if utf8_whole(text, last) { count_pieces(utf8_point(text, last)) } else { 0 }
}

// Whether the character that begins at `at` has the piece with this index.
pub spec fn holds_piece(text: [u8], at: Int, piece: Int) -> Bool {
  0 <= at < text.size and pieces_before(text, at) <= piece < pieces_before(text, at + 1)
}

// Whether the ink from `start` to `end` is written like one of 3May2026, May3,2026, 3/5/2026,
// 3.5.2026 and 2026-05-03.
pub spec fn is_date(ink: [u8], start: Int, end: Int) -> Bool {
  opaque
  year = end - 4
  ends_in_year = are_digits(ink, year, end) and any cut in start..year {
    (is_number(ink, start, cut) and is_month(ink, cut, year))
      or (is_month(ink, start, cut) and is_number(ink, cut, year - 1) and ink[year - 1] == ',')
      or (is_number(ink, start, cut)
        and is_number(ink, cut + 1, year - 1)
        and ink[cut] is '/' | '.'
        and ink[year - 1] == ink[cut])
  }

  begins_with_year = end == start + 10
    and are_digits(ink, start, start + 4)
    and are_digits(ink, start + 5, start + 7)
    and are_digits(ink, start + 8, end)
    and ink[start + 4] == '-'
    and ink[start + 7] == '-'
  ends_in_year or begins_with_year
}

pub spec fn are_digits(ink: [u8], start: Int, end: Int) -> Bool {
  0 <= start <= end <= ink.size and every at in start..end { ink[at] is '0'..='9' }
}

pub spec fn is_number(ink: [u8], start: Int, end: Int) -> Bool {
  end - start is 1 | 2 and are_digits(ink, start, end)
}

pub spec fn is_month(ink: [u8], start: Int, end: Int) -> Bool {
  0 <= start <= end <= ink.size and is_month_name(ink[start..end])
}

pub spec fn is_month_name(word: [u8]) -> Bool {
  opaque
  word is "Jan" | "Feb" | "Mar" | "Apr" | "May" | "Jun" | "Jul" | "Aug" | "Sep" | "Oct" | "Nov"
      | "Dec"
    or word is "January" | "February" | "March" | "April" | "June" | "July" | "August"
    or word is "September" | "October" | "November" | "December"
}
