// What the claims mean by spacing, a line and plain form, in terms of code points. None of this is
// built, and it shares nothing with the code that's proved to agree with it.
import unicode

// Unicode's white space, U+200B and U+FEFF.
pub spec fn is_blank(code: Int) -> Bool {
  code is 0x9..=0xd | 0x20 | 0x85 | 0xa0 | 0x1680 | 0x2000..=0x200b
    or code is 0x2028 | 0x2029 | 0x202f | 0x205f | 0x3000 | 0xfeff
}

pub spec fn ends_line(code: Int) -> Bool { code is 0xa..=0xd | 0x85 | 0x2028 | 0x2029 }

pub spec fn visible(codes: [Int]) -> [Int] { codes.filter(code => not is_blank(code)) }

// A line's ink is its text without any spacing, as UTF-8.
pub spec fn ink_in(codes: [Int]) -> [u8] { unicode.utf8_of_chars(visible(codes)) }

// The ink of each line of a page that isn't blank, in order.
pub spec fn inks_on(page: [u8]) -> [[u8]] {
  utf8_chars(page).split_where(ends_line).map(line => ink_in(line)).filter(ink => ink.size > 0)
}

// Spacing, control characters and Unicode's default ignorable characters.
pub spec fn is_unseen(code: Int) -> Bool {
  is_blank(code) or code is 0..=0x1f | 0x7f..=0x9f or unicode.is_default_ignorable_spec(code)
}

// What plain form has in a character's place, before its accents are composed.
pub spec fn spelled_out(code: Int) -> [Int] {
  match code {
    0xfb00 => ['f', 'f']
    0xfb01 => ['f', 'i']
    0xfb02 => ['f', 'l']
    0xfb03 => ['f', 'f', 'i']
    0xfb04 => ['f', 'f', 'l']
    0xfb05 | 0xfb06 => ['s', 't']
    else => if is_unseen(code) { [] } else { [code] }
  }
}

pub spec fn in_plain_form(text: [u8]) -> [u8] {
  opaque
  unicode.nfc_spec(unicode.utf8_of_chars(utf8_chars(text).flat_map(spelled_out)))
}
