// What one character adds to a text's ink.
part of cuts

proof fn encoding_joins(a: [Int], b: [Int]) {
  claim unicode.utf8_of_chars(a + b) == unicode.utf8_of_chars(a) + unicode.utf8_of_chars(b)
  decreases b.size

  if b.size > 0 { encoding_joins(a, b[..b.size - 1]) }
}

proof fn ink_joins(a: [Int], b: [Int]) {
  claim ink_in(a + b) == ink_in(a) + ink_in(b)

  encoding_joins(wording.visible(a), wording.visible(b))
}

// Whether the ink from `at` on is that of these code points.
spec fn ends_with_ink(ink: [u8], at: Int, codes: [Int]) -> Bool {
  0 <= at <= ink.size and ink[at..] == ink_in(codes)
}

proof fn pass_char(ink: [u8], at: Int, codes: [Int], char: Char) {
  require ends_with_ink(ink, at, codes), codes.size > 0, codes[0] == Int(char)

  spec size = if is_blank(Int(char)) { 0 } else { Int(char.utf8_size()) }
  claim ends_with_ink(ink, at + size, codes[1..]) and ink[at..at + size] == ink_in([Int(char)])

  ink_joins([Int(char)], codes[1..])
}
