// Finding the dates that {date} stands for.
part proofs/date

import ./wording { is_date }

const small_letters = ascii_set("abcdefghijklmnopqrstuvwxyz")

// Returns where the date that begins at `start` ends. No date is the beginning of another.
pub fn end_of(ink: [u8], start: Size) -> Size? {
  proved require start <= ink.size
  claim if result is some(end) { start < end <= ink.size }
  claim every end: Int { is_date(ink, start, end) == (result == some(end)) }

  if pass_month(ink, start) is some(day) {
    return pass_digits(ink, try pass_mark(ink, try pass_number(ink, day), ','), 4)
  }

  if pass_digits(ink, start, 4) is some(dash) {
    month_end = try pass_digits(ink, try pass_mark(ink, dash, '-'), 2)
    return pass_digits(ink, try pass_mark(ink, month_end, '-'), 2)
  }

  day_end = try pass_number(ink, start)
  if ink.get(day_end) is some(mark) and mark is '/' | '.' {
    return pass_digits(ink, try pass_mark(ink, try pass_number(ink, day_end + 1), mark), 4)
  }

  pass_digits(ink, try pass_month(ink, day_end), 4)
}

fn pass_mark(ink: [u8], at: Size, mark: u8) -> Size? {
  if ink.get(at) == mark { at + 1 } else { none }
}

fn pass_digits(ink: [u8], at: Size, count: u8) -> Size? {
  if (try ink.slice(at, at + count)).all(byte => byte.is_digit()) { at + count } else { none }
}

// A day or a month, which has one digit or two.
fn pass_number(ink: [u8], at: Size) -> Size? {
  pass_digits(ink, at, 2) else pass_digits(ink, at, 1)
}

fn pass_month(ink: [u8], at: Size) -> Size? {
  if try ink.get(at) is not 'A'..='Z' { return none }
  end = ink.skip(at + 1, small_letters)
  if is_month(ink[at..end]) { end } else { none }
}

const months: List<Text> = [
  "January", "February", "March", "April", "May", "June", "July", "August", "September", "October",
  "November", "December",
]

fn is_month(word: [u8]) -> Bool {
  word.size >= 3 and months.any(name => word == name.bytes or word == name.bytes[..3])
}
