// Why a date that begins later never ends sooner.
part of date

proof fn month_has_letters(ink: [u8], start: Int, end: Int) {
  require wording.is_month(ink, start, end)
  claim end - start >= 3 and every at in start..end { ink[at] >= 'A' }

  prove every byte in ink[start..end] { byte >= 'A' }
}

spec fn has_year_at(ink: [u8], at: Int) -> Bool {
  0 <= at
    and at + 4 <= ink.size
    and ink[at] is '0'..='9'
    and ink[at + 1] is '0'..='9'
    and ink[at + 2] is '0'..='9'
    and ink[at + 3] is '0'..='9'
}

// Only its year has four digits in a row.
proof fn has_one_year(ink: [u8], start: Int, end: Int) {
  require is_date(ink, start, end)
  claim 0 <= start and start + 4 < end <= ink.size
  claim (has_year_at(ink, end - 4) and every at in start..end - 4 { not has_year_at(ink, at) })
    or (end == start + 10
      and has_year_at(ink, start)
      and every at in start + 1..=end - 4 { not has_year_at(ink, at) })

  prove every cut in start..end {
    if wording.is_month(ink, cut, end - 4) {
      end - 4 - cut >= 3 and every at in cut..end - 4 { ink[at] >= 'A' }
    }
  } by {
    month_has_letters(ink, cut, end - 4)
  }

  prove every cut in start..end {
    if wording.is_month(ink, start, cut) {
      cut - start >= 3 and every at in start..cut { ink[at] >= 'A' }
    }
  } by {
    month_has_letters(ink, start, cut)
  }
}

pub proof fn dates_keep_order(ink: [u8], start: Int, end: Int, later_start: Int, later_end: Int) {
  require is_date(ink, start, end), is_date(ink, later_start, later_end), start <= later_start
  claim end <= later_end

  has_one_year(ink, start, end)
  has_one_year(ink, later_start, later_end)
}
