// Why a date that begins later never ends sooner: only its year has four digits in a row.
part of date

pub proof fn dates_keep_order(ink: [u8], start: Int, end: Int, later_start: Int, later_end: Int) {
  require is_date(ink, start, end), is_date(ink, later_start, later_end), start <= later_start
  claim end <= later_end
}
