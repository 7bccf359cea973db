// What `without` does over a run of bytes that are all kept, or all left out.
part of span

pub proof fn run_is_kept(bytes: [u8], is_left_out: [Bool], from: Int, to: Int) {
  require 0 <= from <= to <= bytes.size, bytes.size <= is_left_out.size
  require every at in from..to { not is_left_out[at] }
  claim without(bytes[..to], is_left_out) == without(bytes[..from], is_left_out) + bytes[from..to]
  decreases to - from

  if from < to { run_is_kept(bytes, is_left_out, from, to - 1) }
}

pub proof fn run_is_left_out(bytes: [u8], is_left_out: [Bool], from: Int, to: Int) {
  require 0 <= from <= to <= bytes.size, bytes.size <= is_left_out.size
  require every at in from..to { is_left_out[at] }
  claim without(bytes[..to], is_left_out) == without(bytes[..from], is_left_out)
  decreases to - from

  if from < to { run_is_left_out(bytes, is_left_out, from, to - 1) }
}

pub proof fn without_joins(a: [u8], b: [u8], is_left_out: [Bool]) {
  require a.size + b.size <= is_left_out.size
  claim without(a + b, is_left_out) == without(a, is_left_out) + without(b, is_left_out[a.size..])
  decreases b.size

  if b.size > 0 { without_joins(a, b[..b.size - 1], is_left_out) }
}
