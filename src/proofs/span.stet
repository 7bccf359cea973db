// What `without` does over a run of bytes that are all kept, or all left out.
part of span

proof fn run_is_kept(bytes: [u8], is_left_out: [Bool], from: Int, to: Int) {
  require 0 <= from <= to <= bytes.size, is_left_out.size == bytes.size
  require every at in from..to { not is_left_out[at] }
  claim without(bytes[..to], is_left_out) == without(bytes[..from], is_left_out) + bytes[from..to]
  decreases to - from

  if from < to { run_is_kept(bytes, is_left_out, from, to - 1) }
}

proof fn run_is_left_out(bytes: [u8], is_left_out: [Bool], from: Int, to: Int) {
  require 0 <= from <= to <= bytes.size, is_left_out.size == bytes.size
  require every at in from..to { is_left_out[at] }
  claim without(bytes[..to], is_left_out) == without(bytes[..from], is_left_out)
  decreases to - from

  if from < to { run_is_left_out(bytes, is_left_out, from, to - 1) }
}
