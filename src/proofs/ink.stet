// Why visible ASCII is in plain form already.
part of ink

proof fn ascii_is_plain(text: [u8]) {
  require every byte in text { byte is '!'..='~' }
  claim in_plain_form(text) == text

  ascii_is_spelled_out(text)
  unicode.utf8_round_trips_text(text)
}

proof fn ascii_is_spelled_out(text: [u8]) {
  require every byte in text { byte is '!'..='~' }
  claim utf8_chars(text).flat_map(spelled_out) == utf8_chars(text)
  decreases text.size

  if text.size > 0 { ascii_is_spelled_out(text[1..]) }
}
