// Text without its spacing, in the two forms in which a line is matched with a template.
part proofs/ink

import unicode
import ./transcript
import ./wording { in_plain_form, is_unseen, spelled_out }

// Plain form has no spacing, controls or invisible characters. Its ligatures are spelled out, and
// its accents are composed. It's only for matching, so compare, hash and show what was written.
pub type Form = written | plain

pub spec fn Form.applied_to(self, ink: [u8]) -> [u8] {
  match self {
    :written => ink
    :plain => in_plain_form(ink)
  }
}

// Most text is in plain form already, and isn't kept twice.
pub type Ink { pub readonly written: Text, plain: Text? }
  claim (@plain else @written) == in_plain_form(@written)

pub fn Ink.new(take written: Text) -> Ink {
  claim result.written == old written

  if written.bytes.all(byte => byte is '!'..='~') {
    proof ascii_is_plain(written)
    return Ink { written, plain: none }
  }

  plain = plain_form(written)
  Ink { plain: if plain == written { none } else { plain }, written }
}

pub fn Ink.is_plain(self) -> Bool {
  claim if result { in_plain_form(@written) == @written }

  @plain is none
}

pub fn Ink.in_form(self, form: Form) -> Str {
  claim result == form.applied_to(@written)

  if form is :plain and @plain is some(plain) { plain } else { @written }
}

fn plain_form(text: Str) -> Text {
  claim result == in_plain_form(text)

  var spelled = ""
  for char in text.chars {
    invariant utf8_chars(spelled) + utf8_chars(_rest).flat_map(spelled_out)
      == utf8_chars(text).flat_map(spelled_out)

    spell_out(edit spelled, char)
  }

  proof unicode.utf8_round_trips_text(spelled)
  unicode.nfc(spelled)
}

pub fn spell_out(edit text: Text, char: Char) {
  claim utf8_chars(text) == utf8_chars(old text) + spelled_out(Int(char))

  match char {
    '\u{fb00}' => text += "ff"
    '\u{fb01}' => text += "fi"
    '\u{fb02}' => text += "fl"
    '\u{fb03}' => text += "ffi"
    '\u{fb04}' => text += "ffl"
    '\u{fb05}' | '\u{fb06}' => text += "st"
    else => if not is_dropped(char) { text.push_char(char) }
  }
}

fn is_dropped(char: Char) -> Bool {
  claim result == is_unseen(Int(char))

  is_control = char is '\u{0}'..='\u{1f}' | '\u{7f}'..='\u{9f}'
  is_control or transcript.is_spacing(char) or unicode.is_default_ignorable(char)
}
