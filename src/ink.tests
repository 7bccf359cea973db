fn plain(text: Str) -> Text { Ink(text).in_form(:plain) }

expect plain("\u{fb00}\u{fb01}\u{fb02}\u{fb03}\u{fb04}\u{fb05}\u{fb06}") == "fffiflffifflstst"
expect plain("a \u{0}\u{1f}\u{7f}\u{9f}\u{ad}\u{200e}\u{2060}\u{3164}\u{fe0f}\u{e0001}b") == "ab"

// Accents are composed last, so nothing that's dropped or spelled out gets in their way.
expect plain("\u{fb01}\u{301}") == "f\u{ed}"
expect plain("e\u{34f}\u{301}") == "\u{e9}"
expect plain("e\u{302}\u{ad}\u{323}") == "\u{1ec7}"

// Other look-alikes, ligatures and format characters still count.
expect plain("\u{ff21}\u{b2}\u{153}\u{133}\u{fb13}\u{600}")
  == "\u{ff21}\u{b2}\u{153}\u{133}\u{fb13}\u{600}"
