import ./samples

fn examined(pages: [Text]) -> Finding {
  pattern = samples.template(`Downloaded by {text} on {numeric}`, :confirmed).pattern
  Stamps { edition: 1, confirmed: [("t", pattern)] }.examine(Transcript { pages })
}

// This is the SHA-256 of "abc".
expect examined(["a b", "c"]).version
  == "ba7816bf8f01cfea414140de5dae2223b00361a396177a9cb410ff61f20015ad"

// Saved findings rest on this answer, which was worked out by another program. A release that
// changes it has to raise `current_method`, or old copies keep their old findings.
test "a text with every kind of spacing and line break has the finding that it always had" {
  spaces = "\t \u{a0}\u{1680}\u{2000}\u{200a}\u{200b}\u{202f}\u{205f}\u{3000}\u{feff}"
  edge = each("\n", "\r\n", "\r", "\u{b}", "\u{c}", "\u{85}", "\u{2028}", "\u{2029}")
  found =
    examined(["Zoë’s{spaces}ﬁne{edge}Downloaded{spaces}by Ann on 3 May{edge}mo\u{ad}-", "ths"])
  expect found.is_stamped
  expect found.version == "617b0ca9ab2fbc242b2f494fc82670a7ddaf393166e10a6d67bd55136e6d83f5"
}

test "a stamp is found wherever it is, and doesn't change the version" {
  clean = examined(["We caught\n12 moths.", "The end."])
  stamp = "Downloaded by Ann on 3 May"
  pages: List<Text> = match each(0..3) {
    0 => ["{stamp}\nWe caught\n12 moths.", "{stamp}\nThe end."]
    1 => ["We  caught 12\n{stamp}\nmoths. The", "end."]
    else => ["We caught\n12 moths.", "The end.", stamp]
  }

  expect not clean.is_stamped and examined(pages).is_stamped
  expect examined(pages).version == clean.version
}

test "any other difference is another version" {
  revised = each(
    "We caught\n13 moths.",
    "We caught\n12 Moths.",
    "We caught\n12 moths",
    "12 moths.\nWe caught",
    "We caught\n12 moths.\n12 moths.",
    "We caught\n12 moths.\nLicensed to Ann",
  )
  expect examined([revised]).version != examined(["We caught\n12 moths."]).version
}
