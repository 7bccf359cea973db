fn is_match(source: Str, line: Str) -> Bool {
  (Pattern.read(source) else panic("it isn't a pattern")).matches(Line(line))
}

const ends_with_period = `Downloaded by {text} on {numeric}.`

expect is_match(ends_with_period, "Downloaded by Zoë Monk on 3 March 2026.")
expect is_match(ends_with_period, "  Down loaded by\tAnn on2026-03-03 .")
expect is_match(ends_with_period, "Downloaded by on 2026-03-03.")
expect not is_match(ends_with_period, "Downloaded by millions of people.")
expect not is_match(ends_with_period, "It was Downloaded by Ann on 3 March.")
expect not is_match(ends_with_period, "Downloaded by Ann on 3 March. Moths fly")
expect is_match("For personal use only", "For personal  use only")
expect not is_match("For personal use only", "For personal use only.")
expect is_match(`Copy {{{numeric}}`, `Copy {17}`)
expect not is_match(`Copy {{text}`, "Copy 17")

const telecharge = "T\u{e9}l\u{e9}charg\u{e9} par \{text} le \{numeric}"

expect is_match(telecharge, "Te\u{301}le\u{301}charge\u{301} par Ann le 3 mai")
expect is_match(telecharge, "Te\u{ad}\u{301}l\u{e9}charg\u{e9} par Ann le 3 mai")
expect is_match(telecharge, "Te \u{301}l\u{e9}charg\u{e9} par Ann le 3 mai")
expect not is_match(telecharge, "Telecharge par Ann le 3 mai")
expect not is_match(telecharge, "t\u{e9}l\u{e9}charg\u{e9} par Ann le 3 mai")
expect is_match("O\u{fb03}cial copy for \{text}", "Official copy for Ann")
expect is_match(`Cafe{text}`, "Cafe\u{301} Ann")  // only as it's written
expect not is_match(`Cafe{text}`, "Caf\u{e9} Ann")

const dated = `Downloaded by {text} on {date}`

expect is_match(dated, "Downloaded by Ann on September 14, 2026")
expect is_match(dated, "Downloaded by Ann on 3 May 2026 on 4.5.2026")
expect is_match(dated, "Downloaded by Ann on 2026\u{ad}-05-03")
expect not is_match(dated, "Downloaded by Ann on 3.5.2026 Moths fly.")
expect not is_match(dated, "Downloaded by Ann on 3 May 2026 12")
expect is_match(`{date} to {date}: {text}`, "3/5/2026 to May 4, 2026: Ann")
expect is_match(`Copy {{date}`, `Copy {date}`)
expect Pattern.read(`{date} - {text}`) is none

test "a pattern needs wording of its own, known variables and a single line" {
  source = each("", " ", `{text}`, `{numeric} - {text}`, `By {name}`, `By {text`, `By {`, "By\nAnn")
  expect Pattern.read(source) is none
}

test "\{anywhere} only comes first, and needs five letters in plain form" {
  for source in [`{anywhere}Copy f{text}`, " \{anywhere} Co\u{fb03}", `{anywhere}By{date}Ann`] {
    expect Pattern.read(source)?.floats == true
  }

  for source in [
    `{anywhere}`,
    `{anywhere}Copy 17`,
    `{anywhere}{anywhere}Private`,
    `{date}{anywhere}Private`,
    `Private{anywhere}`,
    "\{anywhere}\u{1112}\u{1161}\u{11ab}by",
  ] {
    expect Pattern.read(source) is none
  }
}

expect Pattern.read(`{{anywhere}Private`)?.floats == false
expect is_match(`{anywhere}Private copy`, "Private copy")
expect Pattern.read("a".repeat(1_000)) is not none
expect Pattern.read("a".repeat(1_001)) is none
expect Pattern.read(`By  {text} .`)?.key() == Pattern.read(`By {text}.`)?.key()
expect Pattern.read("O\u{fb03}cial")?.key() != Pattern.read("Official")?.key()

// Tries every length for each variable. Here * is {text}, # is {numeric} and @ is {date}.
fn slow_match(symbols: Str, line: Str) -> Bool {
  if symbols.is_empty() { return line.is_empty() }
  for cut in 0..=line.size {
    fits = match symbols[0] {
      '*' => true
      '#' => line[..cut].has('1')
      '@' => line[..cut] is "1.1.1111" | "11.1.1111" | "1.11.1111" | "11.11.1111"
      else => line[..cut] == symbols[..1]
    }

    if fits and slow_match(symbols[1..], line[cut..]) { return true }
  }

  false
}

fn all_texts(letters: Str, max_size: Int) -> List<Text> {
  var texts: List<Text> = [""]
  if max_size == 0 { return texts }
  for rest in all_texts(letters, max_size - 1) {
    for letter in letters.chars { texts.push("{letter}{rest}") }
  }

  texts
}

test "every short pattern matches the lines that a search of all splits finds" {
  lines = all_texts("ab1", 5)
  for symbols in all_texts("ab1*#", 4) {
    if not symbols.has('a') { continue }
    source = symbols.replace("*", `{text}`).replace("#", `{numeric}`)
    for line in lines { expect is_match(source, line) == slow_match(symbols, line) }
  }
}

// These lines have dates that overlap, and others that lack a digit.
test "so does every short pattern with a date" {
  lines = all_texts("a1D", 4).map(line => line.replace("D", ".1.1111"))
  for symbols in all_texts("a1*#@", 4) {
    if not symbols.has('a') or not symbols.has('@') { continue }
    source = symbols.replace("*", `{text}`).replace("#", `{numeric}`).replace("@", `{date}`)
    for line in lines { expect is_match(source, line) == slow_match(symbols, line) }
  }
}

// Fixed text that a pattern has to escape, or that looks like a variable.
table Fixed | text: Str {
  nothing   | ""
  word      | "Zoë"
  spaced    | " on\u{a0}"
  opening   | `{`
  closing   | `}`
  lookalike | `{text}`
}

test "every pattern with a letter is read, and matches a line that fills it in" (
  pieces: List<(Fixed, Variable?)>,
) {
  var source = "By", line = "By"
  for (fixed, variable) in pieces.first_items(40) {
    source += escape(fixed.text) + (variable?.written() else "")
    line += fixed.text + if variable is none { "" } else { `{no. 7}` }
  }

  expect is_match(source, line)
}
