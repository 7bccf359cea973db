// Guessing which parts of a line vary from reader to reader. The guesses know English wording, and
// a wrong one only costs a curator a rejection.
import diff
import ./date
import ./pattern { Pattern, Variable }
import ./transcript

// A `date` has the punctuation before and after it.
type Token = word(Text) | variable(Variable) | date(Text, Text)

// `is_personal` says that the line seems to name someone, or to have a full date, a time or an
// address.
pub type Draft { tokens: List<Token> = [], pub readonly is_personal: Bool = false }

pub fn Draft.new(line: Str) -> Draft {
  words = transcript.words_of(line)
  var draft = Draft {}, is_in_name = false
  for at, word in words {
    if has_digit(word) or is_date_word(words, at) or words_after_names.has(bare_lower(word)) {
      is_in_name = false
    }

    if is_in_name or word.has('@') {
      draft.push(:variable(:text))
      draft.is_personal = true
    } else if has_digit(word) or is_date_word(words, at) {
      draft.push(:variable(:numeric))
      if is_digit_groups(word) or is_month_of_full_date(words, at) { draft.is_personal = true }
    } else {
      draft.push(:word(word))
    }

    is_in_name = if is_in_name { not ends_sentence(word) } else { introduces_name(words, at) }
  }

  draft
}

// The same guess, except that a date at the end is {date}, which won't swallow the text after it.
pub fn Draft.of_run(run: Str) -> Draft {
  (words, whole) = (transcript.words_of(run), Draft(run))
  for at in reverse 0..words.size {
    ending = as_date(words[at..].join("")) else continue
    var draft = Draft(words[..at].join(" "))

    // A weekday varies, but without its date it has no digit.
    if at > 0 and is_date_word(words, at - 1) and draft.tokens.last() is some(:word(_)) {
      _ = draft.tokens.pop()
      draft.push(:variable(:text))
    }

    draft.push(ending)
    draft.is_personal = whole.is_personal
    return draft
  }

  whole
}

fn as_date(ink: Str) -> Token? {
  start = ink.bytes.skip(0, punctuation)
  end = try date.end_of(ink, start)
  if ink.bytes.skip(end, punctuation) == ink.size { :date(ink[..start], ink[end..]) } else { none }
}

// Neighboring variables of one kind are a single variable.
fn Draft.push(edit self, take token: Token) {
  if token is :word(_) or @tokens.last() != token { @tokens.push(token) }
}

// Keeps what the two have in common, and puts a variable wherever they differ. Returns none if they
// share less than a third of the longer one, and so are hardly the same stamp.
pub fn Draft.merge(self, other: Draft) -> Draft? {
  var merged = Draft { is_personal: @is_personal or other.is_personal }, shared = 0
  for change in diff.items(@tokens, other.tokens) {
    match change {
      :same(at, _) => {
        merged.push(@tokens[at])
        shared += 1
      }
      :removed(_) | :added(_) => merged.push(:variable(:text))
    }
  }

  is_alike = merged.word_count() > 0 and 3 * shared >= max(@tokens.size, other.tokens.size)
  if is_alike { merged } else { none }
}

pub fn Draft.word_count(self) -> Int { @tokens.count(token => token is :word(_)) }

// Returns none if the line has no fixed wording.
pub fn Draft.pattern(self, floats: Bool = false) -> Pattern? {
  written = @tokens.map(token => match token {
    :word(word) => pattern.escape(word)
    :variable(variable) => variable.written()
    :date(before, after) => before + pattern.date_variable + after
  })

  Pattern.read((if floats { pattern.anywhere } else { "" }) + written.join(" "))
}

const digits = ascii_set("0123456789")
const punctuation = ascii_set(".,:;()[]")
const separators = ascii_set("-/:.")
const words_after_names: List<Text> = ["on", "at", "from", "via"]

const months: List<Text> = [
  "january", "february", "march", "april", "may", "june", "july", "august", "september", "october",
  "november", "december",
]

const weekdays: List<Text> = [
  "monday", "tuesday", "wednesday", "thursday", "friday", "saturday", "sunday",
]

// The word in lower case, without the punctuation around it.
fn bare_lower(word: Str) -> Text { word.trim_chars(punctuation).lower_ascii() }

fn has_digit(word: Str) -> Bool { word.bytes.any(byte => byte.is_digit()) }

// An e-mail address isn't one, even if it has a digit.
fn is_number_at(words: [Str], at: Int) -> Bool {
  words.get(at) is some(word) and has_digit(word) and not word.has('@')
}

// An initial or a title, such as "J." or "Prof.", doesn't end one.
fn ends_sentence(word: Str) -> Bool {
  word.ends_with(".") and word.char_count() > 3 and bare_lower(word) != "prof"
}

// As in "Downloaded by", "Licensed to" or "Prepared for".
fn introduces_name(words: [Str], at: Size) -> Bool {
  match bare_lower(words[at]) {
    "by" => true
    "to" | "for" => at > 0 and bare_lower(words[at - 1]).ends_with("ed")
    else => false
  }
}

fn abbreviates_one_of(names: [Text], word: Str) -> Bool {
  short = bare_lower(word)
  short.size >= 3 and names.any(name => name.starts_with(short))
}

// A month, a weekday, AM or PM, next to a number.
fn is_date_word(words: [Str], at: Size) -> Bool {
  word = words[at]
  (is_number_at(words, at - 1) or is_number_at(words, at + 1))
    and (abbreviates_one_of(months, word)
      or abbreviates_one_of(weekdays, word)
      or bare_lower(word) is "am" | "pm")
}

// As in "3 May 2026" or "May 3, 2026", but not a volume and its issue, as in "12 (May 2026)".
fn is_month_of_full_date(words: [Str], at: Size) -> Bool {
  if not abbreviates_one_of(months, words[at]) or not is_number_at(words, at + 1) { return false }
  follows_day = at > 0 and starts_with_day(words[at - 1]) and not words[at].starts_with("(")
  follows_day or starts_with_day(words[at + 1])
}

fn starts_with_day(word: Str) -> Bool { bare_lower(word).bytes.skip(0, digits) is 1 | 2 }

// As in 2026-05-03, 5/3/26, 10:15:02 or 192.0.2.7, but not a DOI or a range of pages.
fn is_digit_groups(word: Str) -> Bool {
  groups = word.trim_chars(punctuation).split_in(separators).list()
  groups.size >= 3 and groups.all(group => group.size <= 4 and group.to_u64() is not none)
}
