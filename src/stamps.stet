// What the confirmed templates make of a copy's text.
import codec
import sha256
import server/store
import ./pattern { Pattern }
import ./transcript { inks_of, Line }

// Add 1 whenever a release changes what `examine` finds in any text, so that it rechecks the stored
// copies. Method 0 only matched lines as they were written.
pub const current_method = 1

// The confirmed templates' ids and patterns. Each change to that set has a new `edition`.
pub data Stamps { edition: Int, confirmed: List<(Text, Pattern)> }

// `version` is the SHA-256 of the text that remains once stamps and spacing are set aside.
pub type Finding {
  pub readonly edition: Int,
  pub readonly is_stamped: Bool,
  pub readonly version: Text,
}

pub Finding is store.Row

pub spec fn Stamps.describe(self, ink: [u8]) -> Bool {
  any entry in @confirmed { entry.1.describes(ink) }
}

// The id of the version that's made of these lines, wherever they were broken.
pub spec fn version_id(inks: [[u8]]) -> Text {
  codec.hex_of(sha256.sha256_of(inks.flat_map(ink => ink)))
}

// Whether this is what they make of a text whose lines have these inks.
pub spec fn Stamps.find(self, inks: [[u8]], finding: Finding) -> Bool {
  finding.edition == @edition
    and finding.is_stamped == (any ink in inks { @describe(ink) })
    and finding.version == version_id(inks.filter(ink => not @describe(ink)))
}

pub fn Stamps.is_stamp(self, line: Line) -> Bool {
  claim result == @describe(line.ink.written)

  @template_of(line) is not none
}

// Returns the id of the first template that the line matches.
pub fn Stamps.template_of(self, line: Line) -> Text? {
  (id, _) = try @confirmed.first_where(((_, pattern)) => pattern.matches(line))
  id
}

pub fn Stamps.remaining_lines(self, lines: [Line]) -> List<Line> {
  claim inks_of(result) == inks_of(lines).filter(ink => not @describe(ink))

  lines.filter(line => not @is_stamp(line))
}

pub fn Stamps.examine(self, lines: [Line]) -> Finding {
  claim @find(inks_of(lines), result)

  remaining = @remaining_lines(lines)
  Finding {
    edition: @edition,
    is_stamped: remaining.size < lines.size,
    version: fingerprint(remaining),
  }
}

fn fingerprint(lines: [Line]) -> Text {
  claim result == version_id(inks_of(lines))

  inks = lines.map(line => line.ink.written)
  proof joins_end_to_end(inks_of(lines))
  codec.hex(sha256.sha256(inks.join("")))
}

proof fn joins_end_to_end(inks: [[u8]]) { claim inks.join("") == inks.flat_map(ink => ink) }
