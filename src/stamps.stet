// What the confirmed templates make of a copy's text.
import codec
import sha256
import server/store
import ./pattern { Pattern }
import ./transcript { Line }

// The confirmed templates' ids and patterns. Each change to that set has a new `edition`.
pub data Stamps { edition: Int, confirmed: List<(Text, Pattern)> }

// `version` is the SHA-256 of the text that remains once stamps and spacing are set aside.
pub type Finding {
  pub readonly edition: Int,
  pub readonly is_stamped: Bool,
  pub readonly version: Text,
}

pub Finding is store.Row

pub spec fn Stamps.describe(self, line: Line) -> Bool {
  any entry in @confirmed { entry.1.describes(line) }
}

pub fn Stamps.is_stamp(self, line: Line) -> Bool {
  claim result == @describe(line)

  @template_of(line) is not none
}

// Returns the id of the first template that the line matches.
pub fn Stamps.template_of(self, line: Line) -> Text? {
  (id, _) = try @confirmed.first_where(((_, pattern)) => pattern.matches(line))
  id
}

pub fn Stamps.remaining_lines(self, lines: [Line]) -> List<Line> {
  claim result == lines.filter(line => not @describe(line))

  lines.filter(line => not @is_stamp(line))
}

pub fn Stamps.examine(self, lines: [Line]) -> Finding {
  claim result.edition == @edition
  claim result.is_stamped == any line in lines { @describe(line) }
  claim result.version == fingerprint(lines.filter(line => not @describe(line)))

  remaining = @remaining_lines(lines)
  Finding {
    edition: @edition,
    is_stamped: remaining.size < lines.size,
    version: fingerprint(remaining),
  }
}

fn fingerprint(lines: [Line]) -> Text {
  codec.hex(sha256.sha256(lines.map(line => line.ink).join("")))
}
