// The two forms in which a line is matched with a template.
import ./wording { in_plain_form }

pub type Form = written | plain

pub spec fn Form.applied_to(self, ink: [u8]) -> [u8] {
  match self {
    :written => ink
    :plain => in_plain_form(ink)
  }
}
