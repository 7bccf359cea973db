// The name that the citation index has for a paper, such as a DOI.
import error
import server/http

// DOIs ignore case, so an id is only ever held in lower case.
pub type PaperId = Text where is_paper_id(it)

fn is_paper_id(text: Str) -> Bool {
  1 <= text.size <= 300 and text.bytes.all(byte => byte is '!'..='~' and byte is not 'A'..='Z')
}

pub fn from_path(segment: http.WithSlashes) -> PaperId {
  id = PaperId.of(segment.text.lower_ascii())
  error.check_field("paper", id, "must be 1 to 300 ASCII characters, with no spaces")
}
