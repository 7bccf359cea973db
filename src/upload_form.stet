// Reading the form that a contributor sends a copy in.
import error
import json
import multipart
import ./state { FileKind }
import ./transcript { Transcript }

const max_text_bytes = 4 << 20
const max_lines = 200_000

pub data UploadForm { file: [u8], kind: FileKind, text: Transcript }

pub fn read(form: multipart.Form) -> UploadForm {
  sent = form.file("file") else fail error.bad_request("the form has no file called \"file\"")
  pages = form.fields.get("pages") else fail error.bad_request("the form has no field \"pages\"")
  error.check(not sent.content.is_empty(), "the file is empty")
  kind: FileKind = if sent.content.starts_with("%PDF-") { :pdf } else { :other }
  UploadForm { file: sent.content, kind, text: read_text(pages) }
}

fn read_text(pages_json: Str) -> Transcript {
  if pages_json.size > max_text_bytes { fail error.new(413, "\"pages\" is over 4 MiB") }
  pages = json.try_decode<List<Text>>(pages_json)
  text = Transcript { pages: error.check_field("pages", pages, "must be a JSON array of strings") }

  // Neither reader is enough by itself. The strict one lets in a byte-order mark. The other reads
  // half of a surrogate pair as U+FFFD, which would make different texts alike.
  _ = json.decode_strict<List<Text>>(pages_json) catch _ {
    fail error.bad_request("\"pages\" has half of a surrogate pair")
  }

  if text.line_count() > max_lines { fail error.new(413, "the text has over 200,000 lines") }

  // A copy with no text would pass for clean, whatever is stamped on it.
  has_text = text.pages.any(page => not transcript.ink_of(page).is_empty())
  error.check(has_text, "the pages have no text", code: "no_text")
  text
}
