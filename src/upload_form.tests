import server/scenarios { anonymous }
import ./scene { moths, send_copy, send_form, sign_up, with_server }

with scenarios

test "an empty file is refused, and so are pages that are malformed or blank" {
  with_server(() => {
    ann = sign_up("ann")
    expect send_copy(ann, "").status() == 400
    for pages in ["Moths fly.", "[1]", "[]", `["", " \n"]`] {
      expect send_form(ann, "%PDF-a", pages).status() == 400
    }
  })
}

test "pages with half of a surrogate pair are refused, and nothing is stored" {
  pages = each(`["Let \udefc = 1"]`, `["x \ud835"]`, `["x \udefc\ud835"]`, `["x \ud835", "\udefc"]`)

  with_server(() => {
    expect send_form(sign_up("ann"), "%PDF-a", pages).status() == 400
    expect anonymous().get(moths).status() == 404
  })
}

test "pages that begin with a byte-order mark are refused" {
  with_server(() => {
    expect send_form(sign_up("ann"), "%PDF-a", "\u{feff}[\"Moths fly.\"]").status() == 400
  })
}

test "whole surrogate pairs and U+FFFD are text like any other" {
  with_server(() => {
    ann = sign_up("ann")
    for pages in [`["x \ud835\udefc"]`, `["x \ud835\udefd"]`, `["x \\udefc"]`, `["x \ufffd"]`] {
      expect send_form(ann, "%PDF-{pages}", pages).status() == 201
    }

    expect anonymous().get(moths).int_at("versions.size") == 4
  })
}

test "a text may have 4 MiB and 200,000 lines" {
  expect read_text("[\"{"a".repeat(4_194_300)}\"]").pages[0].size == 4_194_300
  expect read_text("[\"{"a".repeat(4_194_301)}\"]") fails error.Error { status: 413, .. }
  expect read_text("[\"a{`\n`.repeat(199_999)}\"]").pages[0].size == 200_000
  expect read_text("[\"a{`\n`.repeat(200_000)}\"]") fails error.Error { status: 413, .. }
}
