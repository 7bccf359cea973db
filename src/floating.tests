// Scenes with stamps that wrap, or share a line with the paper.
import server/scenarios { Reply, TestClient, anonymous, kill, start }
import ./scene {
  admin, column, confirm, first_download, floating, hash, items, moths, reject_at, send_copy,
  with_server,
}

with scenarios

// Sends the pages with a file of their own, and returns what a curator is shown of them.
fn send_and_show(curator: TestClient, pages: [Text], paper: Str = moths) -> Reply {
  id = send_copy(curator, pages.join("|"), pages, paper).text_at("id")
  curator.get("/copies/{id}/text")
}

fn stamp_lines(shown: Reply) -> List<Text> { column(shown, "stamps", "line") }

// Each version's number of copies, and how many of them are stamped.
fn counts(paper: Str = moths) -> List<(Int, Int)> {
  listing = anonymous().get(paper)
  items(listing, "versions").map(at => {
    (listing.int_at("{at}.copies"), listing.int_at("{at}.stamped_copies"))
  })
}

test "a stamp is held back wherever its lines break, until its template is rejected" {
  with_server(() => {
    curator = admin()
    template = confirm(curator, floating)
    wrapped = send_and_show(curator, ["Moths fly.\nDownloaded by Ann Lee\non 3 May 2026"])
    _ = send_and_show(curator, ["Moths fly. Downloaded by Bo on September 14, 2026"])
    _ = send_and_show(curator, ["Moths Down\u{ad}loaded by Cy on 2026-05-\n03 fly."])
    expect counts() == [(3, 3)]
    refusal = anonymous().get(first_download())
    expect refusal.status() == 404 and refusal.text_at("error") == "no_clean_copy"
    expect stamp_lines(wrapped) == ["Downloaded by Ann Lee\non 3 May 2026"]
    expect wrapped.int_at("stamps.0.page") == 1
    expect "/templates/{wrapped.text_at("stamps.0.template")}" == template

    _ = send_and_show(curator, ["Moths fly."])
    expect counts() == [(4, 3)] and anonymous().get(first_download()).body == "Moths fly."

    reject_at(curator, template)
    expect counts() == [(1, 0), (1, 0), (1, 0), (1, 0)]
    expect not anonymous().get(moths).contains("null")
  })
}

test "text on a stamp's own line still counts" {
  with_server(() => {
    curator = admin()
    _ = confirm(curator, floating)
    for dose in [5, 50] {
      _ = send_and_show(curator, ["Downloaded by Ann on 3 May 2026 The dose is {dose} mg."])
    }

    _ = send_and_show(curator, ["The dose is 5 mg."])
    expect counts() == [(2, 1), (1, 1)]
    expect anonymous().get(first_download()).body == "The dose is 5 mg."

    _ = send_and_show(
      curator,
      ["Downloaded by moths. Downloaded by Ann on 3/5/2026 12"],
      "/papers/bats",
    )
    _ = send_and_show(curator, ["Downloaded by moths. 12"], "/papers/bats")
    expect counts("/papers/bats") == [(2, 1)]
    expect anonymous().get("/papers/bats").text_at("versions.0.original.sha256")
      == hash("Downloaded by moths. 12")
  })
}

test "a stretch has at most 500 code points, is on one page, and needs its whole date" {
  with_server(() => {
    curator = admin()
    _ = confirm(curator, floating)
    for pages in [
      ["x Downloaded by {"a".repeat(478)} on 3 May 2026"],
      ["Downloaded by {"a".repeat(479)} on 3 May 2026"],
      ["x Downloaded by {"a".repeat(479)} on 3 May 2026"],
      ["x Downloaded by Ann on 3 may 2026"],
      ["x Downloaded by Ann on 3 May 26"],
    ] {
      _ = send_and_show(curator, pages)
    }

    _ = send_and_show(curator, ["Downloaded by Ann", "on 3 May 2026"])
    expect counts() == [(1, 1), (1, 1), (1, 0), (1, 0), (1, 0), (1, 0)]
  })
}

test "stamps reach to their lines' edges, may overlap, and aren't found in what remains" {
  with_server(() => {
    curator = admin()
    for source in [`{numeric} Licensed to {text}`, "Private copy", "copy for Ann"] {
      _ = confirm(curator, `{anywhere}` + source)
    }

    expect stamp_lines(send_and_show(curator, ["Moths\nISSN 1467, Licensed\nto Bo Li\nfly."]))
      == ["ISSN 1467, Licensed\nto Bo Li"]
    expect stamp_lines(send_and_show(curator, ["Moths Private copy for Ann fly."]))
      == ["Private copy", "copy for Ann"]
    _ = send_and_show(curator, ["Moths fly."])
    expect counts() == [(3, 2)]

    _ = send_and_show(curator, ["Private Private copy copy"])
    expect counts() == [(3, 2), (1, 1)]
    expect anonymous().get(moths).text_at("versions.1.id") == hash("Privatecopy")
  })
}

test "a report has a floating stamp as it was sent" {
  with_server(() => {
    curator = admin()
    _ = confirm(curator, floating)
    _ = send_copy(curator, "F", ["Moths fly."])
    refusal = send_copy(curator, "F", ["Moths Downloaded by Ann\non 3 Sep 2026 fly."])
    expect refusal.status() == 409 and refusal.text_at("error") == "other_text"
    listed = curator.get("/reports")
    expect listed.int_at("reports.size") == 1
    expect listed.text_at("reports.0.line") == "Downloaded by Ann\non 3 Sep 2026"
  })
}

test "a template that doesn't float needs a whole line, and one that does applies at once" {
  with_server(() => {
    curator = admin()
    _ = confirm(curator, `Downloaded by {text} on {date}`)
    id = send_copy(curator, "a", ["Moths fly.\nDownloaded by Ann on 3.5.2026"]).text_at("id")
    _ = send_and_show(curator, ["Moths fly. Downloaded by Ann on 3.5.2026"])
    _ = send_and_show(curator, ["Downloaded by Ann on 3.5.2026 Moths fly."])
    expect counts() == [(1, 1), (1, 0), (1, 0)]

    _ = confirm(curator, floating)
    for _ in 0..2 {
      expect counts() == [(3, 3)]
      expect anonymous().get(moths).json_at("versions.0.original") == "null"
      expect stamp_lines(curator.get("/copies/{id}/text")) == ["Downloaded by Ann on 3.5.2026"]
      kill()
      start([])
    }
  })
}

test "a line that begins as a stamp and ends in another date is set aside whole" {
  with_server(() => {
    curator = admin()
    _ = confirm(curator, floating)
    _ = send_copy(curator, "A", ["Moths fly."])
    line = "Downloaded by Bob on 3 May 2026 It was stopped on 9 June 2025"
    _ = send_copy(curator, "B", ["Moths fly.\n{line}"])
    expect counts() == [(2, 1)] and anonymous().get(first_download()).body == "A"
  })
}

test "a stamp begins late if the reader's name has its first word" {
  with_server(() => {
    curator = admin()
    _ = confirm(curator, `{anywhere}For {text} on {date}`)
    shown = send_and_show(curator, ["Moths fly. For Ann Ford on 3 May 2026"])
    expect stamp_lines(shown) == ["Ford on 3 May 2026"]
    listing = anonymous().get(moths)
    expect listing.json_at("versions.0.original") == "null"
    expect column(listing, "versions", "id") == [hash("Mothsfly.ForAnn")]
  })
}
