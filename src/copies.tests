import tasks
import server/scenarios { anonymous }
import ./scene {
  admin, clean, confirm, downloaded, first_download, for_bo, hash, moths, send_copy, sign_up,
  with_server,
}

with scenarios

test "a curator gets a file as it was sent, but not under its sender's name" {
  with_server(() => {
    ann = sign_up("ann")
    path = "/copies/{send_copy(ann, "%PDF-a\r\n\u{0}").text_at("id")}/file"
    sent = admin().get(path)
    expect sent.body == "%PDF-a\r\n\u{0}" and sent.header("content-type") == "application/pdf"
    expect sent.contains("paper.pdf") and not sent.contains("for-ann")
    expect ann.get(path).status() == 403 and anonymous().get(path).status() == 401
  })
}

test "a paper's copies are listed in pages, oldest first" {
  with_server(() => {
    curator = admin()
    ids = ["a", "b", "c"].map(file => send_copy(curator, file).text_at("id"))
    _ = send_copy(curator, "d", paper: "/papers/bats")
    first = curator.get("{moths}/copies?limit=2")
    expect first.text_at("copies.0.id") == ids[0] and first.text_at("copies.1.id") == ids[1]

    rest = curator.get("{moths}/copies?from={first.text_at("next")}")
    expect rest.int_at("copies.size") == 1 and rest.text_at("copies.0.id") == ids[2]
  })
}

test "whatever fails, an acknowledged upload is kept and a retry doesn't store it twice" {
  set_time_limit(5m)
  with_server(() => {
    curator = admin()
    replies = simulate(() => tasks.map_index(2, i => send_copy(curator, "file {i}")))
    for i, reply in replies {
      if reply.end is :status(201) {
        expect curator.get("/copies/{reply.text_at("id")}/file").body == "file {i}"
      }
    }

    for i in 0..2 {
      id = send_copy(curator, "file {i}").text_at("id")
      expect curator.get("/copies/{id}/file").body == "file {i}"
    }

    expect curator.get("{moths}/copies").int_at("copies.size") == 2
  })
}

test "a curator sees which lines hold a copy back" {
  with_server(() => {
    (ann, curator) = (sign_up("ann"), admin())
    path = "/copies/{send_copy(ann, "a", ["Moths", for_bo]).text_at("id")}/text"
    expect curator.get(path).int_at("stamps.size") == 0

    template = confirm(curator, downloaded)
    text = curator.get(path)
    expect text.text_at("pages.1") == for_bo and text.int_at("stamps.0.page") == 2
    expect text.text_at("stamps.0.line") == "Downloaded by Bo on 2026-06-01"
    expect "/templates/{text.text_at("stamps.0.template")}" == template
    expect curator.get("{moths}/copies").json_at("copies.0.is_stamped") == "true"
    expect ann.get(path).status() == 403
  })
}

test "once a curator removes the original, the next clean copy takes its place" {
  with_server(() => {
    (ann, curator) = (sign_up("ann"), admin())
    forged = "/copies/{send_copy(ann, "forged", [clean]).text_at("id")}"
    _ = send_copy(ann, "real", [clean])
    expect ann.delete(forged).status() == 403
    expect curator.delete(forged).status() == 204 and curator.delete(forged).status() == 404
    expect curator.get("{forged}/file").status() == 404
    expect anonymous().get(first_download()).body == "real"
  })
}

test "plain form changes neither a version's id nor the text that a curator sees" {
  with_server(() => {
    curator = admin()
    _ = confirm(curator, scene.confidential)
    texts = ["We \u{fb01}nd moths.", "We find moths.", "We fi\u{ad}nd moths."]
    for i, text in texts { _ = send_copy(curator, "file {i}", [text]) }
    stamp = "Con\u{fb01}dential copy for Ann"
    id = send_copy(curator, "stamped", ["{texts[0]}\n{stamp}"]).text_at("id")

    listing = anonymous().get(moths)
    expect listing.int_at("versions.size") == 3
    for i, text in texts {
      expect listing.text_at("versions.{i}.id") == hash(text.replace(" ", ""))
    }

    expect listing.int_at("versions.0.copies") == 2
    expect listing.int_at("versions.0.stamped_copies") == 1
    shown = curator.get("/copies/{id}/text")
    expect shown.text_at("pages.0") == "{texts[0]}\n{stamp}"
    expect shown.text_at("stamps.0.line") == stamp
  })
}
