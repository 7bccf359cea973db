import server/scenarios { anonymous }
import ./scene {
  admin, clean, confirm, downloaded, for_ann, for_bo, moths, reject_at, send_copy, sign_up,
  with_server,
}

with scenarios

test "confirming a template groups the copies that differ only in it, and rejecting it parts them" {
  with_server(() => {
    (ann, curator) = (sign_up("ann"), admin())
    sent = [for_ann, for_bo, clean, "We caught 13 moths."].map(text => send_copy(ann, text, [text]))
    _ = scene.propose(curator, downloaded)
    apart = anonymous().get(moths)
    expect apart.int_at("versions.size") == 4

    template = confirm(curator, downloaded)
    paper = anonymous().get(moths)
    expect paper.int_at("versions.size") == 2 and not paper.contains("Ann")
    expect paper.int_at("versions.0.copies") == 3 and paper.int_at("versions.0.stamped_copies") == 2
    expect paper.text_at("versions.0.original.sha256") == sent[2].text_at("sha256")
    expect paper.text_at("versions.1.original.sha256") == sent[3].text_at("sha256")

    reject_at(curator, template)
    expect anonymous().get(moths).body == apart.body
  })
}

test "papers are kept apart, even if their text is the same" {
  with_server(() => {
    ann = sign_up("ann")
    _ = send_copy(ann, "a", [clean], paper: "/papers/bats")
    expect anonymous().get(moths).status() == 404
    _ = send_copy(ann, "b", [clean])
    expect anonymous().get(moths).int_at("versions.0.copies") == 1
  })
}

test "a paper's id has at most 300 characters, all ASCII" {
  with_server(() => {
    ann = sign_up("ann")
    for (id, status) in [("a".repeat(300), 201), ("a".repeat(301), 400), ("%C3%A9", 400)] {
      expect send_copy(ann, id, paper: "/papers/{id}").status() == status
    }
  })
}

test "a paper whose id ends in /copies is only listed in capitals" {
  with_server(() => {
    expect send_copy(sign_up("ann"), "F", paper: "/papers/10.1%2Fcopies").status() == 201
    expect anonymous().get("/papers/10.1%2Fcopies").status() == 400
    listing = anonymous().get("/papers/10.1%2FCOPIES")
    expect listing.status() == 200 and listing.text_at("paper") == "10.1/copies"
    expect listing.int_at("versions.size") == 1
  })
}
