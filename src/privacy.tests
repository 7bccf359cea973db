// Each scene is played in two worlds, whose stamps say different things. Afterwards a reader and a
// contributor try every route, and have to be sent the same bytes in both.
import server/scenarios { Reply, TestClient, anonymous, checkpoint, wait }
import server/two_worlds
import ./scene {
  admin, clean, confirm, downloaded, first_download, moths, send_copy, sign_up, with_server,
}

with scenarios

// The made-up uploads would send Ann's very file again, and that does tell (the last test). So Bo
// makes his uploads in each scene, where their replies are compared too.
const upload_route = "POST /papers/:paper*/copies"

fn send_stamped(contributor: TestClient, stamp: Str, sender: Str = "ann") -> Reply {
  send_copy(contributor, "%PDF-{sender}: {stamp}", ["{clean}\n{stamp}", stamp])
}

// These need arguments that two_worlds can't find by itself.
fn try_other_routes(edit worlds: two_worlds.Worlds, contributor: TestClient) {
  for outsider in [contributor, anonymous()] { _ = outsider.delete("/reports/1") }
  worlds.also_get([moths, first_download()])
}

test "nobody but a curator can tell whom a confirmed stamp names" {
  set_time_limit(5m)
  has_clean_copy = each(false, true)
  two_worlds.run(
    with_server,
    worlds => {
      (ann, bo, curator) = (sign_up("ann"), sign_up("bo"), admin())
      _ = confirm(curator, downloaded)
      _ = worlds.secretly_either(
        owner: curator,
        outsiders: [bo, anonymous()],
        () => send_stamped(ann, "Downloaded by Ann Lee on 3 May 2026"),
        () => send_stamped(ann, "Downloaded by Zoë van der Berg on 2026-06-01"),
      )

      _ = send_stamped(bo, "Downloaded by Ann Lee on 3 May 2026", sender: "bo")
      if has_clean_copy { _ = send_copy(bo, "%PDF-clean", [clean]) }
      try_other_routes(edit worlds, bo)
    },
    except: [upload_route],
  )
}

test "nobody but a curator can tell what a floating stamp says, or where it is" {
  set_time_limit(5m)
  two_worlds.run(
    with_server,
    worlds => {
      (ann, bo, curator) = (sign_up("ann"), sign_up("bo"), admin())
      _ = confirm(curator, scene.floating)
      _ = worlds.secretly_either(
        owner: curator,
        outsiders: [bo, anonymous()],
        () => send_copy(ann, "%PDF-Ann", ["Moths Downloaded by Ann\nLee on 3 May 2026 fly."]),
        () => send_copy(ann, "%PDF-for Zoë", ["Moths fly. Downloaded by Zoë on 2026-06-01"]),
      )

      _ = send_copy(bo, "%PDF-clean", ["Moths fly."])
      try_other_routes(edit worlds, bo)
    },
    except: [upload_route],
  )
}

// The guess at this stamp keeps its reader's name, and stays among the proposals after a curator
// has confirmed a better one. Bo's upload leads to the same guess in just one of the worlds.
test "a contributor can't tell whether a name is among the proposals" {
  set_time_limit(5m)
  two_worlds.run(
    with_server,
    worlds => {
      (ann, bo, curator) = (sign_up("ann"), sign_up("bo"), admin())
      _ = worlds.secretly_either(
        owner: curator,
        outsiders: [bo, anonymous()],
        () => send_stamped(ann, "Ann Lee, saved 2026-05-03 (v2)"),
        () => send_stamped(ann, "Cy Chan, saved 2026-05-03 (v2)"),
      )

      _ = confirm(curator, `{text}, saved {numeric} (v2)`)
      guess = "Ann Lee, saved 2026-01-01"
      expect send_copy(bo, "%PDF-guess", [guess, guess], paper: "/papers/bats").status() == 201
      expect send_copy(bo, "%PDF-next", [clean]).status() == 201
      try_other_routes(edit worlds, bo)
    },
    except: [upload_route],
  )
}

// Bo's second refusal saves a report in just one of the worlds.
test "nobody but a curator can tell that there's a report, not even its sender" {
  set_time_limit(5m)
  sends_again = each(false, true)
  two_worlds.run(
    with_server,
    worlds => {
      (ann, bo, curator) = (sign_up("ann"), sign_up("bo"), admin())
      _ = confirm(curator, downloaded)
      _ = send_copy(ann, "%PDF-a", [clean])
      _ = worlds.secretly_either(
        owner: curator,
        outsiders: [ann, bo, anonymous()],
        () => send_copy(bo, "%PDF-a", [scene.for_ann]),
        () => send_copy(bo, "%PDF-a", ["Moths fly."]),
      )

      // Saving takes time, and an id shows when it was made, so both worlds go on a second later.
      began = checkpoint().at
      if sends_again {
        expect send_copy(bo, "%PDF-a", [scene.for_bo]).status() == 409
      }

      wait(1s - Duration.from_ms(checkpoint().at - began))
      expect send_copy(bo, "%PDF-next", [clean]).status() == 201
      try_other_routes(edit worlds, bo)
    },
    except: [upload_route],
  )
}

test "sending a stamped file's very bytes shows that it's stored, and no more" {
  with_server(() => {
    (ann, bo, stamp) = (sign_up("ann"), sign_up("bo"), "Downloaded by Ann Lee on 3 May 2026")
    _ = confirm(admin(), downloaded)
    _ = send_stamped(ann, stamp)
    expect send_stamped(bo, stamp, sender: "ann ").status() == 201
    expect send_stamped(bo, stamp).status() == 200

    // Neither refusal gives the stored text or paper.
    for paper in [moths, "/papers/bats"] {
      refusal = send_copy(bo, "%PDF-ann: {stamp}", [clean], paper)
      expect refusal.status() == 409
        and not refusal.contains("Ann")
        and not refusal.contains("moths")
    }
  })
}
