// These tests find every route by themselves, including any that's added later.
import server/access_test { Customer }
import server/request_search
import server/scenarios { anonymous }
import ./scene { admin, send_copy, sign_up, with_server }

with scenarios

// A contributor, with a clean and a stamped copy of a paper, and a report on the clean one.
fn set_up_contributor(name: Str) -> Customer {
  (contributor, curator) = (sign_up(name), admin())
  stamped = "{scene.clean}\nDownloaded by {name} on 3 May 2026"
  _ = send_copy(contributor, "%PDF-clean", [scene.clean, scene.clean])
  _ = send_copy(contributor, "%PDF-for {name}", [stamped, stamped])
  _ = scene.confirm(curator, scene.downloaded)
  expect send_copy(contributor, "%PDF-clean", [stamped]).status() == 409
  expect anonymous().get(scene.first_download()).body == "%PDF-clean"
  Customer {
    people: [contributor],
    staff: [curator],
    staff_only: [
      "/templates/*",
      "/copies/*",
      "/curators/*",
      "/rechecks",
      "/reports/*",
      "GET /papers/:paper*/copies",
    ],
  }
}

test "no route shows a stamped name to anyone but a curator" {
  set_time_limit(5m)

  // A paper's versions count every contributor's copies, which is what the service is for.
  access_test.run(with_server, set_up_contributor, [:shared_reply("GET /papers/:paper*")])
}

test "no sequence of requests breaks a rule" (seed: request_search.Seed) {
  set_time_limit(5m)
  request_search.run(with_server, seed, set_up_contributor)
}
