import tasks
import server/scenarios { anonymous, becomes_true, power_loss, start }
import ./samples
import ./scene { admin, confirm, downloaded, for_ann, moths, send_copy, with_server }

test "several batches are rechecked across a power loss, and readers needn't wait" with scenarios {
  with_server(() => {
    curator = admin()
    for i in 0..=batch_copies { _ = send_copy(curator, "file {i}", [for_ann]) }

    _ = confirm(curator, downloaded)
    power_loss()
    start([])
    at_once = anonymous().get(moths)
    expect at_once.int_at("versions.0.stamped_copies") == batch_copies + 1

    expect becomes_true(1m, () => curator.get("/rechecks").int_at("copies_left") == 0)
    expect anonymous().get(moths).body == at_once.body
  })
}

test "decisions, an upload and a removal that overlap a recheck leave every finding right"
    with scenarios {
  set_time_limit(5m)
  with_server(() => {
    curator = admin()
    ids = ["a", "b"].map(file => send_copy(curator, file, [for_ann]).text_at("id"))
    template = confirm(curator, downloaded)
    simulate(only: [], () => {
      statuses = tasks.map_index(3, i => match i {
        0 => {
          expect curator.post("{template}/reject", "").status() == 200
          curator.post("{template}/confirm", "").status()
        }
        1 => send_copy(curator, "c", [for_ann]).status()
        else => curator.delete("/copies/{ids[0]}").status()
      })

      expect statuses == [200, 201, 204]
      at_once = anonymous().get(moths)
      expect at_once.int_at("versions.size") == 1
        and at_once.int_at("versions.0.stamped_copies") == 2
      expect becomes_true(1m, () => curator.get("/rechecks").int_at("copies_left") == 0)
      expect anonymous().get(moths).body == at_once.body
    })
  })
}

test "a text of 200,000 blank pages fills a batch" {
  var state = State()
  for id in ["a", "b"] {
    samples.add_copy(edit state, id, List.filled(200_000, ""))
    state.findings.put(id, Stamps { edition: -1, confirmed: [] }.examine(Transcript { pages: [] }))
  }

  expect examine_next(state).done.size == 1
}
