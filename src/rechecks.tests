import server/scenarios { anonymous, becomes_true, power_loss, start }
import ./scene { admin, confirm, downloaded, for_ann, moths, send_copy, with_server }

test "several batches are rechecked across a power loss, and readers needn't wait" with scenarios {
  with_server(() => {
    curator = admin()
    for i in 0..=batch_copies { _ = send_copy(curator, "file {i}", [for_ann]) }

    _ = confirm(curator, downloaded)
    power_loss()
    start([])
    at_once = anonymous().get(moths)
    expect at_once.int_at("versions.0.stamped_copies") == batch_copies + 1

    expect becomes_true(1m, () => curator.get("/rechecks").int_at("copies_left") == 0)
    expect anonymous().get(moths).body == at_once.body
  })
}
