import ./recheck_order { Overrun }
import ./samples

pub fn stuck_ids(state: State) -> List<Text> { oldest_stuck(state).map(stuck => stuck.id) }

test "the oldest 100 stuck copies are listed, and none that has only had its short tries" {
  var state = State()
  for at in 0..200 {
    samples.add_copy(edit state, at.zero_pad(3))
    state.overruns.insert(at.zero_pad(3), Overrun { tries: at % 5 + 1, edition: 0 })
  }

  stuck = List
    .filled_by(200, at => at)
    .filter(at => at % 5 >= 2)
    .first_items(100)
    .map(at => at.zero_pad(3))
  expect oldest_stuck(state) == stuck.map(id => StuckCopy { id, paper: "moths" })
}
