// Which copy is rechecked next, for how long, and when there's nothing left to try.
//
// A text can be made to take minutes, so each try at one has a limit. A copy that awaits its
// recheck goes through these stages as its tries run out:
// - It has *overrun* after one. It waits behind the copies that have had fewer, and gets more time.
// - It's *stuck* after three. That only tells the curators of it, and it still has its last try.
// - It's *given up* after four, but just for that edition. It has one more try in each later one.
//
// The count only goes once the copy is rechecked or removed, so a costly one stays at the back. The
// rechecks end when every copy that's left is given up.
import server/store
import ./batch { max_copies }
import ./state { State }

// An ordinary paper needs a twentieth of the first.
pub const cpu_per_try: List<Duration> = [250ms, 2s, 10s, 1m]

// How many times in a row a copy's recheck has been stopped, and in which edition it last was.
pub data Overrun { tries: Size, edition: Int }

// Curators are told of it before its last try, since many such tries would keep them waiting.
pub fn Overrun.is_stuck(self) -> Bool { @tries >= cpu_per_try.size - 1 }

// The edition in which there's no use in trying again, if any.
pub fn Overrun.given_up_in(self) -> Int? {
  if @tries >= cpu_per_try.size { @edition } else { none }
}

pub data OverrunIndexes { tries: store.Index<Int>, given_up_in: store.Index<Int> }

pub OverrunIndexes is store.Indexes<Text, Overrun> {
  fn add_keys(edit self, _id: Text, overrun: Overrun) {
    @tries.add(overrun.tries)
    if overrun.given_up_in() is some(edition) { @given_up_in.add(edition) }
  }
}

// Returns a batch's worth of copies that haven't overrun, or else the one that has done so least.
pub fn next_in_line(state: State) -> List<Text> {
  var found = List<Text>()
  for row in state.findings.all_by(it => it.edition).before(state.edition) {
    if not state.overruns.has(row.key()) { found.push(row.key()) }
    if found.size == max_copies { break }
  }

  if not found.is_empty() { return found }
  for row in state.overruns.all_by(it => it.tries) {
    if row.value().given_up_in() != state.edition { return [row.key()] }
  }

  []
}

// Tests pass shorter `limits` than `cpu_per_try`.
pub fn cpu_for_next_try(state: State, copy_id: Str, limits: [Duration]) -> Duration {
  limits[min(tries_of(state, copy_id), limits.size - 1)]
}

fn tries_of(state: State, copy_id: Str) -> Size { state.overruns.get(copy_id)?.tries else 0 }

// Counts a try that was made in this edition, and ran out.
pub fn count_overrun(edit state: State, copy_id: Str, edition: Int) {
  // During the try, a curator may have removed the copy, or had it rechecked by marking it or
  // another of its paper. Nothing would then clear its overrun, and `has_work` would be misled.
  if not state.awaits_recheck(copy_id) { return }
  state.overruns.put(copy_id, Overrun { tries: tries_of(state, copy_id) + 1, edition })
}

pub fn copies_left(state: State) -> Int {
  state.findings.size() - state.findings.count_by(it => it.edition, state.edition)
}

// Comparing counts is enough, since `State.rules` only allows an overrun on a copy that's left.
pub fn has_work(state: State) -> Bool {
  copies_left(state) > state.overruns.count_by(it => it.given_up_in, state.edition)
}
