// How a copy's recheck is put off when it takes too long, so that it can't hold up the others.
import server/store

// Every copy gets one of these tries before any gets the next. An ordinary paper needs a twentieth
// of the first.
const cpu_per_try: List<Duration> = [250ms, 2s, 10s, 1m]

// How many times in a row a copy's recheck has been stopped, and in which edition it last was.
pub data Overrun { tries: Size, edition: Int }

// The count goes on from one edition to the next, so a costly copy stays at the back of the line.
pub fn cpu_after(tries: Size) -> Duration { cpu_per_try[min(tries, cpu_per_try.size - 1)] }

// Curators are told of it before its last try, since many such tries would keep them waiting.
pub fn Overrun.is_stuck(self) -> Bool { @tries >= cpu_per_try.size - 1 }

// The edition in which there's no use in trying again, if any.
pub fn Overrun.given_up_in(self) -> Int? {
  if @tries >= cpu_per_try.size { @edition } else { none }
}

pub data OverrunIndexes { tries: store.Index<Int>, given_up_in: store.Index<Int> }

pub OverrunIndexes is store.Indexes<Text, Overrun> {
  fn add_keys(edit self, _id: Text, overrun: Overrun) {
    @tries.add(overrun.tries)
    if overrun.given_up_in() is some(edition) { @given_up_in.add(edition) }
  }
}
