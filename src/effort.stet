// Working on a stored text, whose cost is up to whoever sent it.
import cores
import error
import tasks
import server/store
import ./state { State }
import ./transcript { Transcript }

const max_memory = 256 << 20

// Returns none if `work` runs out of CPU time or memory, or panics, and nothing else stops with it.
// It fails if the copy is gone, or the server is too busy or is shutting down.
pub fn attempt<R: Copy + Owned>(
  state: Frozen<State>,
  copy_id: Str,
  cpu: Duration,
  work: pure fn(Transcript) -> R,
) -> R? {
  limits = tasks.Limits { cpu: :total(cpu), memory: max_memory }
  done = tasks.isolated(limits: limits, () => {
    text = store.read_state(state, saved => error.found(saved.texts.get(copy_id)))
    cores.compute(() => work(text))
  }) catch tasks.StopReport(stop) {
    if stop.reason is :cpu | :memory | :panic { return none }
    fail error.unavailable()
  }

  done else fail error.unavailable()
}
