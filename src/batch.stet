// Copies that have been examined again outside any change, and whose findings one change saves.
import ./stamps { Detector, Finding }
import ./state { State }
import ./transcript { Transcript }

pub const max_copies = 200
const max_text_bytes = 1 << 20

pub data Recheck { copy_id: Text, text: Transcript, finding: Finding }

pub fn Recheck.new(detector: Detector, copy_id: Str, text: Transcript) -> Recheck {
  claim detector.agrees_with(result.text, result.finding)

  Recheck { copy_id, text, finding: detector.examine(text) }
}

pub type Batch {
  pub readonly detector: Detector,
  pub readonly done: List<Recheck> = [],
  text_bytes: Int = 0,
}
  claim every each in @done { @detector.agrees_with(each.text, each.finding) }

pub fn Batch.new(take detector: Detector) -> Batch { Batch { detector } }

pub fn Batch.add(edit self, take recheck: Recheck) {
  proved require @detector.agrees_with(recheck.text, recheck.finding)

  @text_bytes += recheck.text.footprint()
  @done.push(recheck)
}

pub fn Batch.is_full(self) -> Bool { @done.size >= max_copies or @text_bytes >= max_text_bytes }

// Rechecks as many of these copies as fit in a batch, however long each one takes.
pub fn Batch.of(state: State, copy_ids: [Text]) -> Batch {
  var batch = Batch(state.detector())
  for copy_id in copy_ids {
    batch.add(Recheck(batch.detector, copy_id, state.text_of(copy_id)))
    if batch.is_full() { break }
  }

  batch
}

pub fn Batch.save(self, edit state: State) {
  state.check_detector(@detector)
  spec before = state
  for Recheck { copy_id, text, finding } in @done {
    invariant every id: Text {
      state.findings.row(id) == before.findings.row(id)
        or (state.findings.row(id) is some(saved)
          and before.copies.row(id) is not none
          and before.texts.row(id) is some(stored)
          and before.is_sound(stored, saved))
    }

    // A curator may have removed the copy meanwhile.
    if state.copies.has(copy_id) and state.text_of(copy_id) == text {
      state.findings.put(copy_id, finding)
      state.overruns.remove(copy_id)
    }
  }
}
