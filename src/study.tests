import sim
import ./samples
import ./state { PaperCopy }

// What `prepare` makes of a copy of "moths" if it's compared with no other.
pub fn arrival_of(state: State, text: Transcript) -> Arrival {
  Study { examined, survey, .. } = Study(state, "moths", text)
  Arrival { paper: "moths", kind: :pdf, examined, suggestions: survey.suggest([], _ => false) }
}

test "an upload goes without just the comparisons that take too long, or that it has no time for" {
  sim.allow_panics(2)
  var state = State()
  junk_at = each(0..3)
  for at in 0..3 {
    text = if at == junk_at { "a\n".repeat(199_999) } else { "Moths fly.\nKopie für Ann" }
    samples.add_copy(edit state, "{at}", [text])
  }

  study = Study(state, "moths", Transcript { pages: ["Moths fly.\nKopie für Bo"] })
  stored = Frozen.of(state)
  comparisons = compare_in_time(stored, study, 20ms)
  expect comparisons.size == 2
  expect study.survey.suggest(comparisons, _ => false).map(found => "{found.pattern}")
    == [`Kopie für {text}`]
  expect tasks.limit_waits(time_to_save, () => compare_in_time(stored, study, 20ms)).is_empty()
}

test "an upload is compared with its own paper's oldest copy and two newest" {
  var state = State()
  for at, word in ["Kopie", "Abzug", "Druck", "Exemplar", "Abschrift", "Ausgabe"] {
    samples.add_copy(edit state, "{at}", ["Moths fly.\n{word} by Ann on 3 May 2026"])
  }

  state.copies.put("5", PaperCopy { ..samples.row("5"), paper: "bats" })
  study = Study(state, "moths", Transcript { pages: ["Moths fly."] })
  comparisons = compare_in_time(Frozen.of(state), study, 1m)
  expect study.survey.suggest(comparisons, _ => false).map(found => "{found.line.cut(' ').0}")
    == ["Kopie", "Exemplar", "Abschrift"]
}
