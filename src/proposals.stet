// Turning what was learned from an upload into proposals for the curators.
import error
import server/saved_state { Tx }
import ./learning { Suggestion }
import ./state { Example, State, Template, Templates }

const max_examples = 3
const max_waiting_per_contributor = 10_000

// Each template keeps its wording and its status, and a new one is only proposed.
pub spec fn only_proposes(before: Templates, after: Templates) -> Bool {
  every id: Text {
    if before.row(id) is some(was) {
      after.row(id) is some(now) and now.pattern == was.pattern and now.status == was.status
    } else if after.row(id) is some(now) {
      now.status is :proposed
    }
  }
}

pub fn record(edit state: State, edit tx: Tx, copy_id: Str, suggestion: Suggestion) {
  claim if succeeds { only_proposes(old state.templates, state.templates) }

  Suggestion { pattern, clue, line } = suggestion
  example = Example { copy_id, clue, line }
  if state.templates.find(it => it.pattern, pattern.key()) is some((id, _)) {
    _ = state.templates.update(id, known => {
      known.sightings += 1
      if known.examples.size < max_examples { known.examples.push(example) }
    })
  } else {
    check_quota(state, tx.user_id)
    template = Template { pattern, proposer: tx.user_id, sightings: 1, examples: [example] }
    state.templates.insert(tx.new_id(), template)
  }
}

fn check_quota(state: State, contributor: Str) {
  if state.templates.count_by(it => it.waiting_from, contributor) >= max_waiting_per_contributor {
    fail error.forbidden(
      "10,000 proposals from your uploads are waiting for a curator",
      code: "over_quota",
    )
  }
}
