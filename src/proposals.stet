// Turning what was learned from an upload into proposals for the curators.
import error
import server/saved_state { Tx }
import ./learning { Suggestion }
import ./state { Example, State, Template }

const max_examples = 3
const max_waiting_per_contributor = 10_000

pub fn record(edit state: State, edit tx: Tx, copy_id: Str, suggestion: Suggestion) {
  Suggestion { pattern, clue, line } = suggestion
  (id, known) = state.templates.find(it => it.pattern, pattern.key()) else {
    check_quota(state, tx.user_id)
    (tx.new_id(), Template { pattern, proposer: tx.user_id })
  }

  var template = known
  template.sightings += 1
  if template.examples.size < max_examples {
    template.examples.push(Example { copy_id, clue, line })
  }

  state.templates.put(id, template)
}

fn check_quota(state: State, contributor: Str) {
  if state.templates.count_by(it => it.waiting_from, contributor) >= max_waiting_per_contributor {
    fail error.forbidden(
      "10,000 proposals from your uploads are waiting for a curator",
      code: "over_quota",
    )
  }
}
