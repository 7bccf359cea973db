// Turning what was learned from an upload into proposals for the curators, and removing those.
import server/saved_state { Tx }
import ./learning { Suggestion }
import ./pattern { Pattern }
import ./state { confirm_the_same, Example, Status, Template, Templates }

const max_examples = 3
const max_waiting_per_contributor = 10_000
const max_waiting = 50_000

// When memory is full, a change may only use a few megabytes.
const removals_per_change = 500

pub fn is_rejected(templates: Templates, pattern: Pattern) -> Bool {
  templates.find(it => it.pattern, pattern.key()) is some((_, known)) and known.status is :rejected
}

spec fn waiting(templates: Templates) -> Int {
  templates.rows_with(it => it.status, Status.proposed.name).size()
}

// Each template keeps its wording and its status, and a new one is only proposed.
pub spec fn only_proposes(before: Templates, after: Templates) -> Bool {
  every id: Text {
    if before.row(id) is some(was) {
      after.row(id) is some(now) and now.pattern == was.pattern and now.status == was.status
    } else if after.row(id) is some(now) {
      now.status is :proposed
    }
  }
}

// A template's wording may have a reader's name in it, so the contributor mustn't be able to tell
// whether it was known already. That's why this never refuses an upload, and takes no id from `tx`,
// which would leave a gap before the next copy's.
pub fn record(edit templates: Templates, edit tx: Tx, copy_id: Str, suggestions: [Suggestion])
    fails nothing {
  claim only_proposes(old templates, templates)
  claim never uses Tx.new_id

  // Anyone can sign up, so a limit for each member isn't enough.
  claim waiting(templates) <= max(waiting(old templates), 50_000)

  for number, Suggestion { pattern, clue, line } in suggestions {
    example = Example { copy_id, clue, line }
    if templates.find(it => it.pattern, pattern.key()) is some((id, _)) {
      _ = templates.update(id, known => {
        known.sightings += 1
        if known.examples.size < max_examples { known.examples.push(example) }
      })
    } else if templates.count_by(it => it.waiting_from, tx.user_id) >= max_waiting_per_contributor {
      tx.log_after_commit("copy {copy_id} lost a proposal: its contributor has too many waiting")
    } else if templates.count_by(it => it.status, Status.proposed.name) >= max_waiting {
      tx.log_after_commit("copy {copy_id} lost a proposal: too many are waiting in all")
    } else {
      template = Template { pattern, proposer: tx.user_id, sightings: 1, examples: [example] }
      templates.insert("{copy_id}{number.hex(2)}", template)
    }
  }
}

spec fn is_waiting_from(templates: Templates, id: Text, member_id: Str) -> Bool {
  templates.row(id) is some(template)
    and template.status is :proposed
    and template.proposer == member_id
}

// Removes a batch of the member's waiting proposals, and returns whether that was the last.
pub fn remove_batch(edit templates: Templates, member_id: Str) -> Bool {
  // Every other template stays as it was.
  claim every id: Text {
    identical(templates.row(id), (old templates).row(id))
      or (is_waiting_from(old templates, id, member_id) and templates.row(id) is none)
  }

  claim if result {
    every id: Text { not is_waiting_from(templates, id, member_id) }
  }

  // No answer to a reader depends on any other template (privacy.stet).
  claim confirm_the_same(old templates, templates)

  ids = templates.all_with_key(it => it.waiting_from, member_id).keys()
  batch = ids.first_items(removals_per_change)
  for id in batch { templates.remove(id) }

  batch.size == ids.size
}
