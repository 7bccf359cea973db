// The routes by which curators write, confirm and reject stamp templates, and clear out junk.
import error
import json { Json }
import server/http { Request, Response, Staff }
import server/verbs { Verbs }
import ./paging { PageSize }
import ./pattern { Pattern }
import ./proposals
import ./rechecks
import ./state { database, Decision, State, Status, Template }

pub fn add_routes(edit router: http.Router<Text>) {
  router.read("GET /templates", list)
  router.write("POST /templates", propose)
  router.write("DELETE /templates", remove_proposals)
  router.write("POST /templates/:id/confirm", confirm)
  router.write("POST /templates/:id/reject", reject)
}

data ExampleView { upload: Text, clue: Text, line: Text }

data TemplateView {
  id: Text,
  pattern: Pattern,
  status: Text,
  proposed_by: Text,
  sightings: Int,
  examples: List<ExampleView>,
  decided_by: Text?,
  decided_at: Moment?,
}

TemplateView is Json { writes_null = true }

data TemplatePage { templates: List<TemplateView>, next: Text? }
TemplatePage is Json { writes_null = true }

fn view(id: Str, template: Template) -> TemplateView {
  TemplateView {
    id,
    pattern: template.pattern,
    status: template.status.name,
    proposed_by: template.proposer,
    sightings: template.sightings,
    examples: template.examples.map(example => {
      ExampleView { upload: example.copy_id, clue: example.clue.name, line: example.line }
    }),
    decided_by: template.decision?.curator,
    decided_at: template.decision?.at,
  }
}

data Wanted is http.Query { status: Status = :proposed, from: Text = "", limit: PageSize = 50 }

fn list(_: Staff<Text>, request: Request, wanted: Wanted) -> TemplatePage {
  database.read(request, state => {
    rows = state.templates.all_with_key(it => it.status, wanted.status.name)
    page = rows.page(wanted.from, wanted.limit, (id, template) => view(id, template))
    TemplatePage { templates: page.items, next: page.next }
  })
}

data NewTemplate is Json { pattern: Pattern }

fn propose(caller: Staff<Text>, request: Request, new: NewTemplate) -> Response {
  database.write(request, caller, (state, tx) => {
    if state.templates.find(it => it.pattern, new.pattern.key()) is some((id, known)) {
      return http.json_of(200, view(id, known))
    }

    (id, template) = (tx.new_id(), Template { pattern: new.pattern, proposer: tx.user_id })
    state.templates.insert(id, template)
    http.json_of(201, view(id, template))
  })
}

type MemberId = Text where not it.is_empty(), "can't be blank"
data Proposer is http.Query { proposed_by: MemberId }

fn remove_proposals(caller: Staff<Text>, whose: Proposer) {
  loop {
    is_done = database.change(caller, (state, tx) => {
      tx.allow_when_full()  // They may be what has filled it.
      proposals.remove_batch(edit state.templates, whose.proposed_by)
    })

    if is_done { return }
  }
}

fn confirm(caller: Staff<Text>, request: Request, id: Str) -> Response {
  decide(caller, request, id, :confirmed)
}

fn reject(caller: Staff<Text>, request: Request, id: Str) -> Response {
  decide(caller, request, id, :rejected)
}

fn decide(caller: Staff<Text>, request: Request, id: Str, status: Status) -> Response {
  database.write(request, caller, (state, tx) => {
    tx.allow_when_full()  // A full store mustn't keep a stamped copy in circulation.
    var template = error.found(state.templates.get(id))
    if template.status != status {
      template.status = status
      template.decision = Decision { curator: tx.user_id, at: tx.now }
      state.templates.put(id, template)
      rechecks.schedule(edit tx)
    }

    http.json_of(200, view(id, template))
  })
}
