// The stored data, and the rules that every change to it has to pass.
part findings

import server/attachments
import server/saved_state { Tx }
import server/store
import ./learning { Clue }
import ./paper_id { PaperId }
import ./pattern { Pattern }
import ./recheck_order { Overrun, OverrunIndexes }
import ./roles
import ./span { Span, without }
import ./stamps { current_method, Detector, Finding, is_stamp_of, shows, version_id }
import ./transcript { Transcript }
import ./wording { ink_on }

// A download is never named as its contributor named it, since that name may be a reader's.
pub table FileKind | media_type: Str            | file_name: Str {
  pdf              | "application/pdf"          | "paper.pdf"
  other            | "application/octet-stream" | "paper"
}

// One file that a contributor sent.
pub data PaperCopy {
  paper: PaperId,
  file: attachments.File,
  kind: FileKind,
  text_bytes: Size,  // what its text counted for when it was uploaded
  contributor: Text,
  uploaded_at: Moment,
}

pub data CopyIndexes {
  paper: store.Index<Text>,
  sha256: store.Index<Text>,
  text_bytes: store.Index<Text>,     // by contributor
  share: store.Index<(Text, Text)>,  // by paper and contributor
}

pub CopyIndexes is store.Indexes<Text, PaperCopy> {
  fn add_keys(edit self, _id: Text, row: PaperCopy) {
    @paper.add(row.paper)
    @sha256.add_unique(row.file.sha256)
    @text_bytes.add_amount(row.contributor, row.text_bytes)
    @share.add_amount((row.paper, row.contributor), row.text_bytes)
  }
}

pub data FindingIndexes { edition: store.Index<Int> }

pub FindingIndexes is store.Indexes<Text, Finding> {
  fn add_keys(edit self, _id: Text, finding: Finding) { @edition.add(finding.edition) }
}

// A curator prefers this copy to the others of its version.
pub data Mark {}

pub type Marks = store.Table<Text, Mark>

// A rejected template is kept, so that it isn't proposed again.
pub type Status = proposed | confirmed | rejected

pub data Decision { curator: Text, at: Moment }

// A line that suggested a template when the copy `copy_id` was uploaded.
pub data Example { copy_id: Text, clue: Clue, line: Text }

pub data Template {
  pattern: Pattern,
  proposer: Text,  // the curator who wrote it, or the contributor whose upload first suggested it
  status: Status = :proposed,
  decision: Decision? = none,
  sightings: Int = 0,  // how many uploads have suggested it
  examples: List<Example> = [],
}

pub data TemplateIndexes {
  pattern: store.Index<Text>,
  status: store.Index<Text>,
  waiting_from: store.Index<Text>,
  floating_status: store.Index<Text>,
}

pub TemplateIndexes is store.Indexes<Text, Template> {
  fn add_keys(edit self, _id: Text, template: Template) {
    @pattern.add_unique(template.pattern.key())
    @status.add(template.status.name)
    if template.status is :proposed { @waiting_from.add(template.proposer) }
    if template.pattern.floats { @floating_status.add(template.status.name) }
  }
}

pub type Templates = store.Table<Text, Template, store.InMemory, TemplateIndexes>

// A contributor sent a copy's file with a text that has a stamp, `line`, when its stored text had
// none.
pub data Report { copy_id: Text, contributor: Text, sent_at: Moment, line: Text }

pub data ReportIndexes {
  copy_id: store.Index<Text>,
  sender: store.Index<(Text, Text)>,  // by copy and contributor
}

pub ReportIndexes is store.Indexes<Text, Report> {
  fn add_keys(edit self, _id: Text, report: Report) {
    @copy_id.add(report.copy_id)
    @sender.add_unique((report.copy_id, report.contributor))
  }
}

pub type State {
  // Ids sort in the order of their uploads.
  pub copies: store.Table<Text, PaperCopy, store.InMemory, CopyIndexes> = store.Table(),
  // Each copy's text, and what was last found in it, under the same id.
  pub texts: store.Table<Text, Transcript, store.OnDisk> = store.Table(),
  pub findings: store.Table<Text, Finding, store.InMemory, FindingIndexes> = store.Table(),
  // The copies that are still to be rechecked, and whose last try took too long.
  pub overruns: store.Table<Text, Overrun, store.InMemory, OverrunIndexes> = store.Table(),
  // The preferred copies, by id. A version has several only if a decision has brought them
  // together.
  pub marks: Marks = store.Table(),
  pub templates: Templates = store.Table(),
  // Ids sort from oldest to newest.
  pub reports: store.Table<Text, Report, store.OnDisk, ReportIndexes> = store.Table(),
  pub reports_made: Int = 0,
  // Goes up whenever the confirmed templates or the method change, which outdates every finding.
  pub readonly edition: Int = 0,
  // How text is examined in this edition (stamps.stet).
  pub readonly method: Int = 0,
}

pub State is store.Tables

pub const database = saved_state.Database<State>.new()

pub fn State.new() -> State { State {} }

pub fn State.copy_at(self, copy_id: Str) -> PaperCopy {
  @copies.get(copy_id) else panic("the id is a stored copy's")
}

pub fn State.text_of(self, copy_id: Str) -> Transcript {
  @texts.get(copy_id) else panic("a stored copy has its text")
}

pub spec fn State.differs_only_in_reports(self, other: State) -> Bool {
  identical(self, State { ..other, reports: @reports, reports_made: @reports_made })
}

pub spec fn State.differs_only_in_marks(self, other: State) -> Bool {
  identical(self, State { ..other, marks: @marks })
}

pub State is saved_state.Stored {
  keeps_members = true
  keeps_files = true
  keeps_jobs = true

  fn add_to_change(before: State, edit after: State, edit _tx: Tx) { after.update_edition(before) }

  fn rules(before: State, after: State, edit tx: Tx) {
    // A new table won't compile until it's listed here.
    State {
      copies: _,
      texts: _,
      findings: _,
      overruns: _,
      marks: _,
      templates: _,
      reports: _,
      reports_made: _,
      edition: _,
      method: _,
    } = after

    kept_fixed = tx.keeps_rule("a stored copy is never edited", copies_are_fixed(before, after))
    proved require kept_fixed

    kept_together = tx.keeps_rule(
      "a copy, its text and its finding are kept together",
      copies_are_whole(before, after),
    )
    proved require kept_together

    kept_templates = tx.keeps_rule(
      "a template is never reworded, nor removed once it's decided",
      templates_are_kept(before, after),
    )
    proved require kept_templates

    guard_copies(before, after, edit tx)
    guard_templates(before, after, edit tx)
    guard_template_limits(after, edit tx)
    guard_overruns(before, after, edit tx)
    guard_marks(before, after, edit tx)
    guard_reports(before, after, edit tx)

    // No saved finding is ever wrong (findings.stet). These are proved, and never run.
    if not tx.skips_proof {
      proved require outdates_findings(before, after)
      proved require saves_sound_findings(before, after)
      proof change_keeps_valid(before, after)
      proved require if before.is_valid() { after.is_valid() }
    }
  }
}

// ## Rules that are proved of every change, and also checked

fn copies_are_fixed(before: State, after: State) -> Bool {
  after.copies.all_changes(before.copies, (_, was, now) => was is none or now is none)
    and after.texts.all_changes(before.texts, (_, was, now) => was is none or now is none)
}

fn copies_are_whole(before: State, after: State) -> Bool {
  after.copies.all_changes(before.copies, (id, _, _) => after.has_all_or_none(id))
    and after.texts.all_changes(before.texts, (id, _, _) => after.has_all_or_none(id))
    and after.findings.all_changes(before.findings, (id, _, _) => after.has_all_or_none(id))
}

fn State.has_all_or_none(self, copy_id: Str) -> Bool {
  is_stored = @copies.has(copy_id)
  @texts.has(copy_id) == is_stored and @findings.has(copy_id) == is_stored
}

fn templates_are_kept(before: State, after: State) -> Bool {
  after.templates.all_changes(before.templates, (_, was, now) => {
    was is none or was?.pattern == now?.pattern or (now is none and was?.status is some(:proposed))
  })
}

// ## Rules that are checked as each change runs
// These aren't proved. Roles come from the library, and a limit is how one too many is refused.

fn guard_copies(before: State, after: State, edit tx: Tx) {
  none_removed = after.copies.all_changes(before.copies, (_, _, now) => now is not none)
  tx.guard_rule("only a curator removes a copy", none_removed or tx.role >= roles.curator)
}

fn guard_templates(before: State, after: State, edit tx: Tx) {
  none_removed = after.templates.all_changes(before.templates, (_, _, now) => now is not none)
  tx.guard_rule("only a curator removes a template", none_removed or tx.role >= roles.curator)

  // A new template is undecided if it's only proposed.
  none_decided = after.templates.all_changes(before.templates, (_, was, now) => {
    now is none or now?.status == (was?.status else Status.proposed)
  })

  tx.guard_rule("only a curator decides what is a stamp", none_decided or tx.role >= roles.curator)
}

fn guard_template_limits(after: State, edit tx: Tx) {
  // Every line of every copy is tried against each of these.
  tx.guard_rule(
    "at most 1,000 templates are confirmed",
    after.templates.count_by(it => it.status, Status.confirmed.name) <= 1_000,
    message: "1,000 templates are confirmed already.",
  )

  // Every page of every copy is searched for each of these.
  tx.guard_rule(
    "at most 100 floating templates are confirmed",
    after.templates.count_by(it => it.floating_status, Status.confirmed.name) <= 100,
    message: "100 floating templates are confirmed already.",
  )
}

// `recheck_order.has_work` counts on this to tell when the rechecks are over.
fn guard_overruns(before: State, after: State, edit tx: Tx) {
  added_rightly = after.overruns.all_changes(before.overruns, (id, _, now) => {
    now is none or after.awaits_recheck(id)
  })

  none_left = after.findings.all_changes(before.findings, (id, _, _) => {
    after.awaits_recheck(id) or not after.overruns.has(id)
  })

  tx.guard_rule("an overrun is on a copy that awaits its recheck", added_rightly and none_left)
}

fn guard_marks(before: State, after: State, edit tx: Tx) {
  by_curator = after.marks.all_changes(before.marks, (_, _, _) => tx.role >= roles.curator)
  tx.guard_rule("only a curator marks or unmarks a copy", by_curator)

  copies_exist =
    after.marks.all_changes(before.marks, (id, _, now) => now is none or after.copies.has(id))
  none_left = after.copies.all_changes(
    before.copies,
    (id, _, now) => now is not none or not after.marks.has(id),
  )
  tx.guard_rule("a mark is on a stored copy", copies_exist and none_left)
}

fn guard_reports(before: State, after: State, edit tx: Tx) {
  are_kept = after.reports.all_changes(before.reports, (_, was, now) => {
    was is none or (now is none and tx.role >= roles.curator)
  })

  tx.guard_rule("a report is never edited, and only a curator removes one", are_kept)

  copies_exist = after.reports.all_new_values(
    before.reports,
    report => report.copy_id,
    id => after.copies.has(id),
  )
  none_left = after.copies.all_changes(before.copies, (id, _, now) => {
    now is not none or after.reports.count_by(it => it.copy_id, id) == 0
  })

  tx.guard_rule("a report is on a stored copy", copies_exist and none_left)
}
