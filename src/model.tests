// Runs the server beside a plain model of SPEC.md, which calls none of the server's code.
import server/scenarios { TestClient, anonymous, kill, power_loss, start, wait }
import ./scene { admin, hash, send_copy, with_server }

table Paper | path: Str {
  moths     | "/papers/10.1000%2Fmoths"
  sequel    | "/papers/10.1000%2Fmoths2"
}

// A copy may have a gap at each bar. The last piece only looks like a stamp.
table Revision | pieces: Str {
  first        | "We caught|12|moths.|Downloaded by millions on Sunday"
  corrected    | "We caught|13|moths.|Downloaded by millions on Sunday"
  capitalized  | "We caught|12|Moths.|Downloaded by millions on Sunday"
  reordered    | "12|moths.|We caught|Downloaded by millions on Sunday"
  hyphenated   | "We cau\u{ad}ght|12|moths.|Downloaded by millions on Sunday"
  shortened    | "We caught|12|moths.|"
}

table Publisher | wording: Str {
  wiley         | "Downloaded by READER on 3 May 2026"
  ieee          | "Licensed to READER."
  springer      | `READER: persönliche Kopie {17}`
  sage          | "Official copy for READER, not to be posted"
  nature        | "First Göttingen file for READER!"
}

table Reader | full_name: Str {
  ann        | "Ann"
  zoe        | "Zoë Monk"
}

// How an extractor may write a stamp, which still looks the same.
table Spelling    | usual: Str | odd: Str {
  ordinary        | "e"        | "e"
  ligature        | "fi"       | "\u{fb01}"
  late_ligature   | "st"       | "\u{fb06}"
  separate_accent | "ö"        | "o\u{308}"
  parted_accent   | "ö"        | "o\u{2060}\u{308}"
  soft_hyphen     | "e"        | "e\u{ad}"
  control         | "o"        | "\u{0}o\u{9f}"
  direction_mark  | "."        | ".\u{200e}"
}

data Stamp { publisher: Publisher, reader: Reader, spelling: Spelling = :ordinary }

// `ieee_for_ann` overlaps `ieee`, and `lower_case` matches no line.
table Template | pattern: Str {
  wiley        | `Downloaded by {text} on {numeric}`
  ieee         | `Licensed to {text}.`
  ieee_for_ann | `Licensed to Ann.`
  springer     | `{text}: persönliche Kopie {{{numeric}}`
  sage         | "O\u{fb00}icial copy for \{text}, not to be post\u{ad}ed"
  lower_case   | `licensed to {text}.`
  nature       | `{anywhere}First Göttingen file for {text}!`
}

table covers(template: Template, publisher: Publisher, reader: Reader) -> Bool {
  :wiley        | :wiley    | _    => true
  :ieee         | :ieee     | _    => true
  :ieee_for_ann | :ieee     | :ann => true
  :springer     | :springer | _    => true
  :sage         | :sage     | _    => true
  :nature       | :nature   | _    => true
  _             | _         | _    => false
}

table Spacing | text: Str {
  nothing     | ""
  space       | " "
  unusual     | "\t\u{a0}\u{200b}\u{3000}"
}

// The model's texts have a bar between pages.
table Break | text: Str {
  unix      | "\n"
  windows   | "\r\n"
  form_feed | "\u{c}"
  unicode   | "\u{2028}"
  page      | "|"
}

// A `stamp` is a line of its own, with that spacing between its words. Nature's floats, so it may
// also be `joined` to the text, and wrap. A dagger follows it then, or a line with one at each end
// would match as a whole.
type Gap =
  | spacing(Spacing)
  | line_break(Break)
  | stamp(Stamp, Break, Spacing)
  | joined(Reader, Spelling, wraps: Bool)

// The gap's stamp, and how it's sent.
fn Gap.held(self) -> (Stamp, Text)? {
  match self {
    :stamp(stamp, _, spacing) => (stamp, stamp.text().replace(" ", spacing.text))
    :joined(reader, spelling, wraps) => {
      stamp = Stamp { publisher: :nature, reader, spelling }
      (stamp, stamp.text().replace(" ", if wraps { " \r\n" } else { " " }))
    }
    :spacing(_) | :line_break(_) => none
  }
}

fn Gap.dagger(self) -> Text {
  if self is :joined(_, _, _) { "†" } else { "" }
}

// `gaps` go before, between and after the revision's pieces.
type Gaps = List<Gap> where it.size <= 5
data Sent { paper: Paper, revision: Revision, gaps: Gaps }
data Stored { id: Text, file: Text, sent: Sent }

type Sender = bo | cy

// A stored file, which is sent with any text to either paper.
data Resent { nth: u8, sender: Sender, sent: Sent }
data Report { stored: Stored, sender: Sender, line: Text }
data Account { id: Text, client: TestClient }

fn Stamp.text(self) -> Text {
  @publisher.wording.replace("READER", @reader.full_name).replace(@spelling.usual, @spelling.odd)
}

// Puts the copy's text together, with `write` saying what stands in each gap.
fn Sent.written(self, write: fn(Gap) -> Text) -> Text {
  var text = ""
  for at, piece in "{@revision.pieces}|".split('|').list() {
    if @gaps.get(at) is some(gap) { text += write(gap) }
    text += piece
  }

  text
}

fn Sent.pages(self) -> List<Text> {
  text = @written(gap => match gap {
    :spacing(spacing) => spacing.text
    :line_break(edge) => edge.text
    :stamp(_, edge, _) => edge.text + (gap.held()?.1 else "") + edge.text
    :joined(_, _, _) => (gap.held()?.1 else "") + gap.dagger()
  })

  text.split('|').map(page => "{page}")
}

type Model {
  senders: List<Account>,
  copies: List<Stored> = [],
  confirmed: List<Template> = [],
  marked: Set<Text> = Set(),
  reports: List<Report> = [],
  seen_ids: List<Text> = [],
}

fn Model.is_confirmed(self, stamp: Stamp) -> Bool {
  @confirmed.any(template => covers(template, stamp.publisher, stamp.reader))
}

fn Model.is_stamped(self, sent: Sent) -> Bool {
  sent.gaps.any(gap => gap.held() is some((stamp, _)) and @is_confirmed(stamp))
}

fn Model.stamp_lines(self, sent: Sent) -> List<Text> {
  sent.gaps.filter_map(gap => {
    (stamp, line) = try gap.held()
    if @is_confirmed(stamp) { line } else { none }
  })
}

fn Model.version_id(self, sent: Sent) -> Text {
  remaining = sent.written(gap => {
    (stamp, _) = gap.held() else return ""
    (if @is_confirmed(stamp) { "" } else { stamp.text() }) + gap.dagger()
  })

  hash(remaining.replace(" ", ""))
}

fn Model.copies_of(self, paper: Paper) -> List<Stored> {
  @copies.filter(stored => stored.sent.paper == paper)
}

// A preferred copy comes ahead of older ones, but a stamped one is never served.
fn Model.original(self, group: [Stored]) -> Stored? {
  var chosen: Stored? = none
  for stored in group {
    if not @is_stamped(stored.sent) and (chosen is none or @marked.has(stored.id)) {
      chosen = stored
    }
  }

  chosen
}

fn Model.expect_listing(self, paper: Paper) {
  listing = anonymous().get(paper.path)
  groups = @copies_of(paper).group_by(stored => @version_id(stored.sent))
  if groups.is_empty() {
    expect listing.status() == 404
    return
  }

  expect listing.int_at("versions.size") == groups.size
  for i, MapEntry { key: id, value: group } in groups.entry_list() {
    clean = group.filter(stored => not @is_stamped(stored.sent))
    expect listing.text_at("versions.{i}.id") == id
    expect listing.int_at("versions.{i}.copies") == group.size
    expect listing.int_at("versions.{i}.stamped_copies") == group.size - clean.size
    match @original(group) {
      some(chosen) => expect listing.text_at("versions.{i}.original.sha256") == hash(chosen.file)
      none => expect listing.json_at("versions.{i}.original") == "null"
    }
  }
}

// Tries every link that there has ever been, including the other paper's.
fn Model.expect_downloads(self, paper: Paper) {
  for id in @seen_ids {
    download = anonymous().get("{paper.path}/versions/{id}/file")
    group = @copies_of(paper).filter(stored => @version_id(stored.sent) == id)
    if @original(group) is some(chosen) {
      expect download.body == chosen.file
    } else {
      expect download.text_at("error")
        == if group.is_empty() { "not_found" } else { "no_clean_copy" }
    }
  }
}

fn Model.expect_marks(self, curator: TestClient, paper: Paper) {
  var from = ""
  for page in @copies_of(paper).chunks(200) {
    listed = curator.get("{paper.path}/copies?limit=200&from={from}")
    for i, stored in page {
      expect listed.json_at("copies.{i}.is_preferred") == "{@marked.has(stored.id)}"
    }

    if listed.json_at("next") != "null" { from = listed.text_at("next") }
  }
}

fn Model.expect_reports(self, curator: TestClient) {
  listed = curator.get("/reports?limit=200")
  expect listed.int_at("reports.size") == @reports.size
  for i, report in @reports {
    expect listed.text_at("reports.{i}.copy") == report.stored.id
    expect "/papers/{listed.text_at("reports.{i}.paper").percent_encode()}"
      == report.stored.sent.paper.path
    expect listed.text_at("reports.{i}.contributor") == @senders[Int(report.sender)].id
    expect listed.text_at("reports.{i}.line") == report.line
  }
}

fn Model.expect_same_as_server(edit self, curator: TestClient) {
  @expect_reports(curator)
  for id in @copies.map(stored => @version_id(stored.sent)) { _ = @seen_ids.push_unique(id) }
  for paper in Paper.all {
    @expect_listing(paper)
    @expect_downloads(paper)
    @expect_marks(curator, paper)
  }
}

type Step =
  | upload(Sent)
  | upload_like(nth: u8, gaps: Gaps)  // another copy of a stored one's paper and revision
  | send_again(nth: u8)
  | resend(Resent)
  | dismiss(nth: u8)
  | remove(nth: u8)
  | mark(nth: u8)
  | unmark(nth: u8)
  | propose(Template)
  | confirm(Template)
  | reject(Template)
  | pause
  | restart
  | lose_power

fn Model.upload(edit self, curator: TestClient, file: Text, sent: Sent) {
  reply = send_copy(curator, file, sent.pages(), sent.paper.path)
  expect reply.status() == 201
  @copies.push(Stored { id: reply.text_at("id"), file, sent })
}

fn Model.position(self, nth: u8) -> Int? {
  if @copies.is_empty() { none } else { Int(nth) % @copies.size }
}

fn Model.resend(edit self, resent: Resent) {
  Resent { nth, sender, sent } = resent
  stored = @copies[@position(nth) else return]
  reply = send_copy(@senders[Int(sender)].client, stored.file, sent.pages(), sent.paper.path)
  if sent.paper == stored.sent.paper and sent.pages() == stored.sent.pages() {
    expect reply.status() == 200
    return
  }

  expect reply.status() == 409
  expect reply.text_at("error")
    == if sent.paper == stored.sent.paper { "other_text" } else { "other_paper" }
  line = @stamp_lines(sent).first() else return
  has_reported = @reports.any(report => report.stored.id == stored.id and report.sender == sender)
  if not has_reported and not @is_stamped(stored.sent) {
    @reports.push(Report { stored, sender, line })
  }
}

fn Model.take_step(edit self, curator: TestClient, file: Text, step: Step) {
  match step {
    :upload(sent) => @upload(curator, file, sent)
    :upload_like(nth, gaps) => {
      like = @copies[@position(nth) else return].sent
      @upload(curator, file, Sent { ..like, gaps })
    }
    :send_again(nth) => {
      stored = @copies[@position(nth) else return]
      reply = send_copy(curator, stored.file, stored.sent.pages(), stored.sent.paper.path)
      expect reply.status() == 200 and reply.text_at("id") == stored.id
    }
    :resend(resent) => @resend(resent)
    :dismiss(nth) => if not @reports.is_empty() {
      at = Int(nth) % @reports.size
      id = curator.get("/reports?limit=200").text_at("reports.{at}.id")
      expect curator.delete("/reports/{id}").status() == 204
      _ = @reports.remove(at)
    }
    :remove(nth) => {
      removed = @copies.remove(@position(nth) else return)
      @reports.retain(report => report.stored.id != removed.id)
      expect curator.delete("/copies/{removed.id}").status() == 204
    }
    :mark(nth) => {
      stored = @copies[@position(nth) else return]
      reply = curator.put("/copies/{stored.id}/preferred", "")
      if @is_stamped(stored.sent) {
        expect reply.status() == 409 and reply.text_at("error") == "stamped"
        return
      }

      expect reply.status() == 204
      for other in @copies_of(stored.sent.paper) {
        if @version_id(other.sent) == @version_id(stored.sent) { _ = @marked.swap_remove(other.id) }
      }

      @marked.add(stored.id)
    }
    :unmark(nth) => {
      stored = @copies[@position(nth) else return]
      expect curator.delete("/copies/{stored.id}/preferred").status() == 204
      _ = @marked.swap_remove(stored.id)
    }
    :propose(template) => _ = scene.propose(curator, template.pattern)
    :confirm(template) => {
      _ = scene.confirm(curator, template.pattern)
      @confirmed.push(template)
    }
    :reject(template) => {
      scene.reject_at(curator, scene.write_template(curator, template.pattern))
      @confirmed.retain(other => other != template)
    }
    :pause => wait(2s)
    :restart => {
      kill()
      start([])
    }
    :lose_power => {
      power_loss()
      start([])
    }
  }
}

fn play(steps: [Step]) {
  with_server(() => {
    curator = admin()
    senders = Sender.all.map(sender => {
      Account { client: scene.sign_up(sender.name), id: scene.member_id(sender.name) }
    })

    var model = Model { senders }
    for number, step in steps {
      model.take_step(curator, "file {number}", step)
      model.expect_same_as_server(curator)
    }
  })
}

// Each run begins with some copies and templates, so that even a few steps have something to
// change.
test "after every step, readers get what the model says" (
  sent: [Sent; 3],
  confirmed: [Template; 2],
  steps: List<Step>,
) with scenarios {
  set_time_limit(5m)
  play(sent.map(each => Step.upload(each)) + confirmed.map(each => Step.confirm(each)) + steps)
}

// Here each run also begins with some reports.
test "after every step, curators see the reports that the model says" (
  sent: Sent,
  resent: [Resent; 5],
  steps: [Step; 5],
) with scenarios {
  set_time_limit(5m)
  uploads = [Sent { ..sent, gaps: [] }, sent].map(each => Step.upload(each))
  confirmations = [Template.wiley, :ieee_for_ann, :sage, :nature].map(each => Step.confirm(each))
  play(uploads + confirmations + resent.map(each => Step.resend(each)) + steps[..])
}

// Here each run begins with marks on copies that decisions can join and part.
test "after every step, the marks and originals are as the model says" (
  stamps: [Stamp; 2],
  marked: [u8; 3],
  confirmed: [Template; 2],
  steps: [Step; 4],
) with scenarios {
  set_time_limit(5m)
  clean = Sent { paper: :moths, revision: :first, gaps: [] }
  stamped = stamps.map(stamp => Sent { ..clean, gaps: [:stamp(stamp, :unix, :space)] })
  play(
    ([clean].list() + stamped + [clean]).map(each => Step.upload(each))
      + marked.map(nth => Step.mark(nth))
      + confirmed.map(each => Step.confirm(each))
      + [Step.mark(marked[0]), :reject(confirmed[0])]
      + steps[..]
  )
}

test "a stamp that two templates match is held back until both are rejected" with scenarios {
  stamp = Gap.stamp(Stamp { publisher: :ieee, reader: :ann }, :windows, :unusual)
  play([
    :upload(Sent { paper: :moths, revision: :first, gaps: [:spacing(:space), stamp, stamp] }),
    :upload(Sent { paper: :sequel, revision: :first, gaps: [] }),
    :confirm(:ieee),
    :confirm(:ieee_for_ann),
    :pause,
    :reject(:ieee),
    :upload_like(nth: 0, gaps: [:line_break(:page)]),
    :upload_like(nth: 0, gaps: []),
    :remove(nth: 2),
    :reject(:ieee_for_ann),
  ])
}

test "joined stamps are set aside while their template is confirmed" with scenarios {
  gaps = [Gap.joined(:ann, :ligature, wraps: true), :joined(:zoe, :parted_accent, wraps: false)]
  play([
    :upload(Sent { paper: :moths, revision: :first, gaps }),
    :upload_like(nth: 0, gaps: gaps.reversed()),
    :confirm(:nature),
    :lose_power,
    :reject(:nature),
  ])
}
