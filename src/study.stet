// Working out an upload's finding and its suggestions. That's all done before the change that saves
// it, since other writers wait for a change.
import tasks
import server/http { Request }
import server/saved_state
import ./effort
import ./learning { Comparison, Suggestion, Survey }
import ./paper_id { PaperId }
import ./proposals
import ./stamps { clean_text_is_left, Detector, Finding }
import ./state { database, examining_is_right, FileKind, remaining_ink, State }
import ./transcript { all_ink, Line, Transcript }

const cpu_per_comparison = 2s
const time_to_save = 10s  // of the request's 30

// A copy that's ready to be saved.
pub data Arrival {
  paper: PaperId,
  kind: FileKind,
  examined: ExaminedText,
  suggestions: List<Suggestion>,
}

pub fn prepare(request: Request, paper: PaperId, kind: FileKind, text: Transcript) -> Arrival {
  // Each text that it's compared with is a stored copy's, of the same paper, without its stamps.
  // The copy is chosen in one look at the store, and its text is read in a later one.
  claim before Survey.compare(_, theirs) {
    any Study.new(earlier, _, _) returned _ {
      any saved_state.Database<State>.state(_) returned later {
        any id: Text {
          earlier.copies.row(id) is some(row)
            and row.paper == paper
            and later.texts.row(id) is some(other)
            and all_ink(theirs) == remaining_ink(earlier.templates, other)
        }
      }
    }
  }

  claim if succeeds {
    any Survey.suggest(_, _, _) returned suggested { identical(suggested, result.suggestions) }
  }

  began = Clock.monotonic()
  study = database.read(request, state => Frozen.of(Study(state, paper, text)))

  // An ordinary copy of the paper takes about as long as this one has.
  cpu = cpu_per_comparison + (Clock.monotonic() - began)
  comparisons = compare_in_time(database.state(), study, cpu)
  suggestions = database.read(request, state => {
    study.survey.suggest(comparisons, pattern => proposals.is_rejected(state.templates, pattern))
  })

  Arrival { paper, kind, examined: study.examined, suggestions }
}

pub type ExaminedText {
  pub readonly text: Transcript,
  pub readonly text_bytes: Size,  // what it counts for in a quota
  pub readonly detector: Detector,
  pub readonly finding: Finding,
}
  claim @detector.agrees_with(@text, @finding)

fn ExaminedText.new(take detector: Detector, text: Transcript) -> ExaminedText {
  ExaminedText { text, text_bytes: text.footprint(), finding: detector.examine(text), detector }
}

fn ExaminedText.remaining_lines(self) -> List<Line> {
  claim all_ink(result) == @detector.leaves(@text.pages)

  if @finding.is_stamped { return @detector.remaining_lines(@text) }

  // The detector would give the same lines, but only after searching every page again, which can
  // take seconds.
  proof clean_text_is_left(@detector, @text)
  @text.lines()
}

// What's found in an upload's own text, and the ids of the copies that it's to be compared with.
type Study { examined: ExaminedText, survey: Survey, others: List<Text> }

fn Study.new(state: State, paper: PaperId, text: Transcript) -> Study {
  // Proposals are drawn from all the text that confirmed templates leave, and from no other, in
  // this copy and in those that it's compared with (`prepare`).
  claim any Survey.new(lines, _) returned survey {
    all_ink(lines) == remaining_ink(state.templates, text) and identical(survey, result.survey)
  }

  claim every other: Transcript {
    result.examined.detector.leaves(other.pages) == remaining_ink(state.templates, other)
  }

  claim every id in result.others { state.copies.row(id) is some(row) and row.paper == paper }

  examined = ExaminedText(state.detector(), text)
  prove every each: Transcript {
    examined.detector.leaves(each.pages) == remaining_ink(state.templates, each)
  } by {
    examining_is_right(state.templates, examined.detector, each)
  }

  survey = Survey(examined.remaining_lines(), text.pages.size)
  Study { examined, survey, others: copies_to_compare(state, paper) }
}

// The oldest copy and the two newest, so that an upload's cost doesn't grow with their number.
fn copies_to_compare(state: State, paper: PaperId) -> List<Text> {
  ids = state.copies.all_with_key(it => it.paper, paper).keys()
  if ids.size <= 3 { ids } else { ids[..1] + ids.last_items(2) }
}

// Anyone may have sent the other copies, so this goes without any that would cost the upload too
// much.
fn compare_in_time(state: Frozen<State>, study: Study, cpu: Duration) -> List<Comparison>
    fails nothing {
  claim before Survey.compare(_, theirs) {
    any id in study.others {
      state.texts.row(id) is some(other)
        and all_ink(theirs) == study.examined.detector.leaves(other.pages)
    }
  }

  tasks.limit_waits(max(tasks.deadline_left() - time_to_save, 0s), () => {
    study.others.filter_map(id => {
      comparison = effort.attempt(state, id, cpu, other => study.compare(other)) catch _ { none }
      if comparison is none {
        Log.line("an upload went without being compared with copy {id}")
      }

      comparison
    })
  })
}

fn Study.compare(self, other: Transcript) -> Comparison {
  claim before Survey.compare(_, theirs) {
    all_ink(theirs) == @examined.detector.leaves(other.pages)
  }

  @survey.compare(@examined.detector.remaining_lines(other))
}
