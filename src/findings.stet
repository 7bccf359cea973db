// What the confirmed templates make of each stored copy, and why a saved answer is never stale.
part of state

// ## What's true of a text
// These look at the table of templates itself, and not at its index or at any saved finding.

pub spec fn is_stamp(templates: Templates, page: Str, stamp: Span) -> Bool {
  opaque
  any id: Text {
    templates.row(id) is some(template)
      and template.status is :confirmed
      and is_stamp_of(template.pattern, page, stamp)
  }
}

pub spec fn is_stamped(templates: Templates, text: Transcript) -> Bool {
  opaque
  any page in text.pages {
    any stamp: Span { is_stamp(templates, page, stamp) }
  }
}

// Says of each byte of the page's ink whether it's in a stamp.
spec fn covered(templates: Templates, page: Str) -> [Bool] {
  opaque
  range_list(0, ink_on(page).size)
    .map(at => any stamp: Span { is_stamp(templates, page, stamp) and stamp.has(at) })
}

// The ink that's in no stamp.
pub spec fn remaining_ink(templates: Templates, text: Transcript) -> [u8] {
  opaque
  text.pages.flat_map(page => without(ink_on(page), covered(templates, page)))
}

pub spec fn version_of(templates: Templates, text: Transcript) -> Text {
  opaque
  version_id(remaining_ink(templates, text))
}

pub spec fn is_right(templates: Templates, text: Transcript, finding: Finding) -> Bool {
  finding.is_stamped == is_stamped(templates, text)
    and finding.version == version_of(templates, text)
}

// Whether `id` is a stored copy of that paper, whose remaining text is that version's.
pub spec fn State.is_copy_of(self, id: Text, paper: Str, version: Str) -> Bool {
  @copies.row(id) is some(row)
    and row.paper == paper
    and @texts.row(id) is some(text)
    and version_of(@templates, text) == version
}

pub spec fn State.is_clean(self, id: Text) -> Bool {
  @texts.row(id) is some(text) and not is_stamped(@templates, text)
}

// Whether no confirmed template matches a line of that copy, or a stretch of it if it floats.
pub spec fn State.shows_no_match(self, id: Text) -> Bool {
  opaque
  @texts.row(id) is some(text) and every template_id: Text {
    if confirmed_at(@templates, template_id) is some(pattern) {
      every page in text.pages { not shows(page, pattern) }
    }
  }
}

// ## What's true of the saved findings

// A finding is either right, or from an earlier edition and so ignored.
pub spec fn State.is_sound(self, text: Transcript, finding: Finding) -> Bool {
  finding.edition < @edition
    or (finding.edition == @edition and is_right(@templates, text, finding))
}

// Every copy has its text, and every saved finding is sound. `State.rules` proves that each change
// keeps this true.
pub spec fn State.is_valid(self) -> Bool {
  every id: Text {
    (@copies.row(id) is none or @texts.row(id) is not none)
      and if @findings.row(id) is some(saved) {
        @texts.row(id) is some(text) and @is_sound(text, saved)
      }
  }
}

pub proof fn new_state_is_valid() { claim State {}.is_valid() }

pub spec fn confirm_the_same(a: Templates, b: Templates) -> Bool {
  every id: Text { confirmed_at(a, id) == confirmed_at(b, id) }
}

spec fn confirmed_at(templates: Templates, id: Text) -> Pattern? {
  if templates.row(id) is some(template) and template.status is :confirmed {
    template.pattern
  } else {
    none
  }
}

// Any change to the confirmed templates begins a new edition.
spec fn outdates_findings(before: State, after: State) -> Bool {
  after.edition > before.edition
    or (after.edition == before.edition and confirm_the_same(before.templates, after.templates))
}

spec fn saves_sound_findings(before: State, after: State) -> Bool {
  every id: Text {
    (identical(after.copies.row(id), before.copies.row(id))
        and after.texts.row(id) == before.texts.row(id)
        and after.findings.row(id) == before.findings.row(id))
      or (after.copies.row(id) is none and after.findings.row(id) is none)
      or (after.texts.row(id) is some(text)
        and after.findings.row(id) is some(saved)
        and before.is_sound(text, saved))
  }
}

proof fn change_keeps_valid(before: State, after: State) {
  claim if outdates_findings(before, after)
      and saves_sound_findings(before, after)
      and before.is_valid() {
    after.is_valid()
  }

  if confirm_the_same(before.templates, after.templates) {
    prove every text: Transcript {
      is_stamped(before.templates, text) == is_stamped(after.templates, text)
        and version_of(before.templates, text) == version_of(after.templates, text)
    } by {
      only_confirmed_count(before.templates, after.templates, text)
    }
  }
}

// Proposals, rejected templates and example lines make no difference to any copy.
pub proof fn only_confirmed_count(a: Templates, b: Templates, text: Transcript) {
  require confirm_the_same(a, b)
  claim is_stamped(a, text) == is_stamped(b, text) and version_of(a, text) == version_of(b, text)

  prove every page in text.pages {
    every stamp: Span { is_stamp(a, page, stamp) == is_stamp(b, page, stamp) }
  }

  prove every page in text.pages { covered(a, page) == covered(b, page) }
  prove remaining_ink(a, text) == remaining_ink(b, text)
}

// ## Reading and saving findings

fn State.update_edition(edit self, before: State) {
  confirms_the_same = @templates.all_changes(before.templates, (_, was, now) => {
    (was?.status is some(:confirmed)) == (now?.status is some(:confirmed))
  })

  if not confirms_the_same { @edition += 1 }
}

pub fn State.awaits_recheck(self, copy_id: Str) -> Bool {
  @findings.get(copy_id) is some(saved) and saved.edition != @edition
}

pub fn State.adopt_current_method(edit self) {
  @method = current_method
  @edition += 1
}

// Whether it has just the confirmed templates, and the current edition.
pub spec fn State.has_detector(self, detector: Detector) -> Bool {
  detector.edition == @edition and lists_confirmed(@templates, detector)
}

spec fn lists_confirmed(templates: Templates, detector: Detector) -> Bool {
  (every entry in detector.confirmed { confirmed_at(templates, entry.0) == some(entry.1) })
    and every id: Text {
      if confirmed_at(templates, id) is not none {
        any entry in detector.confirmed { entry.0 == id }
      }
    }
}

pub proof fn examining_is_right(templates: Templates, detector: Detector, text: Transcript) {
  require lists_confirmed(templates, detector)
  claim every finding: Finding {
    if detector.agrees_with(text, finding) { is_right(templates, text, finding) }
  }

  claim is_stamped(templates, text) == detector.calls_stamped(text)
  claim remaining_ink(templates, text) == detector.leaves(text.pages)

  prove every page in text.pages {
    every stamp: Span {
      detector.finds(page, stamp) == is_stamp(templates, page, stamp)
    }
  }

  prove every page in text.pages { detector.cover(page) == covered(templates, page) }
}

pub fn State.detector(self) -> Detector {
  claim @has_detector(result)

  rows = @templates.all_with_key(it => it.status, Status.confirmed.name).to_list()
  Detector { edition: @edition, confirmed: rows.map(((id, template)) => (id, template.pattern)) }
}

// What the confirmed templates make of a copy now, given the current detector.
pub fn State.finding_of(self, copy_id: Str, detector: Detector) -> Finding {
  claim result.edition == detector.edition
  claim if @is_valid() and @has_detector(detector) {
    @texts.row(copy_id) is some(text) and is_right(@templates, text, result)
  }

  if @findings.get(copy_id) is some(saved) and saved.edition == detector.edition { return saved }
  text = @text_of(copy_id)
  proof if @has_detector(detector) { examining_is_right(@templates, detector, text) }
  detector.examine(text)
}

// Call this in a change that saves what a detector found before it began. It's cheap next to
// examining a text again.
pub fn State.check_detector(self, detector: Detector) {
  claim every text: Transcript {
    every finding: Finding {
      if detector.agrees_with(text, finding) { @is_sound(text, finding) }
    }
  }

  if detector.edition < @edition { return }
  if detector != @detector() { panic("an edition has only one set of templates") }
  prove every text: Transcript {
    every finding: Finding {
      if detector.agrees_with(text, finding) { is_right(@templates, text, finding) }
    }
  } by {
    examining_is_right(@templates, detector, text)
  }
}
