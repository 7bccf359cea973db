import ./samples

test "once a paper has 1,000 copies, each contributor only has their ten places" {
  var state = State()
  for i in 0..1_000 {
    check_quotas(state, samples.row("{i}"))
    state.copies.insert("{i}", samples.row("{i}"))
  }

  expect check_quotas(state, samples.row("more")) fails error.Error { status: 409, .. }
  check_quotas(state, PaperCopy { ..samples.row("more"), paper: "bats" })

  from_bo = PaperCopy { ..samples.row("more"), contributor: "bo" }
  for i in 0..10 {
    check_quotas(state, from_bo)
    state.copies.insert("bo {i}", PaperCopy { ..samples.row("bo {i}"), contributor: "bo" })
  }

  expect check_quotas(state, from_bo) fails error.Error { status: 409, .. }
}

test "one contributor's 1,000 copies don't shut another's out" {
  var state = State()
  for i in 0..1_000 { samples.add_copy(edit state, "junk {i}", ["x"]) }

  real = PaperCopy { ..samples.row("real"), contributor: "bo" }
  expect admit(state, real, Transcript { pages: ["Moths fly."] }) is none
}

// Some copies from someone who isn't Bo.
data Crowd { contributor: u8, is_same_paper: Bool, hundreds: Hundreds, text_bytes: TextBytes }
type Crowds = List<Crowd> where it.size <= 3
type Hundreds = Int where 0 <= it <= 10
type TextBytes = Int where 0 <= it <= 17_000_000  // The largest text counts for nearly this.
type FewCopies = Int where 0 <= it <= 9

test "whatever others have sent, there's room for a contributor's first ten copies of a paper" (
  crowds: Crowds,
  sent_before: FewCopies,
  text_bytes: TextBytes,
) {
  set_time_limit(5m)
  var state = State()
  for number, crowd in crowds {
    for i in 0..100 * crowd.hundreds {
      state.copies.insert("{number}.{i}", PaperCopy {
        ..samples.row("{number}.{i}"),
        paper: if crowd.is_same_paper { "moths" } else { "bats" },
        contributor: "{crowd.contributor}",
        text_bytes: crowd.text_bytes,
      })
    }
  }

  for i in 0..sent_before {
    state.copies.insert("{i}", PaperCopy { ..samples.row("{i}"), contributor: "bo" })
  }

  next = PaperCopy { ..samples.row("next"), contributor: "bo", text_bytes }
  expect admit(state, next, Transcript { pages: ["Moths fly."] }) is none
}

test "a contributor stores at most 10 GiB of text" {
  var state = State()
  state.copies.insert("a", PaperCopy {
    ..samples.row("a"),
    paper: "bats",
    text_bytes: (10 << 30) - 5,
  })

  check_quotas(state, PaperCopy { ..samples.row("b"), text_bytes: 5 })
  over = PaperCopy { ..samples.row("b"), text_bytes: 6 }
  expect check_quotas(state, over) fails error.Error { status: 403, .. }
  check_quotas(state, PaperCopy { ..over, contributor: "bo" })
}
