fn is_one(ink: Str) -> Bool { end_of(ink, 0) == ink.size }

test "a date has one of five forms, and its values aren't checked" {
  expect is_one(
    each(
      "3May2026",
      "99September0000",
      "03Sep2026",
      "May3,2026",
      "December31,2026",
      "3/5/2026",
      "13/45/2026",
      "3.5.2026",
      "2026-05-03",
    )
  )
}

test "nothing else is a date" {
  expect not is_one(
    each(
      "",
      "3may2026",
      "3MAY2026",
      "3Sept2026",
      "3Ma2026",
      "3May26",
      "3May20261",
      "123May2026",
      "3May,2026",
      "May2026",
      "May32026",
      "May123,2026",
      "3/5.2026",
      "3-5-2026",
      "3/123/2026",
      "2026/05/03",
      "2026-5-03",
      "2026-05-3",
      "\u{663}May2026",
    )
  )
}

// What follows a date is never part of it.
expect end_of("on3/5/202612", 2) == 10
expect end_of("2026-05-0312", 0) == 10
