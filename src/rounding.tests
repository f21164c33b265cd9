// The step that a rounding goes to.
import ./estimates { answer, margins, used }

const unclear = "error: can't tell what to round to"

test "a rounding goes to the step that's written" {
  page = "23 rounded up to a multiple of 5 | 23 rounded to the next 10 | 8.567 rounded to 2 d.p."
    + " | $7.33 rounded to the nearest 5 cent | 2.1 h rounded up to the nearest quarter hour"
  expect margins(page) == "25 | 30 | 8.57 | $7.35 | 2.25 h"

  others = "$8.567 rounded to cents | 8.5674 rounded to the nearest thousandth"
    + " | 1.26 in rounded to the nearest 16th | 100 min rounded up to the next full hour"
  expect margins(others) == "$8.57 | 8.567 | 1.25 in | 2 h"
}

test "next rounds up, unless the line says down" {
  page = "20 rounded to the next 10 | 27 rounded down to the next 10"
    + " | 27 rounded to the next lower 10 | 8.1 rounded to the next panel"
  expect margins(page) == "20 | 20 | 20 | 9"
  expect used("8.1 rounded to the next panel") == "[8.1] [rounded to the next] panel"
}

test "a step that can't be read is an error" {
  line = each(
    "23 rounded up to whole packs of 6",
    "23 rounded up in packs of 6",
    "23 rounded up to a multiple of pack",
    "23 rounded up to a multiple of pakc",
    "23 rounded up to the next dozen",
    "8.567 rounded to 2 decimls",
    "8.567 rounded to the 2nd decimal place",
    "1234 rounded to -2 places",
    "1234 rounded to the nearest 10^2",
    "$7.33 rounded to the nearest 5 centimes",
    "100 min rounded to the nearest hour and a half",
    "$101 | plus 17.5% rounded to the nearest 5 centimes",
  )
  expect answer("pack = 6 |  | {line}") == unclear
}

test "other words are still skipped" {
  expect used("8.1 rounded up to whole panels") == "[8.1] [rounded up] to whole panels"
  for words in [
    "to whole panels",
    "to whole bags of cement",
    "to whole panels for two gates",
    "to fill the yard",
    "in case one breaks",
    "(to be safe)",
    "to an even number",
  ] {
    expect answer("8.1 rounded up {words}") == "9"
  }

  expect answer("8.1 rounded up to whole panels at $45") == "$405"
  expect answer("23 rounded up to the nearest 10 screws") == "30"
  expect answer("$23 a day rounded to the nearest 5 {each("a day", "for cash")}") == "$25/day"
}
