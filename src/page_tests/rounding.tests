// Rounding, and the step that it goes to.
import ../helpers { answer, check_page, entry, margins, pick, used, without_brackets }

test "rounding applies to all that's before it" {
  expect answer("14.6 m / 180 cm, rounded up") == "9"
  expect answer("14.6 m / 180 cm (rounded down)") == "8"
  expect answer("14.4 m / 180 cm, rounded up") == "8"
  expect answer("14.6 m / 180 cm, round up, plus 1") == "10"
  expect answer("2 x (2.5 rounded)") == "6"
  expect answer("14.6 m in ft, rounded") == "48 ft"
  expect answer("8.1 rounded up to whole panels") == "9"
}

test "rounding to places or to a step" {
  expect answer("2 / 3 rounded to 2 decimal places") == "0.67"
  expect answer("$10 / 3, rounded up to the nearest cent") == "$3.34"
  expect answer("$1,234 rounded to the nearest hundred") == "$1,200"
  expect answer("14.6 m rounded up to the next 180 cm") == "1,620 cm"
  expect answer("14.6 m rounded to the nearest foot") == "48 ft"
  expect answer("1 rounded to 99999 places") == "error: too many digits to work out exactly"
}

test "places can be counted in words, and significant figures are refused" {
  page = """
    1/3 rounded to two places
    8.16 rounded to one decimal place
    1235 rounded to 3 sig figs
    1234 rounded to two significant figures
    8.1 rounded up to be safe
    """
  refused = "error: round to places, not significant figures"
  expect margins(page) == "0.33 | 8.2 | {refused} | {refused} | 9"
}

test "a step can be a fraction, or a count of cents" {
  expect answer("7.3 in rounded to the nearest 1/8") == "7.25 in"
  expect answer("$7.33 rounded to the nearest 5 cents") == "$7.35"
  expect answer("7.3 rounded to the nearest 1 / 2") == "3.5"
}

test "a round post isn't rounded" {
  expect used("2.5 m rounded rail to go round") == "[2.5 m] rounded rail to go round"
  expect used("8.1, rounded up to be safe") == "[8.1], [rounded up] to be safe"
}

test "a rounding goes to the step that's written" {
  page = "23 rounded up to a multiple of 5 | 23 rounded to the next 10 | 8.567 rounded to 2 d.p."
    + " | $7.33 rounded to the nearest 5 cent | 2.1 h rounded up to the nearest quarter hour"
  expect margins(page) == "25 | 30 | 8.57 | $7.35 | 2.25 h"

  others = "$8.567 rounded to cents | 8.5674 rounded to the nearest thousandth"
    + " | 1.26 in rounded to the nearest 16th | 100 min rounded up to the next full hour"
  expect margins(others) == "$8.57 | 8.567 | 1.25 in | 2 h"
  expect answer("8.567 rounded {each("two places", "with two decimals", "(to 2 d.p.)")}") == "8.57"
  expect answer("130 min rounded up {each("by the hour", "in whole hours", "(to the hour)")}")
    == "3 h"
}

test "next rounds up, unless the line says down" {
  page = "20 rounded to the next 10 | 27 rounded down to the next 10"
    + " | 27 rounded to the next lower 10 | 8.1 rounded to the next panel"
  expect margins(page) == "20 | 20 | 20 | 9"
  expect used("8.1 rounded to the next panel") == "[8.1] [rounded to the next] panel"
}

const unclear = "error: can't tell what to round to"

test "a rounding step that can't be read is an error" {
  line = each(
    "23 rounded up to whole packs of 6",
    "23 rounded up in packs of 6",
    "8.1 rounded (to the next panel)",
    "23 rounded up to a multiple of pack",
    "23 rounded up to a multiple of pakc",
    "23 rounded up to the next dozen",
    "23 rounded to the nearest 1/pack",
    "8.567 rounded to 2 decimls",
    "8.567 rounded to the 2nd decimal place",
    "1234 rounded to -2 places",
    "1234 rounded to the nearest 10^2",
    "$7.33 rounded to the nearest 5 centimes",
    "100 min rounded to the nearest hour and a half",
    "$101 | plus 17.5% rounded to the nearest 5 centimes",
  )
  expect answer("pack = 6 |  | {line}") == unclear
}

test "significant figures are an error, however they're counted" {
  expect answer("12.34 s rounded to {each("1 digit", "2 s.f.", "2 figs")}")
    == "error: round to places, not significant figures"
  expect answer("12.34 rounded to twelve significant figures") == unclear
}

test "a multiple is never a product" {
  expect answer("23 to the next multiple of 5") == "error: no operator between 23 and 5"
}

test "words after a rounding that hold no step are skipped" {
  expect used("8.1 rounded up to whole panels") == "[8.1] [rounded up] to whole panels"
  for words in [
    "to whole panels",
    "to whole bags of cement",
    "to whole panels for two gates",
    "to fill the yard",
    "in case one breaks",
    "(to be safe)",
    "to an even number",
  ] {
    expect answer("8.1 rounded up {words}") == "9"
  }

  expect answer("$7.33 rounded to the nearest nickel") == "$7"
  expect answer("8.1 rounded up to whole panels at $45") == "$405"
  expect answer("23 rounded up to the nearest 10 screws") == "30"
  expect answer("$23 a day rounded to the nearest 5 {each("a day", "for cash")}") == "$25/day"
}

const openings = [
  "to",
  "to the nearest",
  "to nearest",
  "to the closest",
  "to a whole",
  "to the nearest full",
  "to a multiple of",
  "to the nearest multiple of",
  "to multiples of",
  "in steps of",
  "in increments of",
  "to the nearest billable",
  "to about",
  ", to the nearest",
  "nearest",
  "(to the nearest",
  "to a block of",
]

// Each size is written in words, and then in figures. Many are more than the pad can read.
const sizes = [
  ("5", "5"),
  ("five", "5"),
  ("fifteen", "15"),
  ("twenty-five", "25"),
  ("a dozen", "12"),
  ("two hundred", "200"),
  ("half", "0.5"),
  ("half a", "0.5"),
  ("half a dozen", "6"),
  ("quarter", "0.25"),
  ("quarter of an", "0.25"),
  ("one-tenth of a", "0.1"),
  ("tenths of a", "0.1"),
  ("three quarters of a", "0.75"),
  ("eighth", "0.125"),
  ("fifth of a", "0.2"),
  ("¼", "0.25"),
  ("1/4 of a", "0.25"),
  ("16th", "0.0625"),
  ("1/16th", "0.0625"),
  ("1/32nd of an", "0.03125"),
  ("2 and a half", "2.5"),
  ("ten thousandth", "0.0001"),
  ("10²", "100"),
  ("1e2", "100"),
  ("", "1"),
]

// A value, a word for a unit, and the unit in figures.
const measures = [
  ("1234.56789", "", "1"),
  ("1234.56789 min", "hour", "1 h"),
  ("1234.56789 h", "minutes", "1 min"),
  ("1234.56789 ft", "inch", "1 in"),
  ("$1234.56789", "dollar", "$1"),
  ("$1234.56789", "cent", "$0.01"),
  ("£1234.56789", "pennies", "£0.01"),
]

test "however a step is written, it's followed or it's an error" (opening: u8, size: u8) {
  (start, (words, figures)) = (pick(openings, opening), sizes[size % sizes.size])
  for way in ["", "up", "down"] {
    for (value, word, unit) in measures {
      spaced = "{words} {word}".trim()
      for written in ["{spaced}", spaced.replace(" ", "-"), "{words}-{word}".trim_chars("-")] {
        line = "{value} rounded {way} {start} {written}{")".repeat(start.count("("))}"
        step = "({figures} x {unit})"
        expected = answer("({value} / {step} rounded {way}) x {step}")
        expect answer(line) == expected or answer(line).starts_with("error")
      }
    }
  }
}

const places = [
  "places", "d.p.", "d.p", "DP", "dps", "dec. places", "decimal points", "pl", "spots",
]

test "however places are written, they're followed or they're an error" {
  for start in ["to", "off to", "to the nearest", "to just", ", to"] {
    for count in ["2", "two"] {
      for word in places {
        if (start, word) == ("to the nearest", "spots") { continue }  // That's like `10 screws`.
        expect answer("8.567 rounded {start} {count} {word}") is "8.57"
          | "error: can't tell what to round to"
      }
    }
  }
}

table Stride   | text: Str             | plainly: Str {
  fraction     | "3/8"                 | "0.375"
  of_unit      | "1/8 in"              | "0.125 in"
  cents        | "5 cents"             | "0.05"
  pence        | "20 pence"            | "0.2"
  half_unit    | "half inch"           | "0.5 in"
  ten_units    | "ten metres"          | "10 m"
  ten_thousand | "ten thousand"        | "10,000"
  both         | "hundred thousand ft" | "100,000 ft"
}

test "a step is the same, however it's written" (count: u32, stride: Stride) {
  for way in ["", "up", "down"] {
    request = "{count} ft / 7 rounded {way} to the nearest"
    expect answer("{request} {stride.text}") == answer("{request} {stride.plainly}")
  }
}

const counts = [
  "zero", "One", "two", "three", "four", "five", "six", "seven", "eight", "nine", "TEN",
]

test "a count of places is the same in words, and a count of figures is never a step" {
  start = "[1000] [/] [7] [rounded{each("", " up", " down")} to"
  for count, word in counts {
    plainly = answer(without_brackets("{start} {count} places"))
    for noun in ["place", "places", "decimals", "decimal places", "dp"] {
      check_page([entry("{start} {word} {noun}] or so", plainly)])
    }

    for noun in ["significant", "significant figures", "sig figs", "SF", "figures", "digits"] {
      for written in ["{word}", "{count}", "the nearest {count + 10}"] {
        check_page([
          entry(
            "{start} {written} {noun}] or so",
            "error: round to places, not significant figures",
          ),
        ])
      }
    }
  }
}
