// Units on a line, and converting between them.
import ../helpers { answer, margins, used }

test "units are carried through a line" {
  expect answer("14 m + 60 cm") == "14.6 m"
  expect answer("14.6m / 180cm") == "≈ 8.1111"
  expect answer("3 Metres x 50 cm") == "1.5 m²"
  expect answer("3 posts at $12.50 each") == "$37.50"
  expect answer("5 € + 2 euros") == "€7"
  expect answer("150 km / 2 hours") == "75 km/h"
  expect answer("(3 + 4) m") == "7 m"
  expect answer("(3 m)² x 2³") == "72 m²"
  expect answer("1 m² + 1 m2 + 1 m^2 + 1 sq m + 1 sqm") == "5 m²"
}

test "a unit after a value that has one doesn't multiply it" {
  expect margins("(2 m + 3 m) m | ($20 + $5) dollars") == "5 m | $25"
  expect answer("vat = 20% | vat % of $50") == "$10"
}

test "feet and inches, and fractions of them" {
  expect answer("5 ft 3 in x 2") == "10.5 ft"
  expect answer("1 h 30 min 36 s") == "1.51 h"
  expect answer("3/4 in + 1in") == "1.75 in"
  expect answer("1½ ft + ¼ yd") == "2.25 ft"
  expect answer("3 in 5 ft") == "error: no operator between 3 in and 5 ft"
  expect answer("3 m 5 m") == "error: no operator between 3 m and 5 m"
}

test "a word is a unit only where a unit belongs" {
  expect used("5 in the shed") == "[5] in the shed"
  expect used("a second gate takes 2 days a metre") == "a second gate takes [2 days a metre]"
  expect used("$12 a post") == "[$12] a post"
}

test "adding different kinds is an error" {
  expect answer("14 m + 3 kg") == "error: can't add a length and a weight"
  expect answer("14 m - 3") == "error: can't take a plain number from a length"
  expect answer("$5 + €5") == "error: can't add dollars and euros"
  expect answer("1 L and 1 km/h") == "error: can't add a volume and an amount in km/h"
}

test "an answer converts to any unit of its kind" {
  expect answer("14 m + 60 cm in cm") == "1,460 cm"
  expect answer("6 in in mm") == "152.4 mm"
  expect answer("(1 ft + 1 ft) to in") == "24 in"
  expect answer("10 m x 2 m x 5 cm as litres") == "1,000 L"
  expect answer("60 mph in km per hour") == "96.56064 km/h"
  expect answer("30 out of 120 as a percentage") == "25%" and answer("1/8 as %") == "12.5%"
  expect answer("3 kg in m") == "error: can't turn a weight into a length"
  expect answer("5 in cm") == "error: can't turn a plain number into a length"
}

test "the words in total have no inches" {
  expect margins("3 boxes x 4 in total | (2 m + 3 m) in total") == "12 | 5 m"
}

table Figure | text: Str      | unit: Str {
  count      | "3 boxes x 4"  | ""
  fraction   | "3/4"          | ""
  length     | "2 m + 30 cm"  | "metres"
  inches     | "5 inches"     | "inches"
  area       | "2 m x 3 m"    | "m²"
  money      | "$20 + $5"     | "dollars"
  speed      | "150 km / 2 h" | "km/h"
  share      | "5% + 5%"      | "%"
}

test "words that say what an answer already is leave it as it is" (figure: Figure) {
  for ending in ["", "in all", "in total", "in sum", "total"] {
    expect answer("{figure.text} {ending}") == answer(figure.text)
    expect answer("({figure.text}) {figure.unit} {ending}") == answer(figure.text)
  }
}

test "a share that's taken can be found again, however it's asked for" (count: u8, figure: Figure) {
  whole = "({figure.text})"
  for word in ["as", "as a", "in", "to a"] {
    for percent in ["%", "percent", "per cent", "percentage"] {
      expect answer("{count} / 100 {word} {percent}") == "{count}%"
      expect answer("{count}% of {whole} {word} {percent} of {figure.text}") == "{count}%"
    }
  }
}
