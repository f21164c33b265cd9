// Going on from the last answer with `previous`.
import ../helpers { Pick, answer, jumble, lines_of, margins, used, without_brackets }
import ../line { Line }
import ../tokens

const no_previous = "error: no previous answer"

test "previous is the last answer, with its units" {
  page = "14 m + 60 cm | previous / 180 cm | previous rounded up | previous at $45.50 each"
  expect margins(page) == "14.6 m | ≈ 8.1111 | 9 | $409.50"
  expect margins("2 m | previous in cm | previous x previous") == "2 m | 200 cm | 40,000 cm²"
  expect margins("$60 | $36 | total | share = previous / 4 | 10% of previous, for the tip")
    == "$60 | $36 | $96 | $24 | $2.40"
}

test "previous is exact, and passes over blank lines, headings and prose" {
  expect margins("10 / 3 |  | # Check | Ask about hinges | Previous x 3 | previous")
    == "≈ 3.3333 |  |  |  | 10 | 10"
}

test "with no answer above, previous is an error" {
  expect margins("# Fence | previous + 5") == " | {no_previous}"
  expect margins("PREVIOUS | total") == "{no_previous} | "
}

test "previous never passes over a broken line" {
  lines = lines_of("5 | 1 / 0 |  | Ask Sam | previous + 1 | $120 at previous off | 7 | previous")
  expect lines[4].outcome == :blocked(1) and lines[5].outcome == :blocked(1)
  expect lines[7].margin() == "7"
}

test "previous is colored as a name" {
  for above in ["5", "1 / 0", "# Fence"] {
    expect lines_of("{above} | previous + 5")[1].marks.map(mark => mark.role)
      == [:name, :operator, :number]
  }
}

test "before a skipped word or a unit, beside a value or in a label, previous is prose" {
  page = "$40 | Ask the previous owner | previous month $55 | Previous: $70 | $80 previous"
  expect margins(page) == "$40 |  | $55 | $70 | $80"
  expect used("$40 | Ask the previous owner") == "Ask the previous owner"
  expect used("$40 | previous month $55") == "previous month [$55]"
  expect used("$40 | Previous: $70") == "Previous: [$70]"
  expect used("$40 | $80 previous") == "[$80] previous"
  expect used("$40 | $120 x previous, note: ask") == "[$120] x previous, note: ask"
}

test "a name that's defined wins over previous" {
  page = "previous balance = $40 | $5 | previous balance + previous | previous = 7 | 2"
    + " | previous x 3"
  expect margins(page) == "$40 | $5 | $45 | 7 | 2 | 21"
  expect margins("3 | previous = previous + 1 | 9 | previous") == "3 | 4 | 9 | 4"
}

test "a previous percentage can be a share or a discount" {
  expect answer("10% | previous of $50") == "$5"
  for line in ["previous off $120", "$120 at previous off", "$120 - previous off"] {
    expect answer("10% | {line}") == "$108"
  }

  expect margins("$120 | cut = 10% | previous off | total cost") == "$120 | 10% | -$12 | $108"
  expect margins("$120 | vat = 10% | plus previous | total cost") == "$120 | 10% | $12 | $132"
  expect answer("10% | Cross the previous off the list") == ""
  expect used("10% | $120 at previous off-peak") == "[$120] at previous off-peak"
  expect used("$5 | $20 and previous off") == "[$20] and previous off"
}

test "the grand total doesn't count a total again through previous" {
  expect answer("$100 | total | previous | previous | grand total") == "$100"
  expect answer("$100 | total | 10% of previous | grand total") == "$110"
  expect answer("$100 | total | previous + 20% | grand total") == "$120"
}

test "below a tax line previous is the share, which the grand total doesn't count again" {
  expect margins("$100 | plus 20% VAT | previous | grand total") == "$100 | $20 | $20 | $120"
}

// Each has in brackets what the arithmetic uses.
const as_prose = [
  "previous %",
  "previous €",
  "previous sq ft",
  "previous 2027-01-06",
  "previous www.shop.example",
  "previous at the yard",
  "previous at (the yard)",
  "previous and next",
  "previous per person",
  "previous in the shed",
  "previous-year price [$55]",
  "next/previous",
  "previous, [$55]",
  "previous – [$55]",
  "previous and previous [$55]",
  "previous previous at the yard",
  "previous and total [$55]",
  "previous – % [$55]",
  "previous [(][-][$55][)]",
  "previous –previous – [previous]",
  "[$55] (previous + tax) previous",
  "previous [total]",
  "[total], previous",
  "[$55] (same as previous)",
  "[$55] and then previous",
  "[$55] well-known previous",
  "[$55] [rounded up] previous",
  "[$55] at the previous rate",
  "previous, [gate] [=] [$55]",
]

const as_value = [
  "Same as [previous].",
  "[previous], for the previous owner",
  "[previous] (see note)",
  "[previous] – see note",
  "[previous] // as before",
  "[previous][²]",
  "[previous] [per m]",
  "[previous][/][previous]",
  "[previous][-][$5]",
  "[previous] [and] another [10%] [off]",
  "[less] [previous]",
  "[–][previous]",
  "- [previous]",
  "In dollars, the [previous]",
  "Previous: [previous]",
  "[Less] refund: [previous]",
  "[15%] [off] the [previous]",
  "[(][previous] [+] [$5][)] [x] [2]",
]

test "the neighbors of previous decide whether it's prose" {
  for line in as_prose[..] + as_value {
    page = "$40 | {without_brackets(line)}"
    expect used(page) == line and not answer(page).starts_with("error")
  }
}

const words = [
  "previous", "previous", "Previous", "previous", "$20", "2", "10%", "total", "+", "-", "–", "/",
  "x", "and", "less", "of", "off", "per", "the", "owner", "kg", "%", "²", "in", "rounded up", "(",
  ")", ",", ":", "gate =",
]

type Picks = List<Pick> where it.size <= 8

// What the line above holds. It's named with a word that's as long as "previous".
const answers = ["$40", "3", "10%", "1 / 0"]

fn below(above: Str, text: Str) -> List<Line> {
  lines_of("$100 | lastline = {above} | {text} | total cost | grand total")
}

// In `$20previous`, the word is only part of a price that can't be read.
fn is_value(line: Line, word: tokens.Token) -> Bool {
  line.marks.any(mark => mark.start == word.start)
}

fn is_used(line: Line, token: tokens.Token) -> Bool {
  line.marks.any(mark => mark.start <= token.start and token.end <= mark.end)
}

test "in any jumble, previous is like an unknown word if it's dimmed, and else like a name" (
  picks: Picks,
) {
  for above in answers {
    lines = below(above, jumble(words, picks))
    var plainly = copy lines[2].text
    for token in tokens.split(lines[2].text) {
      if token.text != "previous" { continue }
      word = if is_value(lines[2], token) { "lastline" } else { "formerly" }
      plainly = "{plainly[..token.start]}{word}{plainly[token.end..]}"
    }

    // Only a name for what may be a plain number takes a unit, as in `n in in` and `n (or so) kg`.
    takes_unit = above is "3" | "1 / 0"
      and ["lastline in", ")%", ") %", ")kg", ") kg", ")in", ") in"].any(
        text => plainly.contains(text)
      )
    if takes_unit and plainly.contains("lastline") { continue }

    // Only later totals tell it from a name.
    for at, expected in below(above, plainly) {
      if at > 2 and plainly.contains("lastline") { break }
      expect lines[at].marks == expected.marks
      expect lines[at].margin().lower_ascii()
        == expected.margin()
          .replace("lastline", "previous")
          .replace("formerly", "previous")
          .lower_ascii()
    }
  }
}

test "in any jumble, previous isn't used before a skipped word or beside a value" (picks: Picks) {
  start = each("", "previous and ")  // Jumbles seldom have a word after a "previous" that is used.
  for above in answers {
    line = below(above, start + jumble(words, picks))[2]

    // The "of" in `$20 less a deposit of total` is refused, and isn't just skipped.
    if line.outcome is :error(:no_operator(left, right)) and not line.text.contains("less") {
      expect left.lower_ascii() != "previous" and right.lower_ascii() != "previous"
    }

    found = tokens.split(line.text)
    for at in 1..found.size {
      (word, next) = (found[at - 1], found[at])
      if word.text != "previous" or not is_value(line, word) or next.kind is not :word { continue }
      expect is_used(line, next) or next.text == "off" and above is "10%" | "1 / 0"
    }
  }
}

test "the limits of previous" {
  expect margins("$50 | 10% of previous for the tip") == "$50 | 10%"
  expect margins("3 | previous kg | $previous | (previous) dollars") == "3 |  | 3 | $3"
}
