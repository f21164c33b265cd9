import ./helpers { Pick, answer, jumble, last_line, lines_of, margins, pick, used }

test "the garden fence" {
  expect margins("length = 14 m + 60 cm | panels = length / 180 cm, rounded up") == "14.6 m | 9"
}

test "total adds up the block above" {
  expect answer("1 km |  | side = 14 m | and then the gate | 60 cm | total") == "14.6 m"
  expect answer("$1 | # Paint | $2 | $3 | Total:") == "$5"
  expect answer("$2 | $3 |  |  | The sum of these (so far)") == "$5"
  expect answer("$2 | $3 | 10% of the total") == "$0.50"
  expect answer("$2 | $3 | $1 and the total") == "$6"
  expect answer("$2 |  | Paint | total") == "error: nothing above to total"
  expect answer("$2 | # Paint | total") == "error: nothing above to total"
}

test "a subtotal isn't counted twice" {
  expect margins("$10 | $20 | net = total | tax = 10% of net | total, rounded | total")
    == "$10 | $20 | $30 | $3 | $33 | $33"
}

test "a line that adds to the total, or takes from it, becomes the total so far" {
  prices = "Panels $400 | Gate $100"
  expect answer("{prices} | total + 20% tax | total") == "$600"
  expect margins("{prices} | total + 20% tax | total | less $150 deposit | total")
    == "$400 | $100 | $600 | $600 | -$150 | $450"
  expect margins("$401 | 15% off total, rounded up | $9 | total | total + 3 kg | total")
    == "$401 | $341 | $9 | $350 | error: can't add dollars and a weight | "
}

test "a percentage of the total is a cost, and any other use of it is left out" {
  expect margins(
    "$400 | $100 | total / 4 | total / 5 | left = $800 - total | Tip: 10% of total | total"
  ) == "$400 | $100 | $125 | $100 | $300 | $50 | $550"
}

test "a line that uses the total can stand apart from its block" {
  expect margins("$500 |  | total / 4 | total / 5 | $9 | total")
    == "$500 |  | $125 | $100 | $9 | $9"
  expect answer("$500 |  | total + 20% | $9 | total") == "$609"
  expect answer("$500 |  | 10% of total | total") == "$50"
}

test "the limits of the rules for totals" {
  expect answer("$100 | net = total | net + 20% | total") == "$220"
  expect margins("$100 | 10% of total | 10% of total | total") == "$100 | $10 | $11 | $121"
  expect answer("$100 | total / 0 | total") == ""
  expect answer("$100 | total in kg | total") == "$100"
}

test "the other limits that README.md gives" {
  expect margins("2 x lenght | 5 squared | 5' + 3\" | 500 CHF | A$5 + C$5")
    == "2 | 5 | 8 | 500 | $10"
  expect answer("$5 | Total = sum |  | $9 | total") == "$5"
  expect margins("6/1/2027 | 10-12 posts | 1/2 million | 3 T-posts | 10% off 20% off $100")
    == "≈ 0.0030 | -2 | 0.0000005 | error: no value after - | $82"
  expect answer("posts = 9 | posts second row") == "9 s"
  expect answer("Kitchen, less deposit: $100") == "$100"
}

test "the limits for negative discounts and near misses" {
  expect margins("(5% - 15%) off $100 | cut = -10% | cut off $100 | $120 / 50% off")
    == "$110 | -10% | $110 | $240"
  expect answer("n = 5 | n million") == "5"
}

test "beside another value, total is prose" {
  expect used("$1 | $40 in total") == "[$40] in total"
  expect used("$1 | a total of $40") == "a total of [$40]"
  expect used("$1 | (if dry) total") == "(if dry) [total]"
  expect answer("$1 | the sum of 3 and 4") == "7"
}

test "punctuation is read before total is, and what total strands is read after it" {
  expect used("$1 | total – $20") == "total – [$20]"
  expect used("$1 | $20 total %") == "[$20] total %"
  expect used("$1 | Gate –total $20") == "Gate –total [$20]"
}

test "a skipped conversion or rounding doesn't hide the total" {
  expect used("$400 | In dollars, the total") == "In dollars, the [total]"
  expect answer("$400 | $800 minus, in dollars, the total") == "$400"
  expect answer("$400 | $5 at minus rounded up {each("off", "fee")} total") == "-$395"
  expect used("$400 | $40.50 rounded up in total") == "[$40.50] [rounded up] in total"
}

test "a total of different kinds is an error" {
  expect answer("14 m | 3 kg | 1 m | total") == "error: can't add a length and a weight"
  expect answer("$50 | 10% | total")
    == `error: can't add dollars and a percentage; try "total cost"`
}

test "a total over a broken line has no answer" {
  lines = lines_of("a = 1 / 0 | 2 | all = total |  | a | 3 | total |  | 4 | total | all")
  expect lines.map(line => line.margin())[1..] == ["2", "", "", "", "3", "", "", "4", "4", ""]
  expect lines[6].outcome == :blocked(0)
  expect answer("1 m | 1 kg | 1 / 0 | total") == ""
}

const vocabulary = [
  "0", "1", "2.5", "99", "1,000", "3/4", "million", "+", "-", "*", "/", "^", "²", "(", ")", "%",
  "$", "m", "in", "L", "h", "sq", "per", "a", "and", "of", "off", "x", "to", "as", "rounded", "up",
  "nearest", "places", "total", "n", "=", "post", "é", "less", "than", "www.", "as % of", "⁻¹", "–",
  "p", "¢", "₽", "two", "sf", "\n", "\nn = ", "grand total", "cost", "plus", "add", "10%",
]

test "any jumble of the pad's words is worked out, and marked in order" (
  picks: List<Pick>,
  rest: Text,
) {
  for line in work_out(jumble(vocabulary, picks) + rest) {
    expect not line.margin().ends_with(" ")
    expect (line.outcome is :prose) == line.marks.is_empty()
    for at in 1..line.marks.size { expect line.marks[at - 1].end <= line.marks[at].start }
  }
}

// The exception is the 5 in `rounded to 5`, which is dimmed with the rest if there's nothing to
// round.
test "a number that stands by itself is never skipped" (words: List<u8>) {
  for line in work_out(jumble(vocabulary, words.map(word => Pick { word, touches_next: false }))) {
    var is_in_skipped_rounding = false
    for token in tokens.split(line.text) {
      if line.marks.any(mark => mark.start <= token.start and token.end <= mark.end) {
        is_in_skipped_rounding = false
      } else if token.text == "rounded" {
        is_in_skipped_rounding = true
      } else {
        expect token.kind is not :number or is_in_skipped_rounding
      }
    }
  }
}

const discount_words = [
  "$20", "2", "10%", "rate", "count", "total", "at", "10% off", "off", "of", "less", "minus", "-",
  "+", "(", ")", "rounded up", "fee", "at rate off", "x count off", "$20 off", "+ $20 off",
]

type DiscountWords = List<u8> where it.size <= 7

fn after_prices(text: Str) -> Line { last_line("rate = 5% | count = 3 | # Fence | $400 | {text}") }

// A discount line shows its share, so this puts one below a length, where it stays a percentage.
fn as_arithmetic(text: Str) -> Line {
  line = after_prices(text)
  if line.cost_change is none {
    line
  } else {
    last_line("rate = 5% | count = 3 |  | 400 m | {text}")
  }
}

// A label's less can have a "minus" skipped too, as in `Less deposit: - minus $20`, or the "off" in
// `Less deposit: $20 off`. This takes such words out of `plain`, which ends as `line` does.
fn without_skipped_signs(plain: Line, line: Line) -> Line {
  shift = line.text.size - plain.text.size
  var text = copy plain.text
  for mark in reverse plain.marks {
    is_skipped = not line.marks.any(other => other.start == mark.start + shift)
    follows_money = ["$5 ", "$20 "].any(amount => text[..mark.start].ends_with(amount))
    word = copy text[mark.start..mark.end]
    if is_skipped and (word == "minus" or follows_money and word.starts_with("off")) {
      text = "{text[..mark.start]}{text[mark.end..]}"
    }
  }

  as_arithmetic(text)
}

test "in any jumble, a label's less is dimmed just if it leaves the answer alone" (
  words: DiscountWords,
) {
  body = words.map(word => pick(discount_words, word)).join(" ")
  for start in ["$5 ", "total ", "10% ", ""] {
    line = as_arithmetic("Less deposit: {start}{body}")
    unlabeled = as_arithmetic("Deposit: {start}{body}")
    :answer(without_less) = unlabeled.outcome else continue

    // It's refused where it would make a charge of money off, as in `Less: 2 x -$20 off`.
    is_refused = line.outcome is :error(:unclear_discount | :might_be_price)
    if is_refused and without_less.base.is_negative() { continue }

    :answer(plain) = without_skipped_signs(unlabeled, line).outcome
      else panic("{line.text} needs a minus that it skips")
    :answer(answer) = line.outcome else panic("{line.text} has no answer")

    // Without a label's less, the one in `fee less $5` is prose.
    if start.is_empty() and body.contains("less") { continue }
    expect answer == if line.marks[0].start == 0 { plain.negated() } else { plain }
  }
}

test "in any jumble, an off that's dimmed makes no difference" (words: DiscountWords) {
  body = words.map(word => pick(discount_words, word)).join(" ")
  for start in ["$5 at ", "total x (", "Less: 10% ", "", "$50 - ", "Less: total "] {
    line = after_prices(start + body)
    if line.outcome is not :answer(_) { continue }
    for token in tokens.split(line.text) {
      if token.text != "off" or line.marks.any(mark => mark.start == token.start) { continue }
      without = "{line.text[..token.start]}fee{line.text[token.end..]}"
      if line.text[token.end..].starts_with(" of ") { continue }
      var outcome = copy after_prices(without).outcome

      // A sign may follow "off", as it may another skipped joining word, but not just any prose.
      if outcome is :error(:nothing_before(sign))
          and sign is "-" | "minus" | "less"
          and line.text[token.end..].starts_with(" {sign} ") {
        outcome = after_prices("{line.text[..token.start]}per{line.text[token.end..]}").outcome
      }

      expect outcome == line.outcome
    }
  }
}

test "in any jumble, an x with no value before it is like any other unknown name" (
  words: DiscountWords,
) {
  body = words.map(word => pick(discount_words, word)).join(" ")
  for start in ["", "2 * ", "$5 + (", "Room 12: ", "less ", "in cm, "] {
    for sign in ["", "- ", "minus "] {
      expect after_prices("{start}x {sign}{body}").outcome
        == after_prices("{start}y {sign}{body}").outcome
    }
  }
}

test "the README's examples" {
  page = """
    length = 14 m + 60 cm
    panels = length / 180 cm, rounded up
    posts = panels + 1 for the far end

    panels at $45.50 each
    posts at $12
    Gate: 15% off $120
    total + 20% tax
    """
  expect margins(page) == "14.6 m | 9 | 10 |  | $409.50 | $120 | $102 | $757.80"
  expect answer("3 out of 4 as %") == "75%" and answer("14.6 m in ft") == "≈ 47.9003 ft"
  expect answer("8.1 rounded up") == "9" and answer("2 / 3 rounded to 2 places") == "0.67"
  expect answer("14.6 m rounded down to the nearest 50 cm") == "1,450 cm"
  expect answer("post price = $12 | 3 x post price") == "$36"
}
