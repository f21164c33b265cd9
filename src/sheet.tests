import ./helpers { Pick, all_used, answer, jumble, last_line, lines_of, margins, pick, used }

test "decimal arithmetic is exact" {
  expect answer("0.1 + 0.2") == "0.3"
  expect answer("1 / 3 * 3") == "1"
  expect answer("1 / 3") == "≈ 0.3333"
  expect answer("99,999,999,999,999,999,999 + 0.01") == "99,999,999,999,999,999,999.01"
  expect answer("2.5k + 1 million") == "1,002,500"
}

test "words such as thousand each multiply" {
  expect margins("2 hundred thousand | $3 trillion") == "200,000 | $3,000,000,000,000"
}

test "operators bind as they do on paper" {
  expect answer("2 + 3 * 4") == "14"
  expect answer("(2 + 3) × 4") == "20"
  expect answer("10 - 3 - 2") == "5"
  expect answer("24 ÷ 4 / 2") == "3"
  expect answer("2^3^2") == "512"
  expect answer("-2^2") == "-4"
  expect answer("2^-1 * 3 − -1") == "2.5"
}

test "the arithmetic is picked out of a sentence" {
  expect answer("We need 3 boxes plus about 4 more, on the 2nd at 9:30.") == "7"
  expect answer("12 cakes divided by our 4 guests") == "3"
  expect answer("3 posts at 12 each and another 4 for nails") == "40"
  expect answer("2x4 less 1") == "7"
  expect answer("3 out of 4") == "0.75"
  expect answer("2 x -3") == "-6"
  expect answer("2 at minus $20") == "-$40"
  expect answer("the low was -3") == "-3"
  expect answer("Plus 5 for delivery") == "5"
}

test "a sign can follow a joining word that's skipped" {
  expect margins("a low of minus 5 | Money off - $5 | $5 minus off minus $20") == "-5 | -$5 | $25"
}

test "an x that isn't defined doesn't leave the rest of a subtraction" {
  expect answer("x - 3") == "error: no value before -"
  expect answer("2 * x - 3") == "error: no value before -"
}

test "a line with no value is just prose" {
  expect margins(" | Nuts + bolts :-) and so on | // 1 + 1") == " |  | "
}

test "a line whose values don't join up is an error, and not a guess" {
  expect answer("room 12 costs 40") == "error: no operator between 12 and 40"
  expect answer("12 per post for 5 posts") == "error: no operator between 12 and 5"
  expect answer("2 (3 + 4)") == "error: no operator between 2 and ("
  expect answer("2 * lenght") == "error: no value after *"
  expect answer("2 divided by lenght") == "error: no value after divided by"
  expect answer("lenght - 3") == "error: no value before -"
  expect answer("lenght-3") == "error: no value before -"
  expect answer("1 + lenght + 3") == "error: no value before +"
  expect answer("(1 + 2") == "error: ( is never closed"
  expect answer("1 + 2)") == "error: ) closes nothing"
  expect answer("a) Gate $120") == "error: ) closes nothing"
}

test "a subtraction isn't taken for a date" {
  expect margins("$400 | Gate $1000-50-25 | total")
    == "$400 | error: can't take a plain number from dollars | "
  expect answer("1000-50-25") == "925"
}

test "arithmetic that can't be done is an error" {
  expect answer("1 / (2 - 2)") == "error: can't divide by zero"
  expect answer("2^0.5") == "error: a power has to be a whole number"
  expect answer("9^9^9") == "error: too many digits to work out exactly"
  expect answer("9".repeat(10_001)) == "error: too many digits to work out exactly"
}

test "parentheses can nest to any depth" {
  expect answer("{"(1 + ".repeat(20_000)}1{")".repeat(20_000)}") == "20,001"
}

test "an everyday word is used only where it joins two values" {
  expect used("3 posts at the shop and a gate at 5") == "[3] posts at the shop and a gate [at] [5]"
  expect used("at 3 and 4 per gate") == "at [3] [and] [4] per gate"
}

test "an en dash that touches a price is its minus" {
  page = "Panels $400 | Refund –$20 | Gate – $120 | Latch–$5 | Washer 50¢ | total"
  expect margins(page) == "$400 | -$20 | $120 | $5 | $0.50 | $505.50"
  expect all_used(page)[1..4] == ["Refund [–][$20]", "Gate – [$120]", "Latch–[$5]"]
}

test "hyphens and asides are prose" {
  expect used("3 well-made and/or drop-in posts") == "[3] well-made and/or drop-in posts"
  expect used("(3 (nuts + (small) bolts) + 4)") == "[(][3] (nuts + (small) bolts) [+] [4][)]"
  expect answer("2 * (lenght)") == "error: no value after *"
}

test "units are carried through a line" {
  expect answer("14 m + 60 cm") == "14.6 m"
  expect answer("14.6m / 180cm") == "≈ 8.1111"
  expect answer("3 Metres x 50 cm") == "1.5 m²"
  expect answer("3 posts at $12.50 each") == "$37.50"
  expect answer("5 € + 2 euros") == "€7"
  expect answer("150 km / 2 hours") == "75 km/h"
  expect answer("(3 + 4) m") == "7 m"
  expect answer("(3 m)² x 2³") == "72 m²"
  expect answer("1 m² + 1 m2 + 1 m^2 + 1 sq m + 1 sqm") == "5 m²"
}

test "a raised power can have any digits, and a sign" {
  expect margins("2²³ | 10⁻³ | 10⁶ | 2 m⁴") == "8,388,608 | 0.001 | 1,000,000 | 2 m⁴"
}

test "a power of a percentage raises the whole percentage" {
  expect answer("$1,000 x 105%^10") == "≈ $1,628.89"
}

test "a unit after a value that has one doesn't multiply it" {
  expect margins("(2 m + 3 m) m | ($20 + $5) dollars") == "5 m | $25"
  expect answer("vat = 20% | vat % of $50") == "$10"
}

test "feet and inches, and fractions of them" {
  expect answer("5 ft 3 in x 2") == "10.5 ft"
  expect answer("1 h 30 min 36 s") == "1.51 h"
  expect answer("3/4 in + 1in") == "1.75 in"
  expect answer("1½ ft + ¼ yd") == "2.25 ft"
  expect answer("3 in 5 ft") == "error: no operator between 3 in and 5 ft"
  expect answer("3 m 5 m") == "error: no operator between 3 m and 5 m"
}

test "a word is a unit only where a unit belongs" {
  expect used("5 in the shed") == "[5] in the shed"
  expect used("a second gate takes 2 days a metre") == "a second gate takes [2 days a metre]"
  expect used("$12 a post") == "[$12] a post"
}

test "a sign or a unit among skipped words leaves the value alone" {
  expect used("Gate $120 (VAT % unknown)") == "Gate [$120] (VAT % unknown)"
  expect answer("Gate $120 (oak) second hand") == "$120"
  expect answer("area = 20 | area covered m²") == "20"
  expect answer("area = 20 | area covered m^2") == "error: no value before ^"
  expect answer("3 (or so) days") == "3 days"
}

test "adding different kinds is an error" {
  expect answer("14 m + 3 kg") == "error: can't add a length and a weight"
  expect answer("14 m - 3") == "error: can't take a plain number from a length"
  expect answer("$5 + €5") == "error: can't add dollars and euros"
  expect answer("1 L and 1 km/h") == "error: can't add a volume and an amount in km/h"
}

test "percentages" {
  expect answer("20% of the 50 m") == "10 m"
  expect answer("$50 + 10%") == "$55"
  expect answer("200 less 12.5 per cent") == "175"
  expect answer("200 + (5 + 5)%") == "220"
  expect answer("15 percent off 3 posts at $20") == "$51"
  expect answer("$100 + 10% of $50") == "$105"
  expect answer("100% - 20%") == "80%"
  expect answer("$1,000 x (1 + 5%)^10") == "≈ $1,628.89"
  expect answer("$1,000 at 5% a year x 6 months") == "$25"
  expect answer("10% + $5") == "error: can't add a percentage and dollars"
}

test "converting" {
  expect answer("14 m + 60 cm in cm") == "1,460 cm"
  expect answer("6 in in mm") == "152.4 mm"
  expect answer("(1 ft + 1 ft) to in") == "24 in"
  expect answer("10 m x 2 m x 5 cm as litres") == "1,000 L"
  expect answer("60 mph in km per hour") == "96.56064 km/h"
  expect answer("30 out of 120 as a percentage") == "25%" and answer("1/8 as %") == "12.5%"
  expect answer("3 kg in m") == "error: can't turn a weight into a length"
  expect answer("5 in cm") == "error: can't turn a plain number into a length"
}

test "in % after a plain number isn't inches" {
  expect margins("45/60 in % | 3 out of 4 in % | 0.25 in % | 3/4 in + 1 in")
    == "75% | 75% | 25% | 1.75 in"
}

test "one value as a percentage of another" {
  expect used("20 as a percentage of 50") == "[20] [as a percentage] [of] [50]"
  expect answer("20 as a percentage of 50") == "40%"
  expect answer("3 out of 4 as a %") == "75%"
  expect margins("$80 | $20 | $20 as % of the total | total") == "$80 | $20 | 20% | $100"
  expect answer("0.25 as % of the budget") == "25%" and answer("(1/5 as %) of 50") == "10"
}

test "the garden fence" {
  expect margins("length = 14 m + 60 cm | panels = length / 180 cm, rounded up") == "14.6 m | 9"
}

test "a name can have several words, and the longest is meant" {
  page = "post = 2 | Post Price = $12 | wall 1 = 3 m | drop-off = $5 | "
  expect answer("{page}post x post price + drop-off") == "$29"
  expect answer("{page}WALL 1 * post") == "6 m"
}

test "words that lead up to a name aren't part of it" {
  expect used("- So the height = 2 m at most") == "- So the [height] [=] [2 m] at most"
  expect answer("For side 2, my height = 2 m | height") == "2 m"
  expect answer("3 + 4 =") == "7"
  expect answer("n = 3 | n² =") == "9"
}

test "a name means its latest value above" {
  expect margins("n | n = 1 | n = n + 1 | n") == " | 1 | 2 | 2"
}

test "a name wins over a unit, except straight after a number" {
  expect answer("days = 4 | $100/days") == "$25"
  expect answer("days = 4 | 2 days x days") == "8 days"
  expect answer("x = 4 | 2x") == "error: no operator between 2 and x"
}

test "a name for a plain number takes a unit" {
  page = """
    n = 5
    $n
    n kg + n m
    n percent of 50
    n in the shed
    h = 2
    n h
    side = 5 m
    side second row
    """
  expect margins(page)
    == "5 | $5 | error: can't add a weight and a length | 2.5 | 5"
      + " | 2 | error: no operator between n and h | 5 m | 5 m"
}

test "what depends on a broken line has no answer" {
  lines = lines_of("a = 1 m | a = 1 m + 1 kg | b = a * 0 | b + 1 / 0 | 2 + 2")
  expect lines[2].outcome == :blocked(1) and lines[3].outcome == :blocked(1)
  expect lines.map(line => line.margin())[2..] == ["", "", "4"]
  expect margins("a = 1 | a = lenght | a") == "1 | error: no value after = | "
}

test "squaring over and over stops with an error" {
  expect lines_of("n = 10{" | n = n * n".repeat(50)}")[14..16].map(line => line.margin())
    == ["error: too many digits to work out exactly", ""]
}

test "total adds up the block above" {
  expect answer("1 km |  | side = 14 m | and then the gate | 60 cm | total") == "14.6 m"
  expect answer("$1 | # Paint | $2 | $3 | Total:") == "$5"
  expect answer("$2 | $3 |  |  | The sum of these (so far)") == "$5"
  expect answer("$2 | $3 | 10% of the total") == "$0.50"
  expect answer("$2 | $3 | $1 and the total") == "$6"
  expect answer("$2 |  | Paint | total") == "error: nothing above to total"
  expect answer("$2 | # Paint | total") == "error: nothing above to total"
}

test "a subtotal isn't counted twice" {
  expect margins("$10 | $20 | net = total | tax = 10% of net | total, rounded | total")
    == "$10 | $20 | $30 | $3 | $33 | $33"
}

test "a line that adds to the total, or takes from it, becomes the total so far" {
  prices = "Panels $400 | Gate $100"
  expect answer("{prices} | total + 20% tax | total") == "$600"
  expect margins("{prices} | total + 20% tax | total | less $150 deposit | total")
    == "$400 | $100 | $600 | $600 | -$150 | $450"
  expect margins("$401 | 15% off total, rounded up | $9 | total | total + 3 kg | total")
    == "$401 | $341 | $9 | $350 | error: can't add dollars and a weight | "
}

test "a percentage of the total is a cost, and any other use of it is left out" {
  expect margins(
    "$400 | $100 | total / 4 | total / 5 | left = $800 - total | Tip: 10% of total | total"
  ) == "$400 | $100 | $125 | $100 | $300 | $50 | $550"
}

test "a line that uses the total can stand apart from its block" {
  expect margins("$500 |  | total / 4 | total / 5 | $9 | total")
    == "$500 |  | $125 | $100 | $9 | $9"
  expect answer("$500 |  | total + 20% | $9 | total") == "$609"
  expect answer("$500 |  | 10% of total | total") == "$50"
}

test "the limits of the rules for totals" {
  expect answer("$100 | net = total | net + 20% | total") == "$220"
  expect margins("$100 | 10% of total | 10% of total | total") == "$100 | $10 | $11 | $121"
  expect answer("$100 | total / 0 | total") == ""
  expect answer("$100 | total in kg | total") == "$100"
}

test "the other limits that README.md gives" {
  expect margins("2 x lenght | 5 squared | 5' + 3\" | 500 CHF | A$5 + C$5")
    == "2 | 5 | 8 | 500 | $10"
  expect answer("$5 | Total = sum |  | $9 | total") == "$5"
  expect margins("6/1/2027 | 10-12 posts | 1/2 million | 3 T-posts | 10% off 20% off $100")
    == "≈ 0.0030 | -2 | 0.0000005 | error: no value after - | $82"
  expect answer("posts = 9 | posts second row") == "9 s"
  expect answer("Kitchen, less deposit: $100") == "$100"
}

test "the limits for negative discounts and near misses" {
  expect margins("(5% - 15%) off $100 | cut = -10% | cut off $100 | $120 / 50% off")
    == "$110 | -10% | $110 | $240"
  expect answer("n = 5 | n million") == "5"
}

test "beside another value, total is prose" {
  expect used("$1 | $40 in total") == "[$40] in total"
  expect used("$1 | a total of $40") == "a total of [$40]"
  expect used("$1 | (if dry) total") == "(if dry) [total]"
  expect answer("$1 | the sum of 3 and 4") == "7"
}

test "punctuation is read before total is, and what total strands is read after it" {
  expect used("$1 | total – $20") == "total – [$20]"
  expect used("$1 | $20 total %") == "[$20] total %"
  expect used("$1 | Gate –total $20") == "Gate –total [$20]"
}

test "in total has no inches" {
  expect margins("3 boxes x 4 in total | (2 m + 3 m) in total") == "12 | 5 m"
}

test "a skipped conversion or rounding doesn't hide the total" {
  expect used("$400 | In dollars, the total") == "In dollars, the [total]"
  expect answer("$400 | $800 minus, in dollars, the total") == "$400"
  expect answer("$400 | $5 at minus rounded up {each("off", "fee")} total") == "-$395"
  expect used("$400 | $40.50 rounded up in total") == "[$40.50] [rounded up] in total"
}

test "a total of different kinds is an error" {
  expect answer("14 m | 3 kg | 1 m | total") == "error: can't add a length and a weight"
  expect answer("$50 | 10% | total")
    == `error: can't add dollars and a percentage; try "total cost"`
}

test "a total over a broken line has no answer" {
  lines = lines_of("a = 1 / 0 | 2 | all = total |  | a | 3 | total |  | 4 | total | all")
  expect lines.map(line => line.margin())[1..] == ["2", "", "", "", "3", "", "", "4", "4", ""]
  expect lines[6].outcome == :blocked(0)
  expect answer("1 m | 1 kg | 1 / 0 | total") == ""
}

const vocabulary = [
  "0", "1", "2.5", "99", "1,000", "3/4", "million", "+", "-", "*", "/", "^", "²", "(", ")", "%",
  "$", "m", "in", "L", "h", "sq", "per", "a", "and", "of", "off", "x", "to", "as", "rounded", "up",
  "nearest", "places", "total", "n", "=", "post", "é", "less", "than", "www.", "as % of", "⁻¹", "–",
  "p", "¢", "₽", "two", "sf", "\n", "\nn = ", "grand total", "cost", "plus", "add", "10%",
]

test "any jumble of the pad's words is worked out, and marked in order" (
  picks: List<Pick>,
  rest: Text,
) {
  for line in work_out(jumble(vocabulary, picks) + rest) {
    expect not line.margin().ends_with(" ")
    expect (line.outcome is :prose) == line.marks.is_empty()
    for at in 1..line.marks.size { expect line.marks[at - 1].end <= line.marks[at].start }
  }
}

// The exception is the 5 in `rounded to 5`, which is dimmed with the rest if there's nothing to
// round.
test "a number that stands by itself is never skipped" (words: List<u8>) {
  for line in work_out(jumble(vocabulary, words.map(word => Pick { word, touches_next: false }))) {
    var is_in_skipped_rounding = false
    for token in tokens.split(line.text) {
      if line.marks.any(mark => mark.start <= token.start and token.end <= mark.end) {
        is_in_skipped_rounding = false
      } else if token.text == "rounded" {
        is_in_skipped_rounding = true
      } else {
        expect token.kind is not :number or is_in_skipped_rounding
      }
    }
  }
}

const discount_words = [
  "$20", "2", "10%", "rate", "count", "total", "at", "10% off", "off", "of", "less", "minus", "-",
  "+", "(", ")", "rounded up", "fee", "at rate off", "x count off", "$20 off", "+ $20 off",
]

type DiscountWords = List<u8> where it.size <= 7

fn after_prices(text: Str) -> Line { last_line("rate = 5% | count = 3 | # Fence | $400 | {text}") }

// A discount line shows its share, so this puts one below a length, where it stays a percentage.
fn as_arithmetic(text: Str) -> Line {
  line = after_prices(text)
  if line.cost_change is none {
    line
  } else {
    last_line("rate = 5% | count = 3 |  | 400 m | {text}")
  }
}

// A label's less can have a "minus" skipped too, as in `Less deposit: - minus $20`, or the "off" in
// `Less deposit: $20 off`. This takes such words out of `plain`, which ends as `line` does.
fn without_skipped_signs(plain: Line, line: Line) -> Line {
  shift = line.text.size - plain.text.size
  var text = copy plain.text
  for mark in reverse plain.marks {
    is_skipped = not line.marks.any(other => other.start == mark.start + shift)
    follows_money = ["$5 ", "$20 "].any(amount => text[..mark.start].ends_with(amount))
    word = copy text[mark.start..mark.end]
    if is_skipped and (word == "minus" or follows_money and word.starts_with("off")) {
      text = "{text[..mark.start]}{text[mark.end..]}"
    }
  }

  as_arithmetic(text)
}

test "in any jumble, a label's less is dimmed just if it leaves the answer alone" (
  words: DiscountWords,
) {
  body = words.map(word => pick(discount_words, word)).join(" ")
  for start in ["$5 ", "total ", "10% ", ""] {
    line = as_arithmetic("Less deposit: {start}{body}")
    unlabeled = as_arithmetic("Deposit: {start}{body}")
    :answer(without_less) = unlabeled.outcome else continue

    // It's refused where it would make a charge of money off, as in `Less: 2 x -$20 off`.
    is_refused = line.outcome is :error(:unclear_discount | :might_be_price)
    if is_refused and without_less.base.is_negative() { continue }

    :answer(plain) = without_skipped_signs(unlabeled, line).outcome
      else panic("{line.text} needs a minus that it skips")
    :answer(answer) = line.outcome else panic("{line.text} has no answer")

    // Without a label's less, the one in `fee less $5` is prose.
    if start.is_empty() and body.contains("less") { continue }
    expect answer == if line.marks[0].start == 0 { plain.negated() } else { plain }
  }
}

test "in any jumble, an off that's dimmed makes no difference" (words: DiscountWords) {
  body = words.map(word => pick(discount_words, word)).join(" ")
  for start in ["$5 at ", "total x (", "Less: 10% ", "", "$50 - ", "Less: total "] {
    line = after_prices(start + body)
    if line.outcome is not :answer(_) { continue }
    for token in tokens.split(line.text) {
      if token.text != "off" or line.marks.any(mark => mark.start == token.start) { continue }
      without = "{line.text[..token.start]}fee{line.text[token.end..]}"
      if line.text[token.end..].starts_with(" of ") { continue }
      var outcome = copy after_prices(without).outcome

      // A sign may follow "off", as it may another skipped joining word, but not just any prose.
      if outcome is :error(:nothing_before(sign))
          and sign is "-" | "minus" | "less"
          and line.text[token.end..].starts_with(" {sign} ") {
        outcome = after_prices("{line.text[..token.start]}per{line.text[token.end..]}").outcome
      }

      expect outcome == line.outcome
    }
  }
}

test "in any jumble, an x with no value before it is like any other unknown name" (
  words: DiscountWords,
) {
  body = words.map(word => pick(discount_words, word)).join(" ")
  for start in ["", "2 * ", "$5 + (", "Room 12: ", "less ", "in cm, "] {
    for sign in ["", "- ", "minus "] {
      expect after_prices("{start}x {sign}{body}").outcome
        == after_prices("{start}y {sign}{body}").outcome
    }
  }
}

test "the README's examples" {
  page = """
    length = 14 m + 60 cm
    panels = length / 180 cm, rounded up
    posts = panels + 1 for the far end

    panels at $45.50 each
    posts at $12
    Gate: 15% off $120
    total + 20% tax
    """
  expect margins(page) == "14.6 m | 9 | 10 |  | $409.50 | $120 | $102 | $757.80"
  expect answer("3 out of 4 as %") == "75%" and answer("14.6 m in ft") == "≈ 47.9003 ft"
  expect answer("8.1 rounded up") == "9" and answer("2 / 3 rounded to 2 places") == "0.67"
  expect answer("14.6 m rounded down to the nearest 50 cm") == "1,450 cm"
  expect answer("post price = $12 | 3 x post price") == "$36"
}
