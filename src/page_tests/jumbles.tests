// What has to hold of any line, tried on jumbles of the words that the pad knows.
import ../helpers { Pick, jumble, last_line, pick }
import ../line { Line }
import ../sheet { work_out }
import ../tokens

const vocabulary = [
  "0", "1", "2.5", "99", "1,000", "3/4", "million", "+", "-", "*", "/", "^", "²", "(", ")", "%",
  "$", "m", "in", "L", "h", "sq", "per", "a", "and", "of", "off", "x", "to", "as", "rounded", "up",
  "nearest", "places", "total", "n", "=", "post", "é", "less", "than", "www.", "as % of", "⁻¹", "–",
  "p", "¢", "₽", "two", "sf", "\n", "\nn = ", "grand total", "cost", "plus", "add", "10%",
]

test "any jumble of the pad's words is worked out, and marked in order" (
  picks: List<Pick>,
  rest: Text,
) {
  for line in work_out(jumble(vocabulary, picks) + rest) {
    expect not line.margin().ends_with(" ")
    expect (line.outcome is :prose) == line.marks.is_empty()
    for at in 1..line.marks.size { expect line.marks[at - 1].end <= line.marks[at].start }
  }
}

// The exception is the 5 in `rounded to 5`, which is dimmed with the rest if there's nothing to
// round.
test "a number that stands by itself is never skipped" (words: List<u8>) {
  for line in work_out(jumble(vocabulary, words.map(word => Pick { word, touches_next: false }))) {
    var is_in_skipped_rounding = false
    for token in tokens.split(line.text) {
      if line.marks.any(mark => mark.start <= token.start and token.end <= mark.end) {
        is_in_skipped_rounding = false
      } else if token.text == "rounded" {
        is_in_skipped_rounding = true
      } else {
        expect token.kind is not :number or is_in_skipped_rounding
      }
    }
  }
}

const discount_words = [
  "$20", "2", "10%", "rate", "count", "total", "at", "10% off", "off", "of", "less", "minus", "-",
  "+", "(", ")", "rounded up", "fee", "at rate off", "x count off", "$20 off", "+ $20 off",
]

type DiscountWords = List<u8> where it.size <= 7

fn after_prices(text: Str) -> Line { last_line("rate = 5% | count = 3 | # Fence | $400 | {text}") }

// A discount line shows its share, so this puts one below a length, where it stays a percentage.
fn as_arithmetic(text: Str) -> Line {
  line = after_prices(text)
  if line.cost_change is none {
    line
  } else {
    last_line("rate = 5% | count = 3 |  | 400 m | {text}")
  }
}

// A label's less can have a "minus" skipped too, as in `Less deposit: - minus $20`, or the "off" in
// `Less deposit: $20 off`. This takes such words out of `plain`, which ends as `line` does.
fn without_skipped_signs(plain: Line, line: Line) -> Line {
  shift = line.text.size - plain.text.size
  var text = copy plain.text
  for mark in reverse plain.marks {
    is_skipped = not line.marks.any(other => other.start == mark.start + shift)
    follows_money = ["$5 ", "$20 "].any(amount => text[..mark.start].ends_with(amount))
    word = copy text[mark.start..mark.end]
    if is_skipped and (word == "minus" or follows_money and word.starts_with("off")) {
      text = "{text[..mark.start]}{text[mark.end..]}"
    }
  }

  as_arithmetic(text)
}

test "in any jumble, a label's less is dimmed just if it leaves the answer alone" (
  words: DiscountWords,
) {
  body = words.map(word => pick(discount_words, word)).join(" ")
  for start in ["$5 ", "total ", "10% ", ""] {
    line = as_arithmetic("Less deposit: {start}{body}")
    unlabeled = as_arithmetic("Deposit: {start}{body}")
    :answer(without_less) = unlabeled.outcome else continue

    // It's refused where it would make a charge of money off, as in `Less: 2 x -$20 off`.
    is_refused = line.outcome is :error(:unclear_discount | :might_be_price)
    if is_refused and without_less.base.is_negative() { continue }

    :answer(plain) = without_skipped_signs(unlabeled, line).outcome
      else panic("{line.text} needs a minus that it skips")
    :answer(answer) = line.outcome else panic("{line.text} has no answer")

    // Without a label's less, the one in `fee less $5` is prose.
    if start.is_empty() and body.contains("less") { continue }
    expect answer == if line.marks[0].start == 0 { plain.negated() } else { plain }
  }
}

test "in any jumble, an off that's dimmed makes no difference" (words: DiscountWords) {
  body = words.map(word => pick(discount_words, word)).join(" ")
  for start in ["$5 at ", "total x (", "Less: 10% ", "", "$50 - ", "Less: total "] {
    line = after_prices(start + body)
    if line.outcome is not :answer(_) { continue }
    for token in tokens.split(line.text) {
      if token.text != "off" or line.marks.any(mark => mark.start == token.start) { continue }
      without = "{line.text[..token.start]}fee{line.text[token.end..]}"
      if line.text[token.end..].starts_with(" of ") { continue }
      var outcome = copy after_prices(without).outcome

      // A sign may follow "off", as it may another skipped joining word, but not just any prose.
      if outcome is :error(:nothing_before(sign))
          and sign is "-" | "minus" | "less"
          and line.text[token.end..].starts_with(" {sign} ") {
        outcome = after_prices("{line.text[..token.start]}per{line.text[token.end..]}").outcome
      }

      expect outcome == line.outcome
    }
  }
}

test "in any jumble, an x with no value before it is like any other unknown name" (
  words: DiscountWords,
) {
  body = words.map(word => pick(discount_words, word)).join(" ")
  for start in ["", "2 * ", "$5 + (", "Room 12: ", "less ", "in cm, "] {
    for sign in ["", "- ", "minus "] {
      expect after_prices("{start}x {sign}{body}").outcome
        == after_prices("{start}y {sign}{body}").outcome
    }
  }
}
