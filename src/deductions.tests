// A deposit or a discount in the middle of a line, among words that are skipped.
import ./helpers { answer, last_line, margins, pick, used }
import ./ratio { Ratio }

const no_value = "error: no value before less"
const unclear = "error: can't tell what the percentage comes off"

test "after an operator and a skipped word, less is an error, as minus is" {
  page = "$500 plus VAT, less $100 deposit | $500 + delivery, less 10% discount"
    + " | $500 + (less $100 deposit) | Gate: 15% off the list price of $120"
    + " | 15% off the $120 list price | $500 + a less costly gate $80"
  expect margins(page) == "{no_value} | {no_value} | $400 | {unclear} | $102 | $580"
  expect margins("$500 | total plus VAT, less $100 deposit | total") == "$500 | {no_value} | "
  expect answer(each("$500 - delivery, less $100", "$500 + less costly gate $80", "2 x (less $5)"))
    == no_value
}

test "straight after a plus it's the value's sign, unless a minus takes that off already" {
  expect used("$500 + (less $100 deposit)") == "[$500] [+] [(][less] [$100] deposit[)]"
  line = each(
    "$500 + less $100",
    "$500 and (less the deposit of $100)",
    "$500 + (less 20%)",
    "$500 + (less $100 off)",
    "$500 + (less -$100)",
    "$500 - (less $100 deposit)",
  )
  expect answer(line) == "$400"
}

test "less leads after a bullet, but not in a longer word or before than" {
  page = `• less $5 | * Less returns: $6 | Less/more: $7 | 1) less-known brand $8`
    + ` | "Less than 5": $9 | total`
  expect margins(page) == "-$5 | -$6 | $7 | $8 | $9 | $13"
}

test "the words discount and deposit take nothing off by themselves" {
  expect margins("$120 and 10% discount | Deposit $100") == "$132 | $100"
  expect used("$120 and 10% discount") == "[$120] [and] [10%] discount"
}

test "a percentage off comes off a count of things, but needs a value straight after it" {
  expect margins("20% off 3 shirts at $20 | 20% off shirts at $20") == "$48 | {unclear}"
}

test "a percentage off isn't multiplied into a charge" {
  line = each(
    "15% off the list price of $120",
    "15% off at $120",
    "15% discount off the gate x $120",
    "sale off list * $120",
    "(10% + 5%) off of the price of $120",
    "$50 + 15% off the list price of $120",
    "10% off the total of $150",
  )
  expect margins("sale = 15% |  | $150 | {line} | total") == "15% |  | $150 | {unclear} | "
}

test "where less or off is plainly prose, it stays so" {
  for line in [
    "less than", "less-known gate", "more or less", "frame-less gate", "gate (less fancy)",
  ] {
    expect answer("$500 + {line} $80") == "$580"
  }

  for line in ["15% write-off of", "15% off-peak rate of", "15% paid off a loan of"] {
    expect answer("{line} $120") == "$18"
  }

  expect answer("posts = 3 | posts off the shelf at $12") == "$36"
  expect answer("$120 at 15% off the list price x 2") == "$204"
}

type Words = List<u8> where it.size <= 4

// Any parenthesis that the words leave open is closed. This is none if the line isn't money, as
// `15% off total of at $120` isn't, since it multiplies two prices.
fn bill(start: Str, choices: [Str], words: Words, end: Str) -> Ratio? {
  middle = words.map(word => pick(choices, word)).join(" ")
  line = "{start} {middle} {end}{")".repeat(middle.count("("))}"
  :answer(answer) = last_line("sale = 15% |  | $500 | {line}").outcome else return none
  if answer.units.is_money() { answer.base } else { none }
}

const lead_ins = ["+", "plus", "and", "-", "less", "VAT", "delivery,", "then", "(", "(if dry)"]
const deposits = ["$100 deposit", "deposit $100", "the deposit of $100", "10% discount", "$5 off"]

test "whatever comes between a price and its deposit, the bill never goes up" (words: Words) {
  for deposit in deposits {
    if bill(each("$500", "total"), lead_ins, words, "less {deposit}") is some(amount) {
      expect amount.is_less(Ratio.from_int(500))
    }
  }
}

const descriptions = ["the", "list price", "total of", "of", "at", "x", "*", "@", ",", "(", "(new)"]

test "whatever comes between a percentage off and its price, it's the sale price or none" (
  words: Words,
) {
  for sale in ["15% off", "sale off", "(10% + 5%) off", "15% taken off", "-15% off of"] {
    if bill(sale, descriptions, words, "$120") is some(amount) {
      expect amount == Ratio.from_int(102)
    }
  }
}
