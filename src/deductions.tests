// A deposit or a discount in the middle of a line, among words that are skipped.
import ./helpers { Words, answer, bill, margins, used }
import ./ratio { Ratio }

const no_value = "error: no value before less"

test "after an operator and a skipped word, less is an error, as minus is" {
  page = "$500 plus VAT, less $100 deposit | $500 + delivery, less 10% discount"
    + " | $500 + (less $100 deposit) | $500 + a less costly gate $80"
  expect margins(page) == "{no_value} | {no_value} | $400 | $580"
  expect margins("$500 | total plus VAT, less $100 deposit | total") == "$500 | {no_value} | "
  expect answer(each("$500 - delivery, less $100", "$500 + less costly gate $80", "2 x (less $5)"))
    == no_value
}

test "straight after a plus it's the value's sign, unless a minus takes that off already" {
  expect used("$500 + (less $100 deposit)") == "[$500] [+] [(][less] [$100] deposit[)]"
  line = each(
    "$500 + less $100",
    "$500 and (less the deposit of $100)",
    "$500 + (less 20%)",
    "$500 + (less $100 off)",
    "$500 + (less -$100)",
    "$500 - (less $100 deposit)",
  )
  expect answer(line) == "$400"
}

test "less leads after a bullet, but not in a longer word or before than" {
  page = `• less $5 | * Less returns: $6 | Less/more: $7 | 1) less-known brand $8`
    + ` | "Less than 5": $9 | total`
  expect margins(page) == "-$5 | -$6 | $7 | $8 | $9 | $13"
}

test "the words discount and deposit take nothing off by themselves" {
  expect margins("$120 and 10% discount | Deposit $100") == "$132 | $100"
  expect used("$120 and 10% discount") == "[$120] [and] [10%] discount"
}

test "after a plus, a less that is plainly prose stays so" {
  for line in [
    "less than", "less-known gate", "more or less", "frame-less gate", "gate (less fancy)",
  ] {
    expect answer("$500 + {line} $80") == "$580"
  }
}

const lead_ins = ["+", "plus", "and", "-", "less", "VAT", "delivery,", "then", "(", "(if dry)"]
const deposits = ["$100 deposit", "deposit $100", "the deposit of $100", "10% discount", "$5 off"]

test "whatever comes between a price and its deposit, the bill never goes up" (words: Words) {
  for deposit in deposits {
    if bill(each("$500", "total"), lead_ins, words, "less {deposit}") is some(amount) {
      expect amount.is_less(Ratio.from_int(500))
    }
  }
}
