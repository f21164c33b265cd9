// Money with "off" straight after it, such as a voucher.
import ../helpers { answer, last_line, margins, pick, used, without_brackets }
import ../ratio { Ratio }

test "a voucher on a line of its own comes off the bill" {
  expect margins("Panels $200 | Voucher: $10 off | total | plus 20% VAT | grand total")
    == "$200 | -$10 | $190 | $38 | $228"
  expect used("Panels $200 | Voucher: $10 off") == "Voucher: [$10] [off]"
}

test "money off that's added is subtracted" {
  page = "$20 and $5 off | $20 + $5 off + $3 | $120 at 15% off and another $5 off | $20 - $5 off"
  expect margins(page) == "$15 | $18 | $97 | $15"
  expect margins("£100 | 50p off | total and £5 off | £6 | total | grand total")
    == "£100 | -£0.50 | £94.50 | £6 | £100.50 | £100.50"
}

test "money that's taken off already isn't taken off again" {
  page = "less $10 off for cash | Less voucher: $10 off | -$10 off | less 2 x $5 off"
    + " | $10 off, for cash | total"
  expect margins(page) == "-$10 | -$10 | -$10 | -$10 | -$10 | -$50"
}

const unclear = `error: can't tell what the money comes off; try "less"`

test "a minus after money off subtracts" {
  expect margins("$20 - $5 off - $3 | $20 - $5 off - $3 off | $20 - -$5 off")
    == "$12 | $12 | {unclear}"
  expect margins("$20 and $5 off - $3 | less $5 off minus $3") == "$12 | -$8"
}

const might_be_price = `error: try "less" for a discount, or a comma before "off" for a price`
const needs_percentage = `error: "off" needs a percentage before it`

test "money off that isn't alone, added or subtracted is an error" {
  page = "Gate $120 off the shelf | $10 off for cash | 2 x $5 off | voucher = $10 off"
    + " | $5 off $20 | total"
  expect margins(page)
    == "{might_be_price} | {might_be_price} | {unclear} | {unclear} | {needs_percentage} | "
  expect answer(each("15% of $120 off", "15% x $120 off", "$10 off and $5 off")) == unclear
  expect answer(each("$20 - -$5 off", "less $100 / $5 off", "Less: 2 x -$5 off")) == unclear
  expect used("Gate $120 off the shelf") == "Gate [$120] [off] the shelf"
  expect margins("$200 | $10 off the total") == "$200 | {might_be_price}"
  expect used("$200 | $10 off the total") == "[$10] [off] the [total]"
  for line in ["less $10 off the total", "$50 - $10 off the total", "Less: $10 off the $50 gate"] {
    expect answer("$200 | {line}") == needs_percentage
  }
}

test "other prices near the word off are still charges" {
  page = "Gate $120, off the shelf | Fare $10 off-peak | $500 paid off | Discount $10 | total"
  expect margins(page) == "$120 | $10 | $500 | $10 | $640"
}

test "only money comes off, and only off its own currency" {
  expect answer("3 days off") == "3 days"
  expect answer("5 m + $1 off") == "error: can't add a length and dollars"
  expect answer("$20 + €5 off") == "error: can't add dollars and euros"
}

// The _ is where a count goes. The name `n` holds the same count.
const amounts = [
  "$_", "€ _.50", "£_k", "¥_", "₹_", "₩_", "USD _", "_ euros", "_€", "_¢", "50p", "$n", "n dollars",
  "$_ a week",
]

const line_starts = ["", "- ", "2. ", "Voucher: ", "Plus: ", "Under $100: ", "a voucher for "]
const line_ends = ["", ".", ", for cash", " (for cash)", ": ask Sam", " // for cash"]
const additions = ["[+]", "[plus]", "[and]", "[and] another", "[PLUS] a further"]

// `line` has what the arithmetic uses in brackets. It and the totals below it have the margins
// that `plainly` would give them.
fn check_same(above: Str, line: Str, plainly: Str) {
  page = "{above} | {without_brackets(line)}"
  expect used(page) == line
  expect not answer(page).starts_with("error")
  expect margins("{page} | total | grand total")
    == margins("{above} | {plainly} | total | grand total")
}

test "any amount off means the same as less that amount" (count: u8, start: u8, end: u8) {
  (before, after) = (pick(line_starts, start), pick(line_ends, end))
  for amount in amounts.map(form => form.replace("_", "{count}")) {
    above = "n = {count} |  | 9 x {amount}"
    check_same(above, "{before}[{amount}] [off]{after}", "less {amount}")
    check_same(above, "[{amount}] [OFF] [rounded up]", "less {amount} rounded up")
    for addition in additions {
      check_same(above, "[total] {addition} [{amount}] [off], today", "total - {amount}")
    }
  }
}

const prose = ["for cash", "the shelf", "at the till", "and more", "2nd gate", "www.shop.example"]

test "with a word of prose after it, any amount off is refused" (count: u8, words: u8) {
  for amount in amounts.map(form => form.replace("_", "{count}")) {
    for start in ["", "Gate ", "2 x ", "gate = ", "total + "] {
      page = "n = {count} |  | {amount} | {start}{amount} off {pick(prose, words)}"
      expect answer(page) == might_be_price and answer("{page} | total") == ""
    }
  }
}

// The _ is where the amount and its "off" go.
const deductions = [
  "[-]_",
  "[less] _",
  "[minus] the voucher of _",
  "less [-]_",
  "[Less] voucher: _",
  "[Less]: [voucher] [=] _",
  "[voucher] [=] [–]_",
  "[less] [2] [x] _",
  "[less] [0] [x] _",
  "[less] _ [x] [2]",
  "[less] [10%] [of] _",
  "[less] [(]_ [and] _[)]",
  "[Less] vouchers: _ [+] _",
  "[Less] deposit: [$20] [and] _",
  "[Less] deposit: [$20] [-] _",
  "[Less]: [10%] [of] [total] [+] _",
  "Less voucher: [total] [-] _",
  "[total] [less] _ [less] _",
  "[total] [-] _ [-] [$3]",
  "[total] [-] _ [minus] _",
  "[total] [+] [-]_",
  "[total] [+] [2] [x] [-]_",
  "[total] [-] [2] [x] _",
  "[total] [-] [(][$20] [+] _[)]",
  "[total] [-] [(][$20] [-] _[)]",
]

test "where a minus takes the money off already, off is skipped" (count: u8) {
  for line in deductions {
    for after in ["", " for cash"] {
      plainly = without_brackets(line).replace("_", "${count}")
      check_same("$400", line.replace("_", "[${count}] off") + after, plainly)
    }
  }
}

test "a minus that's skipped, or is on another value, doesn't take money off" {
  check_same("$400", "Less voucher: [total] [and] [$5] [off]", "total - $5")
  check_same("$400", "less [10%] [off] [total] [and] [$5] [off]", "10% off total - $5")
  check_same("$400", "[less] [$20] [and] [$5] [off]", "less $25")
  check_same("$400", "[less] [$20] off [and] [$5] [off]", "less $25")
  check_same("$400", "[$20] [-] [$3] [+] [(][$5] [off][)] [-] [$1]", "$11")
}

test "whether a label's less is skipped can depend on what a name holds" {
  above = "n = 2 | sale = 10% |  | $400"
  check_same(above, "Less: [total] [x] [sale] [off] [and] [$5] [off]", "total - 10% - $5")
  check_same(above, "[Less]: [total] [x] [n] off [and] [$5] off", "Less: total x n + $5")
}

test "a factor that works out negative doesn't make a charge of money off" {
  line = each("$20 + $5 off x n", "less n x $5 off", "$20 - (1 - 3) x $5 off", "Less: $5 off / n")
  expect answer("n = -2 | {line}") == "error: money off can't work out negative"
  expect answer("n = 0 | less n x $5 off") == "$0"
  expect answer("n = -2 | n x ($20 and $5 off)") == "-$30"
}

const joiners = ["+", "and another", "-", "less", "minus"]
const signs = ["", "-", "minus ", "--"]

const vouchers = [
  "_$5 off",
  "(_$7 off)",
  "_(50¢ off)",
  "_2 x $3 off",
  "$4 off x _2",
  "_$n off",
  "_n x $1 off",
  "$6 off / _(n + 0.5)",
  "_$2 off at n% off",
]

data Voucher { joiner: u8, form: u8, sign: u8 }
type Vouchers = List<Voucher> where 1 <= it.size <= 3

fn Voucher.text(self) -> Text { pick(vouchers, @form).replace("_", pick(signs, @sign)) }

test "however money off is signed, joined and grouped, the bill never goes up" (
  drawn: Vouchers,
  n: i8,
) {
  joiner = pick(joiners, drawn[0].joiner)
  var all = drawn[0].text()
  for next in drawn[1..] { all.add(" {pick(joiners, next.joiner)} {next.text()}") }

  for start in ["", "less ", "Less: ", "cut = ", "total {joiner} ", "Less: total {joiner} "] {
    for line in ["{start}{all}", "{start}({all})"] {
      if last_line("n = {n} |  | $120 | {line} | total").outcome is :answer(bill) {
        expect not Ratio.from_int(120).is_less(bill.base)
      }
    }
  }
}

test "the limits of the rules for money off" {
  expect margins("Discount $10 | Deduct $10 | Take off $10 | total") == "$10 | $10 | $10 | $30"
  expect margins("$200 | Deposit: 30% of total | total") == "$200 | $60 | $260"
  expect margins("$200 | Deposit: total x 0.3 | total") == "$200 | $60 | $200"
  expect margins("voucher = $5 | $20 and voucher off | ($2 + $3) off") == "$5 | $25 | $5"
  expect answer("n = -2 | $90 - n x ($20 + $5 off)") == "$140"
}

test "money off for each item isn't a charge" {
  expect margins("$10/night off | $80/night and $10/night off | $10/night off for 3 nights")
    == "-$10 | $70 | error: no operator between $10 and 3"
  expect answer("$80/night off-peak x 3") == "$240"
}
