// What "less" and "minus" take off: at the start of a line, in a label, and after an operator.
import ../helpers { Words, all_used, answer, bill, check_page, entry, margins, pick, used }
import ../ratio { Ratio }

test "a line that begins with less is taken off" {
  expect answer("Panels $400 | less $20 discount | total") == "$380"

  page = """
    Panels $400
    less $20 discount
    Less deposit $100
    Nails: less than $5
    less noise this time
    total
    """
  expect margins(page) == "$400 | -$20 | -$100 | $5 |  | $285"
}

test "a line whose label begins with less is taken off" {
  expect answer("Panels $400 | Less deposit: $100 | total") == "$300"
  expect answer("Panels $400 | Less: deposit $100 | total") == "$300"

  invoice = "Panels $400 | Gate $100 | total + 20% tax | Less deposit: $100 | Balance due: total"
  expect margins(invoice) == "$400 | $100 | $600 | -$100 | $500"
  expect all_used(invoice)[3] == "[Less] deposit: [$100]"

  page = """
    $400
    - Less: voucher $20
    Minus returns: $6 + $4
    Less 10% discount: 10% of total
    Less than five: $4
    Less noise: ask first
    total
    """
  expect margins(page) == "$400 | -$20 | -$10 | -$37 | $4 |  | $337"
}

test "less doesn't take off what's taken off already" {
  expect answer("$500 | Less 10% off the total") == "$450"

  page = "$400 | Less deposit: -$100 | Less deposit -$50 | Less refund: less $10 | total"
  expect margins(page) == "$400 | -$100 | -$50 | -$10 | $240"
  expect all_used(page)[1..4]
    == ["Less deposit: [-][$100]", "Less deposit [-][$50]", "Less refund: [less] [$10]"]

  sales =
    "less 15% off $120 | Gate $398 | Less 10% off the total | Less voucher: total - $50 | total"
  expect margins(sales) == "$102 | $398 | $450 | $400 | $400"
}

test "a deposit isn't a charge because something comes before its less" {
  expect answer("$400 | (less $20 deposit) | total") == "$380"
  expect answer("$400 | 2027-01-06 less deposit $20 | total") == "$380"
  expect answer("Deposit (less $20)") == "-$20"
  expect answer("{each("Deposit", "Room A")} less $20") == "error: no value before less"
}

test "a deposit isn't a charge because a dash comes before its less" {
  expect answer("{each("-", "1. - ", "Paid: - ")}less $20 deposit") == "-$20"
}

test "a deposit isn't a charge because its label isn't the first" {
  expect answer("$400 | Kitchen: Less deposit: $100 | total") == "$300"
}

test "a deposit isn't multiplied in because its less was skipped" {
  expect answer("Phase 2, less the deposit of $20") == "error: no operator between 2 and $20"
  expect answer("400 less a deposit of 20") == "error: no operator between 400 and 20"
  expect answer("$400 less money off at 10%") == "error: no operator between $400 and 10%"
  expect answer("Less deposit: rounded up less of - $20") == "-$20"
  expect answer("$40 gate, less noisy at night") == "$40"
  expect answer("3 of the less costly gates at $50") == "$150"
}

test "after a label's less, two signs don't make a charge" {
  expect answer("Less deposit: - minus $20") == "-$20"
  expect used("Less deposit: - minus $20") == "Less deposit: [-] minus [$20]"
}

test "the limits of the rules for less" {
  expect margins("$500 | less total at 10% off | total") == "$500 | -$450 | $500"
  expect margins("Less: deposit = $100 | less deposit") == "-$100 | $100"
  expect answer("less deposit = $5 | Less deposit: $100") == "-$100"
  expect margins("Kitchen: Less deposit: $100 | Kitchen: less deposit $100") == "-$100 | -$100"
}

const markers = ["", "  ", "- ", "* ", "• ", "2. ", "2) ", "Room 12: ", "- Deal: ", "- [cut] [=] "]
const subtractions = ["less", "Less", "LESS", "minus"]

// The _ is where the word goes.
table Deduction | text: Str                        | answer: Str | left: Str {
  amount        | "[_] [$20] discount"             | "-$20"      | "$380"
  after_prose   | "[_] the deposit of [$100]"      | "-$100"     | "$300"
  touching      | "[_][$20]"                       | "-$20"      | "$380"
  product       | "[_] [2] posts [at] [$12]"       | "-$24"      | "$376"
  difference    | "[_] [$20] [less] [$5]"          | "-$25"      | "$375"
  parenthesized | "[_] [(][$20] [and] [$5][)]"     | "-$25"      | "$375"
  share         | "[_] [10%] [of] the [total]"     | "-$40"      | "$360"
  with_note     | "[_] [$20], note: ask Sam first" | "-$20"      | "$380"
}

test "a deduction lowers the total, however its line begins" (
  marker: u8,
  word: u8,
  deduction: Deduction,
) {
  check_page([
    entry("Panels [$400]", "$400"),
    entry(
      pick(markers, marker) + deduction.text.replace("_", pick(subtractions, word)),
      deduction.answer,
    ),
    entry("[total]", deduction.left),
  ])
}

test "less takes nothing off where it only compares or describes" (marker: u8) {
  start = pick(markers, marker)
  check_page([
    entry("{start}less than [$5]", "$5"),
    entry("{start}Less Than [$5]", "$5"),
    entry("{start}less-known brand [$5]", "$5"),
    entry("{start}lesser gate [$5]", "$5"),
    entry("{start}a gate for less, [$5]", "$5"),
    entry("{start}a less costly gate [$5]", "$5"),
    entry("{start}more or less [$5]", "$5"),
    entry("{start}frame-less gate [$5]", "$5"),
    entry("{start}oak costs less at [$5]", "$5"),
    entry("{start}gate (less fancy) [$5]", "$5"),
    entry("less noise this time"),
  ])
}

// Each of these follows a total of $400.
table Reduction | text: Str                                | answer: Str | left: Str {
  signed        | "[-][$100]"                              | "-$100"     | "$300"
  after_prose   | "deposit [−][$100]"                      | "-$100"     | "$300"
  less          | "[less] [$100]"                          | "-$100"     | "$300"
  minus         | "[minus] the deposit of [$100]"          | "-$100"     | "$300"
  signed_sum    | "[-][$20] [+] [$5]"                      | "-$15"      | "$385"
  signed_group  | "[-][(][$20] [+] [$5][)]"                | "-$25"      | "$375"
  grouped_sign  | "[(][-][$20][)]"                         | "-$20"      | "$380"
  signed_share  | "[-][10%] [of] [total]"                  | "-$40"      | "$360"
  with_note     | "[-][$20], note: ask"                    | "-$20"      | "$380"
  sale          | "[15%] [off] [$120]"                     | "$102"      | "$502"
  sale_and_more | "sale [15%] [off] [$120] [+] [$8]"       | "$110"      | "$510"
  off_of        | "[10%] [off of] [total]"                 | "$360"      | "$360"
  discount      | "[10%] [off] the [total]"                | "$360"      | "$360"
  named         | "[trade] [off] [total]"                  | "$320"      | "$320"
  summed        | "[(][5] [+] [5][)][%] [off] [total]"     | "$360"      | "$360"
  compounded    | "[50%] [of] [10%] [off] [total]"         | "$380"      | "$380"
  grouped       | "[(][10%] [off] [total][)] [rounded up]" | "$360"      | "$360"
}

// Checks a line that follows some names and a total of $400, and then the total after it.
fn check_line(text: Str, margin: Str, total: Str) {
  check_page([
    entry("[trade] [=] [20%]", "20%"),
    entry("[credit] [=] [-][$30]", "-$30"),
    entry("# Fence"),
    entry("Panels [$400]", "$400"),
    entry(text, margin),
    entry("[total]", total),
  ])
}

type FewWords = List<u8> where it.size <= 3

test "a line that takes something off means the same with less in front" (
  marker: u8,
  words: FewWords,
  reduction: Reduction,
) {
  start = pick(markers, marker) + words.map(word => "{pick(subtractions, word)} ").join("")
  check_line(start + reduction.text, reduction.answer, reduction.left)
}

test "after a leading less, a value's own sign is the one that's used" (
  marker: u8,
  first: u8,
  second: u8,
) {
  start = pick(markers, marker) + pick(subtractions, first)
  own = pick(subtractions, second)
  check_line("{start} deposit [{own}] [$100]", "-$100", "$300")
  check_line("{start} deposit [{own}] the [(][$60] [+] [$40][)]", "-$100", "$300")
  check_line("{start} deposit {own} [10%] [off] [total]", "$360", "$360")
  check_line("{start} [-] [$100]", "-$100", "$300")
  check_line("{start}[-][$100]", "-$100", "$300")
}

test "minus is skipped before a discount, even after a parenthesis or a joining word" (marker: u8) {
  start = pick(markers, marker)
  check_line("{start}deal [(]minus [10%] [off] [total][)]", "$360", "$360")
  check_line("{start}[(][(]minus the [trade] [off] [total][)][)]", "$320", "$320")
  check_line("{start}sale at minus [10%] [off] [total]", "$360", "$360")
  check_line("{start}deposit [(]minus [-][$100][)]", "-$100", "$300")
  check_line("{start}deposit [(][minus] [$100][)]", "-$100", "$300")
  check_line("{start}[-][(][minus] [$20] [+] [$5][)]", "$15", "$415")
}

test "a leading less is used unless the line already takes something off" (marker: u8, word: u8) {
  start = "{pick(markers, marker)}[{pick(subtractions, word)}]"
  check_line("{start} [credit]", "$30", "$430")
  check_line("{start} [$50] [+] [-][$5]", "-$55", "$345")
  check_line("{start} [$50] [+] [10%] [off] [$20]", "-$32", "$368")
  check_line("{start} [$50] off", "-$50", "$350")
  check_line("{start} [$120] [at] [25%] [off]", "-$90", "$310")
  check_line("{start} frame-less [$50]", "-$50", "$350")
  check_line("{start} a bit less than [$50]", "-$50", "$350")
  check_line("{start} [total] [+] [$900]", "$500", "$400")
  check_line("{start} lenght [-] [3]", "error: no value before -", "")
}

const list_markers = ["", "  ", "- ", "* ", "• ", "2. ", "2) "]

// Each follows the word that begins a label.
const label_ends = [
  ": ",
  " deposit:",
  " 10% discount: ",
  " $5 off - trade: ",
  " (www.shop.example): ",
  ": side 2: ",
  " returns: less delivery: ",
  " deposit: the [paid] [=] ",
]

fn less_label(marker: u8, word: Str, end: u8) -> Text {
  "{pick(list_markers, marker)}{word}{pick(label_ends, end)}"
}

// Each of these follows a total of $400.
table Cost      | text: Str                    | negated: Str | left: Str {
  amount        | "[$100]"                     | "-$100"      | "$300"
  after_prose   | "voucher [$20]"              | "-$20"       | "$380"
  sum           | "[$6] [+] [$4]"              | "-$10"       | "$390"
  hyphenated    | "frame-less [$6] [+] [$4]"   | "-$10"       | "$390"
  under         | "less than [$6] [+] [$4]"    | "-$10"       | "$390"
  difference    | "[$20] [+] [-][$5]"          | "-$15"       | "$385"
  rounded       | "[$9.50] [rounded up]"       | "-$10"       | "$390"
  sale          | "[$120] [at] [25%] [off]"    | "-$90"       | "$310"
  later_sale    | "[$2] [+] [10%] [off] [$20]" | "-$20"       | "$380"
  share         | "[trade] [of] [total]"       | "-$80"       | "$320"
  times_share   | "[total] [x] [10%]"          | "-$40"       | "$360"
  split         | "[total] [/] [4]"            | "-$100"      | "$400"
  negative_name | "[credit]"                   | "$30"        | "$430"
  with_note     | "[$6] [+] [$4], note: ask"   | "-$10"       | "$390"
}

test "less in a first label takes the whole answer off" (
  marker: u8,
  word: u8,
  end: u8,
  cost: Cost,
) {
  label = less_label(marker, "[{pick(subtractions, word)}]", end)
  check_line(label + cost.text, cost.negated, cost.left)
}

test "less in a label is skipped if the line takes something off" (
  marker: u8,
  word: u8,
  end: u8,
  reduction: Reduction,
) {
  label = less_label(marker, pick(subtractions, word), end)
  check_line(label + reduction.text, reduction.answer, reduction.left)
  check_line("{label}fee [minus] [$20]", "-$20", "$380")
  check_line("{label}less [10%] [off] [total]", "$360", "$360")
  check_line("{label}[total] [-] [$50]", "$350", "$350")
  check_line("{label}[total] [at] [trade] [off], [rounded up]", "$320", "$320")
}

// The _ is where a deduction's words go. None of these has a word before them.
const decorations = ["_", "(_)", "\"_\"", "– _", "•_", "> _", "2027-01-06 _", "#8 _", "→ (_)"]
const earlier_labels = ["", "Kitchen: ", "Room 12: Side 2: ", "Less than $5: "]

test "less counts as the first word of any label or of what follows them" (
  marker: u8,
  label: u8,
  decoration: u8,
  word: u8,
) {
  words = pick(decorations, decoration).replace("_", "[{pick(subtractions, word)}] deposit")
  start = "{pick(list_markers, marker)}{pick(earlier_labels, label)}{words}"
  check_line("{start} [$100]", "-$100", "$300")
  check_line("{start}: [$60] [+] [$40]", "-$100", "$300")
}

const lead_ins = ["Kitchen ", "then ", "and ", "at ", ", ", ". ", "(", "– ", "9:30 ", "Room 2: "]
const deposits = ["$20", "$20 deposit", "deposit $20", "the deposit of $20", "10% off total"]

fn total_after(line: Str) -> Text { answer("$400 | {line}{")".repeat(line.count("("))} | total") }

test "whatever leads up to it, a deduction never puts the total up" (lead: FewWords, choice: u8) {
  start = lead.map(part => pick(lead_ins, part)).join("")
  deposit = pick(deposits, choice)
  totals = subtractions.map(word => total_after("{start}{word} {deposit}"))

  // After a word it's an error, which leaves the total without an answer.
  expect totals.all(total => total is "$380" | "$360" | "")
  expect total_after("{start}-less $20") is "$380" | ""

  // In parentheses `Room 2:` is no label, and only "minus" is a sign in `2 at minus $20`.
  is_product = start.starts_with("(Room 2: ") and start.ends_with("at ")
  for at, word in subtractions {
    expect totals[at] == totals[0] or is_product and word == "minus"
  }
}

test "a less that doesn't lead a label, or is in a name, takes nothing off" (marker: u8, word: u8) {
  less = pick(subtractions, word)
  start = pick(list_markers, marker)
  for label in ["{less} than 5", "{less}-known", "{less}/more", "{less}on", "A {less}"] {
    check_line("{start}{label}: [$5]", "$5", "$405")
  }

  check_line("{start}[{less} deposit] [=] [$5]", "$5", "$405")
  check_line("{start}{less} noise: ask first", "", "$400")
  check_line("{start}{less} $100 deposit:", "", "$400")

  // A price that has only a note after it isn't a label.
  check_line("{start}[{less}] [$6] [+] [$4], note: ask", "-$2", "$398")
}

test "less leads after a bullet, but not in a longer word or before than" {
  page = `• less $5 | * Less returns: $6 | Less/more: $7 | 1) less-known brand $8`
    + ` | "Less than 5": $9 | total`
  expect margins(page) == "-$5 | -$6 | $7 | $8 | $9 | $13"
}

test "the words discount and deposit take nothing off by themselves" {
  expect margins("$120 and 10% discount | Deposit $100") == "$132 | $100"
  expect used("$120 and 10% discount") == "[$120] [and] [10%] discount"
}

const no_value = "error: no value before less"

test "after an operator and a skipped word, less is an error, as minus is" {
  page = "$500 plus VAT, less $100 deposit | $500 + delivery, less 10% discount"
    + " | $500 + (less $100 deposit) | $500 + a less costly gate $80"
  expect margins(page) == "{no_value} | {no_value} | $400 | $580"
  expect margins("$500 | total plus VAT, less $100 deposit | total") == "$500 | {no_value} | "
  expect answer(each("$500 - delivery, less $100", "$500 + less costly gate $80", "2 x (less $5)"))
    == no_value
}

test "straight after a plus, less is the value's sign, unless a minus takes that off already" {
  expect used("$500 + (less $100 deposit)") == "[$500] [+] [(][less] [$100] deposit[)]"
  line = each(
    "$500 + less $100",
    "$500 and (less the deposit of $100)",
    "$500 + (less 20%)",
    "$500 + (less $100 off)",
    "$500 + (less -$100)",
    "$500 - (less $100 deposit)",
  )
  expect answer(line) == "$400"
}

test "after a plus, a less that is plainly prose stays so" {
  for line in [
    "less than", "less-known gate", "more or less", "frame-less gate", "gate (less fancy)",
  ] {
    expect answer("$500 + {line} $80") == "$580"
  }
}

const words_before_less = [
  "+", "plus", "and", "-", "less", "VAT", "delivery,", "then", "(", "(if dry)",
]

const deposits_in_sums = [
  "$100 deposit",
  "deposit $100",
  "the deposit of $100",
  "10% discount",
  "$5 off",
]

test "whatever comes between a price and its deposit, the bill never goes up" (words: Words) {
  for deposit in deposits_in_sums {
    if bill(each("$500", "total"), words_before_less, words, "less {deposit}") is some(amount) {
      expect amount.is_less(Ratio.from_int(500))
    }
  }
}
