// Whole estimates, with measurements, several blocks of prices and tax at the foot.
import ./helpers { answer, fence, lines_of, margins, pick, used, without_brackets }

fn might_be_cost(line: Int) -> Text { "error: line {line} might be a cost, but isn't money" }

test "total cost adds up the prices among measurements" {
  page = "length = 14 m + 60 cm | panels = length / 180 cm, rounded up | length in cm"
    + " | panels at $45.50 | Gate $120 | total | total cost | Nails 15 | total cost"
  mixed = `error: can't add a length and a plain number; try "total cost"`
  expect margins(page)
    == "14.6 m | 9 | 1,460 cm | $409.50 | $120 | {mixed} | $529.50 | 15 | {might_be_cost(8)}"
}

test "it passes over any measurement, and any named line that isn't money" {
  line = each("14 m", "60 km/h", "8 h a day", "3 per ft", "n = 15", "vat = 5%", "hire = $9 a week")
  expect answer("{line} | $5 | {line} | gate = $2 | total cost") == "$7"
}

test "anything else might be a cost, and the first such line is named" {
  line = each("Nails 15", "$90 a week", "$12 per m", "VAT 20%", "5% a year", "$2 x $3", "1 / $2")
  expect answer("# Fence | {line} | $5 | {line} | total cost") == might_be_cost(2)
}

test "with no money, total cost is just the total" {
  page = each("3 h | n = 90 min", "15 | n = 3", "5 m | 3 kg", "$9 a week | $1 a day", "Paint")
  expect answer("{page} | total cost") == answer("{page} | total")
}

test "total cost never adds two currencies, or passes over a broken line" {
  expect answer("$5 | 2 m | {each("€5", "fee = €5")} | total cost")
    == "error: can't add dollars and euros"
  expect answer("$5 | Nails 15 | {each("side = ", "")}1 m + 1 kg | total cost") == ""
}

test "total suggests total cost only where money is mixed with something else" {
  expect answer("$5 | €5 | total") == "error: can't add dollars and euros"
  expect answer("5 m | $5 | total") == `error: can't add a length and dollars; try "total cost"`
}

test "a later total treats total cost as it does total" {
  expect margins("5 m | $100 | total cost / 4 | 10% of total cost | total cost + $5 | $1 | total")
    == "5 m | $100 | $25 | $10 | $115 | $1 | $116"
}

test "a total with only a colon after it is shown" {
  expect margins("$5 | Subtotal: | 2 m | Total cost: | Sum: | Paint cost: | total cost")
    == "$5 | $5 | 2 m | $5 |  |  | $5"
  expect used("$5 | Total cost:") == "[Total cost]:"
}

test "total cost wins over a name for one of its words, but not for both" {
  expect answer("{each("cost", "total")} = {each("3", "$3", "1 / 0")} |  | $20 | total cost")
    == "$20"
  expect answer("total cost = $3 |  | $20 | {each("total cost", "Total cost:")}") == "$3"
  expect answer("total cost of oak = $3 |  | $20 | total cost of oak") == "$3"
}

test "beside another value, total cost is prose" {
  expect used("$1 | a total cost of $40") == "a total cost of [$40]"
  expect used("$1 | 4 in total cost") == "[4] in total cost"
}

test "tax and discount lines show their share, and later totals go on from them" {
  page = "side = 5 m | $500 | less 10% discount | Subtotal: |  | plus 20% VAT"
    + " | Less deposit: $100 | total"
  expect margins(page) == "5 m | $500 | -$50 | $450 |  | $90 | -$100 | $440"
  expect margins(
    "vat = 20% | $200 | 10% off | Plus tax: vat | Total cost: | Discount 10% | total cost"
  ) == "20% | $200 | -$20 | $36 | $216 | 10% | {might_be_cost(6)}"
}

// The line has what the arithmetic uses in brackets. The total cost above it is $200.
fn check_after_prices(line: Str, expected: Str) {
  names = "duty = 10% | cut = -10% | n = 10 | add on = 10% | less rate = 10%"
  page = "{names} | 5 m | $200 | {without_brackets(line)}"
  expect used(page) == line
  expect "{answer(page)} | {answer("{page} | total cost")}" == expected
}

const taxes = [
  "[plus] [10%] VAT",
  "[Add] [10%] for waste",
  "[+][10%]",
  "[+] VAT at [10 per cent]",
  "[Plus] tax: [duty]",
  "Fence: [add] tax: [n%]",
  "VAT: [+][10%]",
  "- [plus] [10%]",
  "• [+] [duty]",
  "2. [plus] [10%]",
  "[(][plus] [10%][)]",
  "2027-01-07 [plus] VAT [(][10%][)]",
  "[Add] on: [duty]",
  "[plus] [10%] off-peak",
  "[plus] [add on]",
]

test "a percentage is added if plus, add or + leads" {
  for line in taxes { check_after_prices(line, "$20 | $220") }
}

const discounts = [
  "[less] [10%]",
  "[Minus] [duty]",
  "[Less] discount: [10%]",
  "- [less] [10%]",
  "Sale [-][10%]",
  "[10%] [off]",
  "[(][duty] [%][)] [off]",
  "Members: [n percent] [off] of list",
  "[cut]",
  "[less] [10%] off",
  "less [-][10%]",
  "[-][10%] off",
  "[plus] [10%] [off]",
  "Plus: [10%] [off]",
  "add [cut]",
  "[less] [cut]",
  "[Less]: [-][cut]",
  "[-][cut] [off]",
  "Plus: [less] [10%]",
]

test "it's taken off if it's negative, or has less or off, however many of those it has" {
  for line in discounts { check_after_prices(line, "-$20 | $180") }
}

const percentages = [
  "VAT [10%]",
  "Discount [10%]",
  "[10%] off-peak",
  "[10%], to be paid off",
  "less than [10%]",
  "add-on [10%]",
  "Add-ons: [10%]",
  "[add on]",
  "[less rate]",
  "Tax to add: [10%]",
  "[-][cut]",
  "[plus] [5%] [+] [5%]",
]

test "any other percentage stays one" {
  for line in percentages { check_after_prices(line, "10% | {might_be_cost(8)}") }
  check_after_prices("[sale] [=] [10%] off", "10% | $200")
  check_after_prices("[Less]: [sale] [=] [10%]", "-10% | $200")
}

test "so does one with no money above it" {
  above = each("5 m", "$9 a week", "$5 | # Tax", "$5 |  | Tax")
  expect answer("{above} | plus 10%") == "10%" and answer("{above} | less 10%") == "-10%"
  expect used("{above} | Add 10% off") == "Add [10%] off"
}

test "a tax line has no answer unless the total cost has one, and nor has a later total" {
  expect margins("$5 + 1 kg | plus 10% | total") == "error: can't add dollars and a weight |  | "
  expect margins("$5 | Nails 15 | less 10% | total") == "$5 | 15 | {might_be_cost(2)} | "
  expect answer("$5 | €5 | plus 10%") == "error: can't add dollars and euros"
  expect answer("vat = 1 / 0 |  | $5 | Plus tax: vat") == ""
}

test "a tax line is refused for what any other line would be" {
  expect answer("$5 | Plus gate $120, tax: + 10%") == "error: $120 would be left out"
  expect answer("$5 | - plus 10% *") == "error: no value before plus"
}

test "rounding a tax line rounds its share" {
  expect margins("$101 | plus 17.5%, rounded up | total") == "$101 | $18 | $119"
  expect answer("$101 | plus 17.5% rounded to the nearest cent") == "$17.68"
  expect answer("$101 | Less: 17.5% rounded to the nearest $5") == "-$20"
  expect answer("$100 | plus 17.5% rounded to the nearest 5%") == "$20"
}

test "the grand total adds up a whole estimate" {
  expect margins(fence)
    == "$12 | $1,500 |  | $120 | $180 | $330 |  | $400 | $200 | $20 |  | $750"
      + " | $150 | -$100 | $800 | $800 | $700"
}

test "it passes over or refuses lines as total cost does" {
  expect margins("# Monday | 3 h | 90 min | # Tuesday | 4 h | grand total")
    == " | 3 h | 90 min |  | 4 h | 8.5 h"
  expect answer("5 m | n = 3 | total |  | $5 | grand total") == "$5"
  expect answer("# A | Nails 15 | # B | $5 | grand total") == might_be_cost(2)
  expect answer("5 m |  | 3 kg | grand total") == "error: can't add a length and a weight"
  expect answer("gate = $5 | grand total") == "error: nothing above to total"
}

test "it never rests on a broken line that it counts, or adds two currencies" {
  expect margins("spare = 1 m + $1 | # A | $5 | grand total | # B | €5 | grand total")
    == "error: can't add a length and dollars |  | $5 | $5 |  | €5 | error: can't add dollars and euros"
  expect margins("$5 + 1 kg | plus 10% | # B | $5 | grand total")
    == "error: can't add dollars and a weight |  |  | $5 | "
  broken = each("spare = 1 / 0 | total", "$1 | tip = total / 0", "$1 | €1 | plus 5%")
  expect answer("{broken} | # B | $5 | grand total") == ""
}

test "a named line counts once a later line has used its block's total" {
  for user in ["total", "Total cost:", "total / 2", " | total", "plus 0%", "total in kg"] {
    expect answer("gate = $180 | {user} | latch = $5 | # B | $20 | grand total") == "$200"
  }

  for other in ["# B | total", " | $0 | total", "grand total | total", "10% of grand total x 0"] {
    expect answer("$20 | gate = $180 | {other} | grand total") == "$20"
  }
}

test "it's in the units of its first line, even if that one is named" {
  expect answer("lunch = 90 min | 3 h | total | grand total") == "270 min"
}

test "a line that carries a total forward adds only its difference" {
  expect answer("$7 |  | $100 | {each("total + $5", "due = total cost + 5%")} | grand total")
    == "$112"
  expect answer("$7 |  | $100 |  | 10% off total | total - $5 | grand total") == "$92"
  expect answer("$7.50 | grand total, rounded up | grand total") == "$8"
  expect answer("n = 10 | (total + 5) dollars | grand total") == "$15"
  expect answer("n = 10 | total | grand total | $5 | grand total") == "$5"
}

test "below a grand total, later totals follow the table, with two exceptions" {
  for (line, total, grand) in [
    ("all = grand total", "$100", "$100"),
    ("(grand total) dollars", "$100", "$100"),
    ("grand total + 10%", "$110", "$110"),
    ("Less voucher: grand total - $5", "$95", "$95"),
    ("10% of grand total", "$30", "$110"),
    ("grand total / 4", "$20", "$100"),
    ("grand total - total", "$20", "$100"),
    ("total + 10% of grand total", "$20", "$100"),
    ("grand total / 0", "", ""),
  ] {
    page = "$80 |  | $20 | {line}"
    expect answer("{page} | total") == total and answer("{page} | grand total") == grand
  }

  expect answer("$80 |  | $20 | Less: grand total - total") == "-$80"
  expect answer("20% | Less: grand total + total and 5% off") == "-35%"
}

test "nothing goes on from a grand total that's broken" {
  expect margins("Nails 15 |  | $20 | grand total | plus 20% | total")
    == "15 |  | $20 | {might_be_cost(1)} |  | "
  expect answer("Nails 15 |  | $20 | grand total | grand total") == might_be_cost(1)
}

test "grand total wins over a name for one of its words, but not for both" {
  expect margins("cost = $5 |  | $20 | total cost | grand total = $7 | grand total")
    == "$5 |  | $20 | $20 | $7 | $7"
  expect answer("{each("grand", "total")} = {each("3", "1 / 0")} |  | $20 | Grand total:") == "$20"
  expect used("$1 | 4 in grand total") == "[4] in grand total"
}

const breaks = ["", "# Side 2", "total", "Subtotal:", "net = total cost", "Grand total:", "Ask Sam"]

data Price { cents: i16, breaks: List<u8> }

test "headings, blank lines and subtotals between unnamed prices never change it" (
  prices: List<Price>,
) {
  var page = "$0"
  for price in prices {
    for choice in price.breaks { page.add(" | {pick(breaks, choice)}") }
    page.add(" | {price.cents}¢")
  }

  expect answer("{page} | grand total") == answer("{prices.sum(price => Int(price.cents))}¢")
}

fn might_repeat(line: Int) -> Text { "error: line {line} might repeat a total" }

test "a summary of named totals isn't counted again" {
  page = "$400 | materials = total |  | $100 | labour = total | # Summary | materials | labour"
    + " | 10% of labour | grand total | materials + labour | grand total"
  expect margins(page)
    == "$400 | $400 |  | $100 | $100 |  | $400 | $100 | $10 | $510 | $500 | {might_repeat(11)}"
}

// Its lines begin at line 7.
fn after_net(lines: Str) -> Text {
  total = each("total", "total cost, rounded", "grand total")
  answer("vat = 20% |  | $100 | net = {total} | # Summary | $1 | {lines} | grand total")
}

test "a line that just shows a name for a total adds nothing" {
  expect after_net(each("net", "Fence: net in $", "same = net | same | total")) == "$101"
  expect answer("5 m | $5 | net = total | # Summary | net | grand total") == "$5"
}

test "a percentage of it is a new cost, named or not" {
  expect after_net(each("20% of net", "net x vat", "tax = vat of net", "net | plus 20% | -20¢"))
    == "$121"
  expect after_net("Less: 10% of net") == "$91"
}

test "any other counted line that reaches a total through names might repeat it" {
  line =
    each("net + 20%", "net / 2", "less net", "10% off net", "total + net", "g = net + 1% | total")
  expect after_net(line) == might_repeat(7)
}

test "that's so through any chain of names and quantities" {
  expect after_net(
    each(
      "tax = vat of net | tax",
      "n = net / $1 | $n",
      "n = net / $1 | $5 rounded up to n dollars",
      "run = net / $10 per m | run at $10 per m",
      "tip = $5 as % of net | plus tip",
      "gross = total + 5% | gross",
      "half = total / 2 | half",
    )
  ) == might_repeat(8)
  expect answer("3 h | shift = total | # B | shift x 2 | grand total") == might_repeat(4)
}

test "a line that isn't counted repeats nothing" {
  expect after_net(
    each("left = $900 - net", "net / total", "net / $10 per m", "n = net / $1 | total")
  ) == "$101"
}

test "nor does one that reaches a total of another kind" {
  expect margins(
    "wall = 3 m + 6 m | run = total |  | run at $10 per m | grand total + 10% | $1 | grand total"
  ) == "9 m | 9 m |  | $90 | $99 | $1 | $100"
  expect answer(
    "state = 5% | city = 2% | vat = total |  | $100 | net = total | vat of net | grand total"
  ) == "$107"
}

test "a broken discount line isn't dropped for being a name for a total" {
  expect margins("-10% | cut = total | €5 | cut | grand total")
    == "-10% | -10% | €5 | {might_be_cost(1)} | "
}

test "a named percentage of a total isn't dropped for being broken" {
  expect answer("5 m | $100 | net = total | # Tax | tax = 20% of net | grand total") == ""
  expect after_net("vat = 1 / 0 | tax = vat of net") == ""
}

const discount_forms = [
  "less _", "_ off", "-_", "less _ off", "plus _ off", "Less: -_", "Minus: _ off",
]

const endings = ["", ", rounded up", ", rounded to the nearest $5", ", rounded up to 2 places"]

test "a discount line never raises a positive total" (cents: u16, percent: i8, ending: u8) {
  for form in discount_forms {
    if form == "-_" and percent <= 0 { continue }  // That isn't negative, so it's no discount.
    line = form.replace("_", "cut") + pick(endings, ending)
    lines = lines_of("cut = {percent}% | {cents}¢ | {line} | total cost")
    (:answer(before), :answer(after)) =
      (lines[1].outcome, lines[3].outcome) else panic("{line} leaves no total")
    expect not before.base.is_less(after.base)
  }
}

test "the limits of the rules for the grand total" {
  expect answer("gate = $180 | total | # Summary | gate | grand total") == "$360"
  expect answer("post price = $12 | 10 x post price | total | grand total") == "$132"
  expect answer("$500 | # Refunds | -$100 | less 10% | grand total") == "$410"
  expect answer("$100 | gross = total + 20% | # Summary | gross | grand total") == might_repeat(4)

  summary = "budget = $500 |  | $100 | net = total | # Summary"
  expect answer("{summary} | tax = 10% of net | grand total") == "$110"
  expect answer("{summary} | left = budget - net | grand total") == "$100"
  expect answer("{summary} | left = budget - net | total | grand total") == might_repeat(6)
}
