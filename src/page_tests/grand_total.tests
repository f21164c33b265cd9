// What `grand total` adds up across the blocks of a whole estimate.
import ../helpers { answer, fence, margins, might_be_cost, pick, used }

test "the grand total adds up a whole estimate" {
  expect margins(fence)
    == "$12 | $1,500 |  | $120 | $180 | $330 |  | $400 | $200 | $20 |  | $750"
      + " | $150 | -$100 | $800 | $800 | $700"
}

test "the grand total passes over or refuses lines as total cost does" {
  expect margins("# Monday | 3 h | 90 min | # Tuesday | 4 h | grand total")
    == " | 3 h | 90 min |  | 4 h | 8.5 h"
  expect answer("5 m | n = 3 | total |  | $5 | grand total") == "$5"
  expect answer("# A | Nails 15 | # B | $5 | grand total") == might_be_cost(2)
  expect answer("5 m |  | 3 kg | grand total") == "error: can't add a length and a weight"
  expect answer("gate = $5 | grand total") == "error: nothing above to total"
}

test "the grand total never rests on a broken line that it counts, or adds two currencies" {
  expect margins("spare = 1 m + $1 | # A | $5 | grand total | # B | €5 | grand total")
    == "error: can't add a length and dollars |  | $5 | $5 |  | €5 | error: can't add dollars and euros"
  expect margins("$5 + 1 kg | plus 10% | # B | $5 | grand total")
    == "error: can't add dollars and a weight |  |  | $5 | "
  broken = each("spare = 1 / 0 | total", "$1 | tip = total / 0", "$1 | €1 | plus 5%")
  expect answer("{broken} | # B | $5 | grand total") == ""
}

test "the grand total counts a named line once a later line has used its block's total" {
  for user in ["total", "Total cost:", "total / 2", " | total", "plus 0%", "total in kg"] {
    expect answer("gate = $180 | {user} | latch = $5 | # B | $20 | grand total") == "$200"
  }

  for other in ["# B | total", " | $0 | total", "grand total | total", "10% of grand total x 0"] {
    expect answer("$20 | gate = $180 | {other} | grand total") == "$20"
  }
}

test "the grand total is in the units of its first line, even if that one is named" {
  expect answer("lunch = 90 min | 3 h | total | grand total") == "270 min"
}

test "a line that carries a total forward adds only its difference" {
  expect answer("$7 |  | $100 | {each("total + $5", "due = total cost + 5%")} | grand total")
    == "$112"
  expect answer("$7 |  | $100 |  | 10% off total | total - $5 | grand total") == "$92"
  expect answer("$7.50 | grand total, rounded up | grand total") == "$8"
  expect answer("n = 10 | (total + 5) dollars | grand total") == "$15"
  expect answer("n = 10 | total | grand total | $5 | grand total") == "$5"
}

test "below a grand total, later totals follow the table, with two exceptions" {
  for (line, total, grand) in [
    ("all = grand total", "$100", "$100"),
    ("(grand total) dollars", "$100", "$100"),
    ("grand total + 10%", "$110", "$110"),
    ("Less voucher: grand total - $5", "$95", "$95"),
    ("10% of grand total", "$30", "$110"),
    ("grand total / 4", "$20", "$100"),
    ("grand total - total", "$20", "$100"),
    ("total + 10% of grand total", "$20", "$100"),
    ("grand total / 0", "", ""),
  ] {
    page = "$80 |  | $20 | {line}"
    expect answer("{page} | total") == total and answer("{page} | grand total") == grand
  }

  expect answer("$80 |  | $20 | Less: grand total - total") == "-$80"
  expect answer("20% | Less: grand total + total and 5% off") == "-35%"
}

test "nothing goes on from a grand total that's broken" {
  expect margins("Nails 15 |  | $20 | grand total | plus 20% | total")
    == "15 |  | $20 | {might_be_cost(1)} |  | "
  expect answer("Nails 15 |  | $20 | grand total | grand total") == might_be_cost(1)
}

test "grand total wins over a name for one of its words, but not for both" {
  expect margins("cost = $5 |  | $20 | total cost | grand total = $7 | grand total")
    == "$5 |  | $20 | $20 | $7 | $7"
  expect answer("{each("grand", "total")} = {each("3", "1 / 0")} |  | $20 | Grand total:") == "$20"
  expect used("$1 | 4 in grand total") == "[4] in grand total"
}

const breaks = ["", "# Side 2", "total", "Subtotal:", "net = total cost", "Grand total:", "Ask Sam"]

data Price { cents: i16, breaks: List<u8> }

test "headings, blank lines and subtotals between unnamed prices never change the grand total" (
  prices: List<Price>,
) {
  var page = "$0"
  for price in prices {
    for choice in price.breaks { page.add(" | {pick(breaks, choice)}") }
    page.add(" | {price.cents}¢")
  }

  expect answer("{page} | grand total") == answer("{prices.sum(price => Int(price.cents))}¢")
}

fn might_repeat(line: Int) -> Text { "error: line {line} might repeat a total" }

test "a summary of named totals isn't counted again" {
  page = "$400 | materials = total |  | $100 | labour = total | # Summary | materials | labour"
    + " | 10% of labour | grand total | materials + labour | grand total"
  expect margins(page)
    == "$400 | $400 |  | $100 | $100 |  | $400 | $100 | $10 | $510 | $500 | {might_repeat(11)}"
}

// Its lines begin at line 7.
fn after_net(lines: Str) -> Text {
  total = each("total", "total cost, rounded", "grand total")
  answer("vat = 20% |  | $100 | net = {total} | # Summary | $1 | {lines} | grand total")
}

test "a line that just shows a name for a total adds nothing" {
  expect after_net(each("net", "Fence: net in $", "same = net | same | total")) == "$101"
  expect answer("5 m | $5 | net = total | # Summary | net | grand total") == "$5"
}

test "a percentage of a name for a total is a new cost, named or not" {
  expect after_net(each("20% of net", "net x vat", "tax = vat of net", "net | plus 20% | -20¢"))
    == "$121"
  expect after_net("Less: 10% of net") == "$91"
}

test "a counted line that works on a name for a total might repeat that total" {
  line =
    each("net + 20%", "net / 2", "less net", "10% off net", "total + net", "g = net + 1% | total")
  expect after_net(line) == might_repeat(7)
}

test "a line might repeat a total through any chain of names and quantities" {
  expect after_net(
    each(
      "tax = vat of net | tax",
      "n = net / $1 | $n",
      "n = net / $1 | $5 rounded up to n dollars",
      "run = net / $10 per m | run at $10 per m",
      "tip = $5 as % of net | plus tip",
      "gross = total + 5% | gross",
      "half = total / 2 | half",
    )
  ) == might_repeat(8)
  expect answer("3 h | shift = total | # B | shift x 2 | grand total") == might_repeat(4)
}

test "a line that the grand total doesn't count repeats no total" {
  expect after_net(
    each("left = $900 - net", "net / total", "net / $10 per m", "n = net / $1 | total")
  ) == "$101"
}

test "a line that reaches a total of another kind repeats no total" {
  expect margins(
    "wall = 3 m + 6 m | run = total |  | run at $10 per m | grand total + 10% | $1 | grand total"
  ) == "9 m | 9 m |  | $90 | $99 | $1 | $100"
  expect answer(
    "state = 5% | city = 2% | vat = total |  | $100 | net = total | vat of net | grand total"
  ) == "$107"
}

test "a broken discount line isn't dropped for being a name for a total" {
  expect margins("-10% | cut = total | €5 | cut | grand total")
    == "-10% | -10% | €5 | {might_be_cost(1)} | "
}

test "a named percentage of a total isn't dropped for being broken" {
  expect answer("5 m | $100 | net = total | # Tax | tax = 20% of net | grand total") == ""
  expect after_net("vat = 1 / 0 | tax = vat of net") == ""
}

test "the limits of the rules for the grand total" {
  expect answer("gate = $180 | total | # Summary | gate | grand total") == "$360"
  expect answer("post price = $12 | 10 x post price | total | grand total") == "$132"
  expect answer("$500 | # Refunds | -$100 | less 10% | grand total") == "$410"
  expect answer("$100 | gross = total + 20% | # Summary | gross | grand total") == might_repeat(4)

  summary = "budget = $500 |  | $100 | net = total | # Summary"
  expect answer("{summary} | tax = 10% of net | grand total") == "$110"
  expect answer("{summary} | left = budget - net | grand total") == "$100"
  expect answer("{summary} | left = budget - net | total | grand total") == might_repeat(6)
}
