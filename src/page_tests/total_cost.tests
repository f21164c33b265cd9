// What `total cost` adds up, passes over and refuses.
import ../helpers { answer, margins, might_be_cost, used }

test "total cost adds up the prices among measurements" {
  page = "length = 14 m + 60 cm | panels = length / 180 cm, rounded up | length in cm"
    + " | panels at $45.50 | Gate $120 | total | total cost | Nails 15 | total cost"
  mixed = `error: can't add a length and a plain number; try "total cost"`
  expect margins(page)
    == "14.6 m | 9 | 1,460 cm | $409.50 | $120 | {mixed} | $529.50 | 15 | {might_be_cost(8)}"
}

test "total cost passes over any measurement, and any named line that isn't money" {
  line = each("14 m", "60 km/h", "8 h a day", "3 per ft", "n = 15", "vat = 5%", "hire = $9 a week")
  expect answer("{line} | $5 | {line} | gate = $2 | total cost") == "$7"
}

test "total cost names the first line that isn't money but might be a cost" {
  line = each("Nails 15", "$90 a week", "$12 per m", "VAT 20%", "5% a year", "$2 x $3", "1 / $2")
  expect answer("# Fence | {line} | $5 | {line} | total cost") == might_be_cost(2)
}

test "with no money, total cost is just the total" {
  page = each("3 h | n = 90 min", "15 | n = 3", "5 m | 3 kg", "$9 a week | $1 a day", "Paint")
  expect answer("{page} | total cost") == answer("{page} | total")
}

test "total cost never adds two currencies, or passes over a broken line" {
  expect answer("$5 | 2 m | {each("€5", "fee = €5")} | total cost")
    == "error: can't add dollars and euros"
  expect answer("$5 | Nails 15 | {each("side = ", "")}1 m + 1 kg | total cost") == ""
}

test "total suggests total cost only where money is mixed with something else" {
  expect answer("$5 | €5 | total") == "error: can't add dollars and euros"
  expect answer("5 m | $5 | total") == `error: can't add a length and dollars; try "total cost"`
}

test "a later total treats total cost as it does total" {
  expect margins("5 m | $100 | total cost / 4 | 10% of total cost | total cost + $5 | $1 | total")
    == "5 m | $100 | $25 | $10 | $115 | $1 | $116"
}

test "a total with only a colon after it is shown" {
  expect margins("$5 | Subtotal: | 2 m | Total cost: | Sum: | Paint cost: | total cost")
    == "$5 | $5 | 2 m | $5 |  |  | $5"
  expect used("$5 | Total cost:") == "[Total cost]:"
}

test "total cost wins over a name for one of its words, but not for both" {
  expect answer("{each("cost", "total")} = {each("3", "$3", "1 / 0")} |  | $20 | total cost")
    == "$20"
  expect answer("total cost = $3 |  | $20 | {each("total cost", "Total cost:")}") == "$3"
  expect answer("total cost of oak = $3 |  | $20 | total cost of oak") == "$3"
}

test "beside another value, total cost is prose" {
  expect used("$1 | a total cost of $40") == "a total cost of [$40]"
  expect used("$1 | 4 in total cost") == "[4] in total cost"
}
