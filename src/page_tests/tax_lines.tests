// Tax and discount lines, such as `plus 20% VAT` and `10% off`.
import ../helpers { answer, lines_of, margins, might_be_cost, pick, used, without_brackets }

test "tax and discount lines show their share, and later totals go on from them" {
  page = "side = 5 m | $500 | less 10% discount | Subtotal: |  | plus 20% VAT"
    + " | Less deposit: $100 | total"
  expect margins(page) == "5 m | $500 | -$50 | $450 |  | $90 | -$100 | $440"
  expect margins(
    "vat = 20% | $200 | 10% off | Plus tax: vat | Total cost: | Discount 10% | total cost"
  ) == "20% | $200 | -$20 | $36 | $216 | 10% | {might_be_cost(6)}"
}

// The line has what the arithmetic uses in brackets. The total cost above it is $200.
fn check_after_prices(line: Str, expected: Str) {
  names = "duty = 10% | cut = -10% | n = 10 | add on = 10% | less rate = 10%"
  page = "{names} | 5 m | $200 | {without_brackets(line)}"
  expect used(page) == line
  expect "{answer(page)} | {answer("{page} | total cost")}" == expected
}

const taxes = [
  "[plus] [10%] VAT",
  "[Add] [10%] for waste",
  "[+][10%]",
  "[+] VAT at [10 per cent]",
  "[Plus] tax: [duty]",
  "Fence: [add] tax: [n%]",
  "VAT: [+][10%]",
  "- [plus] [10%]",
  "• [+] [duty]",
  "2. [plus] [10%]",
  "[(][plus] [10%][)]",
  "2027-01-07 [plus] VAT [(][10%][)]",
  "[Add] on: [duty]",
  "[plus] [10%] off-peak",
  "[plus] [add on]",
]

test "a lone percentage is added if plus, add or + leads" {
  for line in taxes { check_after_prices(line, "$20 | $220") }
}

const discounts = [
  "[less] [10%]",
  "[Minus] [duty]",
  "[Less] discount: [10%]",
  "- [less] [10%]",
  "Sale [-][10%]",
  "[10%] [off]",
  "[(][duty] [%][)] [off]",
  "Members: [n percent] [off] of list",
  "[cut]",
  "[less] [10%] off",
  "less [-][10%]",
  "[-][10%] off",
  "[plus] [10%] [off]",
  "Plus: [10%] [off]",
  "add [cut]",
  "[less] [cut]",
  "[Less]: [-][cut]",
  "[-][cut] [off]",
  "Plus: [less] [10%]",
]

test "a lone percentage is taken off once if it's negative, or has less or off" {
  for line in discounts { check_after_prices(line, "-$20 | $180") }
}

const percentages = [
  "VAT [10%]",
  "Discount [10%]",
  "[10%] off-peak",
  "[10%], to be paid off",
  "less than [10%]",
  "add-on [10%]",
  "Add-ons: [10%]",
  "[add on]",
  "[less rate]",
  "Tax to add: [10%]",
  "[-][cut]",
  "[plus] [5%] [+] [5%]",
]

test "a lone percentage that doesn't say which way it goes stays a percentage" {
  for line in percentages { check_after_prices(line, "10% | {might_be_cost(8)}") }
  check_after_prices("[sale] [=] [10%] off", "10% | $200")
  check_after_prices("[Less]: [sale] [=] [10%]", "-10% | $200")
}

test "a lone percentage with no money above it stays a percentage" {
  above = each("5 m", "$9 a week", "$5 | # Tax", "$5 |  | Tax")
  expect answer("{above} | plus 10%") == "10%" and answer("{above} | less 10%") == "-10%"
  expect used("{above} | Add 10% off") == "Add [10%] off"
}

test "a tax line has no answer unless the total cost has one, and nor has a later total" {
  expect margins("$5 + 1 kg | plus 10% | total") == "error: can't add dollars and a weight |  | "
  expect margins("$5 | Nails 15 | less 10% | total") == "$5 | 15 | {might_be_cost(2)} | "
  expect answer("$5 | €5 | plus 10%") == "error: can't add dollars and euros"
  expect answer("vat = 1 / 0 |  | $5 | Plus tax: vat") == ""
}

test "a tax line is refused for what any other line would be" {
  expect answer("$5 | Plus gate $120, tax: + 10%") == "error: $120 would be left out"
  expect answer("$5 | - plus 10% *") == "error: no value before plus"
}

test "rounding a tax line rounds its share" {
  expect margins("$101 | plus 17.5%, rounded up | total") == "$101 | $18 | $119"
  expect answer("$101 | plus 17.5% rounded to the nearest cent") == "$17.68"
  expect answer("$101 | Less: 17.5% rounded to the nearest $5") == "-$20"
  expect answer("$100 | plus 17.5% rounded to the nearest 5%") == "$20"
}

const discount_forms = [
  "less _", "_ off", "-_", "less _ off", "plus _ off", "Less: -_", "Minus: _ off",
]

const endings = ["", ", rounded up", ", rounded to the nearest $5", ", rounded up to 2 places"]

test "a discount line never raises a positive total" (cents: u16, percent: i8, ending: u8) {
  for form in discount_forms {
    if form == "-_" and percent <= 0 { continue }  // That isn't negative, so it's no discount.
    line = form.replace("_", "cut") + pick(endings, ending)
    lines = lines_of("cut = {percent}% | {cents}¢ | {line} | total cost")
    (:answer(before), :answer(after)) =
      (lines[1].outcome, lines[3].outcome) else panic("{line} leaves no total")
    expect not before.base.is_less(after.base)
  }
}
