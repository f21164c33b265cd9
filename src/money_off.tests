// Money with "off" straight after it, such as a voucher.
import ./estimates { answer, margins, used }

const might_be_price = `error: try "less" for a discount, or a comma before "off" for a price`
const unclear = `error: can't tell what the money comes off; try "less"`
const needs_percentage = `error: "off" needs a percentage before it`

test "a voucher on a line of its own comes off the bill" {
  expect margins("Panels $200 | Voucher: $10 off | total | plus 20% VAT | grand total")
    == "$200 | -$10 | $190 | $38 | $228"
  expect used("Panels $200 | Voucher: $10 off") == "Voucher: [$10] [off]"
}

test "money off that's added is subtracted" {
  page = "$20 and $5 off | $20 + $5 off + $3 | $120 at 15% off and another $5 off | $20 - $5 off"
  expect margins(page) == "$15 | $18 | $97 | $15"
  expect margins("£100 | 50p off | total and £5 off | £6 | total | grand total")
    == "£100 | -£0.50 | £94.50 | £6 | £100.50 | £100.50"
}

test "money that's taken off already isn't taken off again" {
  page = "less $10 off for cash | Less voucher: $10 off | -$10 off | less 2 x $5 off"
    + " | $10 off, for cash | total"
  expect margins(page) == "-$10 | -$10 | -$10 | -$10 | -$10 | -$50"
}

test "anywhere else, money off is an error" {
  page = "Gate $120 off the shelf | $10 off for cash | 2 x $5 off | voucher = $10 off"
    + " | $5 off $20 | total"
  expect margins(page)
    == "{might_be_price} | {might_be_price} | {unclear} | {unclear} | {needs_percentage} | "
}

test "other prices near the word are still charges" {
  page = "Gate $120, off the shelf | Fare $10 off-peak | $500 paid off | Discount $10 | total"
  expect margins(page) == "$120 | $10 | $500 | $10 | $640"
}

test "only money comes off, and only off its own currency" {
  expect answer("3 days off") == "3 days"
  expect answer("5 m + $1 off") == "error: can't add a length and dollars"
  expect answer("$20 + €5 off") == "error: can't add dollars and euros"
}
