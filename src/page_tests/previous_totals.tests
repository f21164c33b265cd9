// What later totals do with a line that uses `previous`.
import ../helpers { answer, margins, pick, used }

// A total and a grand total below the page.
fn totals(page: Str) -> Text {
  "{answer("{page} | total")} | {answer("{page} | grand total")}"
}

fn repeats(line: Int) -> Text { "error: line {line} might repeat the answer before it" }

test "after a total, previous counts as that total's own word" {
  expect totals("$60 | $36 | Subtotal: | previous + 20% VAT") == "$115.20 | $115.20"
  page = "$60 | $36 | Subtotal: | previous + 20% VAT | previous - $10 | previous / 4"
    + " | previous rounded up | total | grand total"
  expect margins(page) == "$60 | $36 | $96 | $115.20 | $105.20 | $26.30 | $27 | $105.20 | $105.20"
  expect totals("$100 | total | previous") == "$100 | $100"
  expect totals("$100 | total | tip = 10% of previous") == "$110 | $110"
  expect totals("$80 |  | $20 | grand total | previous + 10%") == "$110 | $110"
  expect used("$100 | total | Less voucher: previous - $30") == "Less voucher: [previous] [-] [$30]"
}

test "previous counts as a total's word in a later block too, and after rounding" {
  expect totals("$100 | total | # Tax | previous + 20% | $5") == "$125 | $125"
  expect totals("$100.40 | total rounded up | previous | previous + $5") == "$106 | $106"
}

test "previous goes on from a total as it was shown, and the grand total adds what that changed" {
  expect margins("$50 |  | $100.40 | total rounded up | previous + 20% | total | grand total")
    == "$50 |  | $100.40 | $101 | $121.20 | $121.20 | $171.20"
}

test "a line that goes on from one that's left out is left out too" {
  line = each("previous + $5", "10% of previous", "Same as previous", "total - previous")
  expect totals("$100 | total / 4 | {line}") == "$100 | $100"
  expect totals("$100 | total / 4 | previous + 3 kg") == " | "
}

test "a line that begins with previous, or takes a percentage off it, takes that line's place" {
  expect totals("Posts $120 | previous + 10% waste | Gate $180") == "$312 | $312"
  page = "14 m + 60 cm | previous / 180 cm | previous rounded up | previous at $45.50 each"
    + " | Gate $120 | 25% off previous | 10% of previous, for fitting | total | grand total"
  expect margins(page) == "14.6 m | ≈ 8.1111 | 9 | $409.50 | $120 | $90 | $9 | $508.50 | $508.50"
  expect totals("$5 | $100 | Ask Sam |  | previous + 20%") == "$120 | $125"
  expect totals("$100 | 10% of total | previous + $1") == "$111 | $111"
}

test "below a tax line, a line that begins with previous takes the place of the share" {
  expect totals("$101 |  | plus 17.5% | previous rounded up") == "$119 | $119"

  page = "$101 | plus 17.5% | previous rounded up | less 10% | previous rounded down"
  expect margins("{page} | total | grand total")
    == "$101 | $17.675 | $18 | -$11.90 | -$12 | $107 | $107"
}

test "a named line that takes a place waits for its block's total only if the earlier one did" {
  expect answer("Gate $120 | sale = 25% off previous | grand total") == "$90"
  expect answer("price = $120 | sale = 25% off previous |  | 3 x sale | grand total") == "$270"
  expect answer("gate = $100 | previous + 20% | total | grand total") == "$120"
}

test "money that's worked out from a previous answer that isn't money is counted" {
  page = "3 m | 2 m | total | previous at $5 per m | total cost | Gate $100"
    + " | Fitting: previous / 4 | total cost | grand total"
  expect margins(page) == "3 m | 2 m | 5 m | $25 | $25 | $100 | $25 | {repeats(7)} | {repeats(7)}"
  expect answer("3 m | total x 2 | Wire: previous at $5 per m | grand total") == "$30"
  expect answer("$100 | total / $20 an hour | previous at $25 an hour | grand total")
    == "error: line 3 might repeat a total"
}

test "a total that would count both an unclear use of previous and the earlier line is an error" {
  line =
    each("Same as previous", "2 x previous", "copy = previous", "-previous", "total + previous")
  expect answer("Gate $100 | {line} | $5 | total") == repeats(2)
  expect totals("$100 | With VAT: previous + 20% | previous rounded up")
    == "{repeats(2)} | {repeats(2)}"
}

test "a line that might repeat the answer before it is named ahead of one that might repeat a total" {
  page = "$100 | net = total | # Summary | net + 20% | Same as previous | total | grand total"
  expect margins(page) == "$100 | $100 |  | $120 | $120 | {repeats(5)} | {repeats(5)}"
}

test "a total is an error if it would count an answer twice through a line that it passes over" {
  expect answer("$101 | copy = previous | $3 + previous | grand total") == repeats(3)
  expect answer("$100 | Hours: previous / $20 an hour | Pay: previous x $25 an hour | total cost")
    == repeats(3)
}

test "a total may count an unclear use of previous or the earlier line, if not both" {
  expect totals("$100 | # B | Same as previous") == "$100 | {repeats(3)}"
  expect answer("$100 | share = previous / 4 | grand total") == "$100"
  expect answer("3 m | Wire: previous at $5 per m | total cost") == "$15"
}

test "a line with previous that's left out for using the total stays left out" {
  expect totals("$100 | $20 | {each("previous as % of total", "previous + total")}")
    == "$120 | $120"
  expect answer("$100 | $25 | previous / total | previous x $50 | total") == "$135"

  page = "$100 | $20 | previous + 10% of total | total | Gate $200 | fitting = 10% of previous"
  expect margins("{page} | grand total") == "$100 | $20 | $32 | $120 | $200 | $20 | $320"
}

// None of these adds a cost of its own.
const reworkings = [
  "previous",
  "previous + 20%",
  "previous - $1",
  "previous x 3",
  "previous / 2",
  "previous rounded up",
  "25% off previous",
  "Sale: previous at 10% off",
  "Sale: previous - 10%",
  "- (previous + $5) x 2",
  "Same as previous",
  "2 x previous",
  "copy = previous",
  "$3 + previous",
  "total",
  "Subtotal:",
  "total + 5%",
  "grand total",
  "",
  "# Side 2",
  "Ask Sam",
]

type Reworkings = List<u8> where it.size <= 6

test "however one price is reworked, a total is one of the figures above it, and never a sum" (
  lines: Reworkings,
) {
  page = "$101" + lines.map(line => " | {pick(reworkings, line)}").join("")
  figures = margins(page).split_text(" | ").map(figure => "{figure}")
  for total in [answer("{page} | total"), answer("{page} | grand total")] {
    expect total.is_empty() or total.starts_with("error") or figures.has(total)
  }
}

test "previous takes a place only as a line's very first word, or with a percentage off" {
  for line in [
    "2. previous x 2",
    "• (previous + $5) x 2",
    "Sale: previous and 10% off + $1",
    "cut = previous - 10%",
  ] {
    expect answer("$100 | {line} | total") == answer("$100 | {line}")
  }

  for line in [
    "Now previous x 2",
    "2: previous x 2",
    "plus previous",
    "previous = previous x 2",
    "Up: previous - -10%",
    "Less: previous - 10%",
    "2 x (10% off previous)",
  ] {
    expect answer("$100 | {line} | total") == repeats(2)
  }
}
