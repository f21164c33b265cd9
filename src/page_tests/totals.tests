// What `total` adds up, and what it does with a line that uses it.
import ../helpers { answer, lines_of, margins, pick, used }
import ../ratio { Ratio }

test "total adds up the block above" {
  expect answer("1 km |  | side = 14 m | and then the gate | 60 cm | total") == "14.6 m"
  expect answer("$1 | # Paint | $2 | $3 | Total:") == "$5"
  expect answer("$2 | $3 |  |  | The sum of these (so far)") == "$5"
  expect answer("$2 | $3 | 10% of the total") == "$0.50"
  expect answer("$2 | $3 | $1 and the total") == "$6"
  expect answer("$2 |  | Paint | total") == "error: nothing above to total"
  expect answer("$2 | # Paint | total") == "error: nothing above to total"
}

test "a subtotal isn't counted twice" {
  expect margins("$10 | $20 | net = total | tax = 10% of net | total, rounded | total")
    == "$10 | $20 | $30 | $3 | $33 | $33"
}

test "a line that adds to the total, or takes from it, becomes the total so far" {
  prices = "Panels $400 | Gate $100"
  expect answer("{prices} | total + 20% tax | total") == "$600"
  expect margins("{prices} | total + 20% tax | total | less $150 deposit | total")
    == "$400 | $100 | $600 | $600 | -$150 | $450"
  expect margins("$401 | 15% off total, rounded up | $9 | total | total + 3 kg | total")
    == "$401 | $341 | $9 | $350 | error: can't add dollars and a weight | "
}

test "a percentage of the total is a cost, and any other use of it is left out" {
  expect margins(
    "$400 | $100 | total / 4 | total / 5 | left = $800 - total | Tip: 10% of total | total"
  ) == "$400 | $100 | $125 | $100 | $300 | $50 | $550"
}

test "a line that uses the total can stand apart from its block" {
  expect margins("$500 |  | total / 4 | total / 5 | $9 | total")
    == "$500 |  | $125 | $100 | $9 | $9"
  expect answer("$500 |  | total + 20% | $9 | total") == "$609"
  expect answer("$500 |  | 10% of total | total") == "$50"
}

test "beside another value, total is prose" {
  expect used("$1 | $40 in total") == "[$40] in total"
  expect used("$1 | a total of $40") == "a total of [$40]"
  expect used("$1 | (if dry) total") == "(if dry) [total]"
  expect answer("$1 | the sum of 3 and 4") == "7"
}

test "punctuation is read before total is, and what total strands is read after it" {
  expect used("$1 | total – $20") == "total – [$20]"
  expect used("$1 | $20 total %") == "[$20] total %"
  expect used("$1 | Gate –total $20") == "Gate –total [$20]"
}

test "a skipped conversion or rounding doesn't hide the total" {
  expect used("$400 | In dollars, the total") == "In dollars, the [total]"
  expect answer("$400 | $800 minus, in dollars, the total") == "$400"
  expect answer("$400 | $5 at minus rounded up {each("off", "fee")} total") == "-$395"
  expect used("$400 | $40.50 rounded up in total") == "[$40.50] [rounded up] in total"
}

test "a total of different kinds is an error" {
  expect answer("14 m | 3 kg | 1 m | total") == "error: can't add a length and a weight"
  expect answer("$50 | 10% | total")
    == `error: can't add dollars and a percentage; try "total cost"`
}

test "a total over a broken line has no answer" {
  lines = lines_of("a = 1 / 0 | 2 | all = total |  | a | 3 | total |  | 4 | total | all")
  expect lines.map(line => line.margin())[1..] == ["2", "", "", "", "3", "", "", "4", "4", ""]
  expect lines[6].outcome == :blocked(0)
  expect answer("1 m | 1 kg | 1 / 0 | total") == ""
}

test "the limits of the rules for totals" {
  expect answer("$100 | net = total | net + 20% | total") == "$220"
  expect margins("$100 | 10% of total | 10% of total | total") == "$100 | $10 | $11 | $121"
  expect answer("$100 | total / 0 | total") == ""
  expect answer("$100 | total in kg | total") == "$100"
}

type Treatment = added | carried | left_out | broken

table Sum     | text: Str                    | treatment: Treatment {
  price       | "gate $100.50"               | :added
  deduction   | "less $7"                    | :added
  named       | "net + 20%"                  | :added
  share       | "10% of the total"           | :added
  times_share | "total x 10%"                | :added
  share_times | "(5 + 2.5)% * total"         | :added
  named_share | "total at vat"               | :added
  less_share  | "less vat of total"          | :added
  less_times  | "less total x 10%"           | :added
  taxed       | "total + 20% tax"            | :carried
  deposit     | "total less $15"             | :carried
  several     | "total + 2 x $3 - vat"       | :carried
  tipped      | "total and 10% of total"     | :carried
  grouped     | "(total - $1) + 5%"          | :carried
  named_unit  | "(total + $5) dollars"       | :carried
  evened      | "total, rounded up, plus $1" | :carried
  sale        | "15% off the total"          | :carried
  named_sale  | "vat off total + $5"         | :carried
  sale_after  | "total at 15% off"           | :carried
  sale_of     | "15% off of total"           | :carried
  taxed_sale  | "(total + $5) x vat off"     | :carried
  double_sale | "2 x total at 15% off"       | :left_out
  subtotal    | "total"                      | :left_out
  split       | "total / 4"                  | :left_out
  yearly      | "total x 12"                 | :left_out
  tenth       | "total x 0.1"                | :left_out
  remainder   | "$800 - total"               | :left_out
  reversed    | "$5 + total"                 | :left_out
  negated     | "-total + $800"              | :left_out
  scaled      | "total x 2 + $5"             | :left_out
  split_taxed | "(total + 20%) / 4"          | :left_out
  share_more  | "10% of total + $5"          | :left_out
  grossed_up  | "total / 80%"                | :left_out
  bad_carry   | "total + 3 kg"               | :broken
  bad_split   | "total / 0"                  | :broken
}

const sum_starts = ["", "due = ", "Room 12: ", "- "]
const sum_endings = ["", ", rounded up", " in dollars", " in $, rounded down to the nearest 5"]

data QuoteLine { start: u8, sum: Sum, ending: u8 }
type Quote = List<QuoteLine> where it.size <= 8

test "a total counts each cost once, whatever has been worked out from it" (quote: Quote) {
  var page = "vat = 20% | net = $50 | # Fence | Panels $400"
  for line in quote {
    page.add(" | {pick(sum_starts, line.start)}{line.sum.text}{pick(sum_endings, line.ending)}")
    page.add(" | total")
  }

  lines = lines_of(page)[4..]
  var expected = Ratio.from_int(400)
  for at, line in quote {
    if line.sum.treatment is :broken {
      expect lines[2 * at + 1..].all(
        later => later.outcome is not :answer(_) or not later.text.contains("total")
      )
      return
    }

    :answer(worked) = lines[2 * at].outcome else panic("{line.sum.text} has no answer")
    match line.sum.treatment {
      :added => expected = expected.plus(worked.base)
      :carried => expected = worked.base
      :left_out | :broken => {}
    }

    expect lines[2 * at + 1].outcome is :answer(total) and total.base == expected
  }
}
