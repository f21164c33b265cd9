// Draws the lines of a quote in the ways that people write them, and checks what each comes to.
import ./helpers { lines_of, pick }
import ./ratio { Ratio }

type Treatment = added | carried | left_out | broken

table Sum     | text: Str                    | treatment: Treatment {
  price       | "gate $100.50"               | :added
  deduction   | "less $7"                    | :added
  named       | "net + 20%"                  | :added
  share       | "10% of the total"           | :added
  times_share | "total x 10%"                | :added
  share_times | "(5 + 2.5)% * total"         | :added
  named_share | "total at vat"               | :added
  less_share  | "less vat of total"          | :added
  less_times  | "less total x 10%"           | :added
  taxed       | "total + 20% tax"            | :carried
  deposit     | "total less $15"             | :carried
  several     | "total + 2 x $3 - vat"       | :carried
  tipped      | "total and 10% of total"     | :carried
  grouped     | "(total - $1) + 5%"          | :carried
  named_unit  | "(total + $5) dollars"       | :carried
  evened      | "total, rounded up, plus $1" | :carried
  sale        | "15% off the total"          | :carried
  named_sale  | "vat off total + $5"         | :carried
  sale_after  | "total at 15% off"           | :carried
  sale_of     | "15% off of total"           | :carried
  taxed_sale  | "(total + $5) x vat off"     | :carried
  double_sale | "2 x total at 15% off"       | :left_out
  subtotal    | "total"                      | :left_out
  split       | "total / 4"                  | :left_out
  yearly      | "total x 12"                 | :left_out
  tenth       | "total x 0.1"                | :left_out
  remainder   | "$800 - total"               | :left_out
  reversed    | "$5 + total"                 | :left_out
  negated     | "-total + $800"              | :left_out
  scaled      | "total x 2 + $5"             | :left_out
  split_taxed | "(total + 20%) / 4"          | :left_out
  share_more  | "10% of total + $5"          | :left_out
  grossed_up  | "total / 80%"                | :left_out
  bad_carry   | "total + 3 kg"               | :broken
  bad_split   | "total / 0"                  | :broken
}

const sum_starts = ["", "due = ", "Room 12: ", "- "]
const sum_endings = ["", ", rounded up", " in dollars", " in $, rounded down to the nearest 5"]

data QuoteLine { start: u8, sum: Sum, ending: u8 }
type Quote = List<QuoteLine> where it.size <= 8

test "a total counts each cost once, whatever has been worked out from it" (quote: Quote) {
  var page = "vat = 20% | net = $50 | # Fence | Panels $400"
  for line in quote {
    page.add(" | {pick(sum_starts, line.start)}{line.sum.text}{pick(sum_endings, line.ending)}")
    page.add(" | total")
  }

  lines = lines_of(page)[4..]
  var expected = Ratio.from_int(400)
  for at, line in quote {
    if line.sum.treatment is :broken {
      expect lines[2 * at + 1..].all(
        later => later.outcome is not :answer(_) or not later.text.contains("total")
      )
      return
    }

    :answer(worked) = lines[2 * at].outcome else panic("{line.sum.text} has no answer")
    match line.sum.treatment {
      :added => expected = expected.plus(worked.base)
      :carried => expected = worked.base
      :left_out | :broken => {}
    }

    expect lines[2 * at + 1].outcome is :answer(total) and total.base == expected
  }
}
