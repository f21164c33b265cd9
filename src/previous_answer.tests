// Going on from the last answer with `previous`.
import ./estimates { answer, margins, used }
import ./sheet { work_out }

const no_previous = "error: no previous answer"

test "previous is the last answer, with its units" {
  page = "14 m + 60 cm | previous / 180 cm | previous rounded up | previous at $45.50 each"
  expect margins(page) == "14.6 m | ≈ 8.1111 | 9 | $409.50"
  expect margins("2 m | previous in cm | previous x previous") == "2 m | 200 cm | 40,000 cm²"
  expect margins("$60 | $36 | total | share = previous / 4 | 10% of previous, for the tip")
    == "$60 | $36 | $96 | $24 | $2.40"
}

test "it's exact, and passes over blank lines, headings and prose" {
  expect margins("10 / 3 |  | # Check | Ask about hinges | Previous x 3 | previous")
    == "≈ 3.3333 |  |  |  | 10 | 10"
}

test "with no answer above, it's an error" {
  expect margins("# Fence | previous + 5") == " | {no_previous}"
  expect margins("PREVIOUS | total") == "{no_previous} | "
}

test "it never passes over a broken line" {
  lines = work_out("5\n1 / 0\n\nAsk Sam\nprevious + 1\n$120 at previous off\n7\nprevious")
  expect lines[4].outcome == :blocked(1) and lines[5].outcome == :blocked(1)
  expect lines[7].margin() == "7"
}

test "it's colored as a name" {
  for above in ["5", "1 / 0", "# Fence"] {
    expect work_out("{above}\nprevious + 5")[1].marks.map(mark => mark.role)
      == [:name, :operator, :number]
  }
}

test "before a skipped word or a unit, beside a value or in a label, it's prose" {
  page = "$40 | Ask the previous owner | previous month $55 | Previous: $70 | $80 previous"
  expect margins(page) == "$40 |  | $55 | $70 | $80"
  expect used("$40 | Ask the previous owner") == "Ask the previous owner"
  expect used("$40 | previous month $55") == "previous month [$55]"
  expect used("$40 | Previous: $70") == "Previous: [$70]"
  expect used("$40 | $80 previous") == "[$80] previous"
  expect used("$40 | $120 x previous, note: ask") == "[$120] x previous, note: ask"
}

test "a name that's defined wins" {
  page = "previous balance = $40 | $5 | previous balance + previous | previous = 7 | 2"
    + " | previous x 3"
  expect margins(page) == "$40 | $5 | $45 | 7 | 2 | 21"
  expect margins("3 | previous = previous + 1 | 9 | previous") == "3 | 4 | 9 | 4"
}

test "a percentage can be a share or a discount" {
  expect answer("10% | previous of $50") == "$5"
  for line in ["previous off $120", "$120 at previous off", "$120 - previous off"] {
    expect answer("10% | {line}") == "$108"
  }

  expect margins("$120 | cut = 10% | previous off | total cost") == "$120 | 10% | -$12 | $108"
  expect margins("$120 | vat = 10% | plus previous | total cost") == "$120 | 10% | $12 | $132"
  expect answer("10% | Cross the previous off the list") == ""
  expect used("10% | $120 at previous off-peak") == "[$120] at previous off-peak"
  expect used("$5 | $20 and previous off") == "[$20] and previous off"
}

test "the limits of previous" {
  expect margins("$50 | 10% of previous for the tip") == "$50 | 10%"
  expect margins("3 | previous kg | $previous | (previous) dollars") == "3 |  | 3 | $3"
}
