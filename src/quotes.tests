// Draws the lines of a quote in the ways that people write them, and checks what each comes to.
import ./helpers {
  Entry, answer, check_page, entry, last_line, lines_of, margins, pick, used, without_brackets,
}
import ./ratio { Ratio }

type Treatment = added | carried | left_out | broken

table Sum     | text: Str                    | treatment: Treatment {
  price       | "gate $100.50"               | :added
  deduction   | "less $7"                    | :added
  named       | "net + 20%"                  | :added
  share       | "10% of the total"           | :added
  times_share | "total x 10%"                | :added
  share_times | "(5 + 2.5)% * total"         | :added
  named_share | "total at vat"               | :added
  less_share  | "less vat of total"          | :added
  less_times  | "less total x 10%"           | :added
  taxed       | "total + 20% tax"            | :carried
  deposit     | "total less $15"             | :carried
  several     | "total + 2 x $3 - vat"       | :carried
  tipped      | "total and 10% of total"     | :carried
  grouped     | "(total - $1) + 5%"          | :carried
  named_unit  | "(total + $5) dollars"       | :carried
  evened      | "total, rounded up, plus $1" | :carried
  sale        | "15% off the total"          | :carried
  named_sale  | "vat off total + $5"         | :carried
  sale_after  | "total at 15% off"           | :carried
  sale_of     | "15% off of total"           | :carried
  taxed_sale  | "(total + $5) x vat off"     | :carried
  double_sale | "2 x total at 15% off"       | :left_out
  subtotal    | "total"                      | :left_out
  split       | "total / 4"                  | :left_out
  yearly      | "total x 12"                 | :left_out
  tenth       | "total x 0.1"                | :left_out
  remainder   | "$800 - total"               | :left_out
  reversed    | "$5 + total"                 | :left_out
  negated     | "-total + $800"              | :left_out
  scaled      | "total x 2 + $5"             | :left_out
  split_taxed | "(total + 20%) / 4"          | :left_out
  share_more  | "10% of total + $5"          | :left_out
  grossed_up  | "total / 80%"                | :left_out
  bad_carry   | "total + 3 kg"               | :broken
  bad_split   | "total / 0"                  | :broken
}

const sum_starts = ["", "due = ", "Room 12: ", "- "]
const sum_endings = ["", ", rounded up", " in dollars", " in $, rounded down to the nearest 5"]

data QuoteLine { start: u8, sum: Sum, ending: u8 }
type Quote = List<QuoteLine> where it.size <= 8

test "a total counts each cost once, whatever has been worked out from it" (quote: Quote) {
  var page = "vat = 20% | net = $50 | # Fence | Panels $400"
  for line in quote {
    page.add(" | {pick(sum_starts, line.start)}{line.sum.text}{pick(sum_endings, line.ending)}")
    page.add(" | total")
  }

  lines = lines_of(page)[4..]
  var expected = Ratio.from_int(400)
  for at, line in quote {
    if line.sum.treatment is :broken {
      expect lines[2 * at + 1..].all(
        later => later.outcome is not :answer(_) or not later.text.contains("total")
      )
      return
    }

    :answer(worked) = lines[2 * at].outcome else panic("{line.sum.text} has no answer")
    match line.sum.treatment {
      :added => expected = expected.plus(worked.base)
      :carried => expected = worked.base
      :left_out | :broken => {}
    }

    expect lines[2 * at + 1].outcome is :answer(total) and total.base == expected
  }
}

// Each comes to a plain number. The _ is where a count of quarters goes.
const quarters = [
  "[_] [/] [4]",
  "[_][/][4]",
  "[_] [out of] [4]",
  "[_] [x] [0.25]",
  "[_] [x] [¼]",
  "[(][_][/][4][)]",
  "[_ m] [/] [4 m] [+] [0]",
  "[_] [/] [4] [rounded to 0.01]",
]

const percent_requests = [
  " [as %]", " [in %]", " [IN%]", "[in %]", " [in percent]", " [in per cent]",
]

test "a plain number can be shown as a percentage, however it's written" (
  count: u8,
  form: u8,
  request: u8,
) {
  number = pick(quarters, form).replace("_", "{count}")
  check_page([
    entry(number + pick(percent_requests, request), "{(Int(count) * 25).with_commas()}%"),
    entry("[{count} in] [+] [100%]", "{Int(count) * 2} in"),
  ])
}

const raised_digits = ["⁰", "¹", "²", "³", "⁴", "⁵", "⁶", "⁷", "⁸", "⁹"]

test "a power is the same, however it's written" (power: i8) {
  digits = "{Int(power).abs()}".bytes.map(digit => raised_digits[digit - '0']).join("")
  for written in ["^{power}", if power < 0 { "⁻{digits}" } else { digits }] {
    for number in ["2", "1.5", "105%", "50 percent", "50 per cent", "(5 + 5)%"] {
      expect answer("{number}{written}") == answer("({number}) ^ ({power})")
    }

    // After any other unit, it's just the unit's.
    expect answer("3 ft{written}") == answer("3 x (1 ft) ^ ({power})")
  }
}

table Figure | text: Str      | unit: Str {
  count      | "3 boxes x 4"  | ""
  fraction   | "3/4"          | ""
  length     | "2 m + 30 cm"  | "metres"
  inches     | "5 inches"     | "inches"
  area       | "2 m x 3 m"    | "m²"
  money      | "$20 + $5"     | "dollars"
  speed      | "150 km / 2 h" | "km/h"
  share      | "5% + 5%"      | "%"
}

test "words that say what an answer already is leave it as it is" (figure: Figure) {
  for ending in ["", "in all", "in total", "in sum", "total"] {
    expect answer("{figure.text} {ending}") == answer(figure.text)
    expect answer("({figure.text}) {figure.unit} {ending}") == answer(figure.text)
  }
}

test "a share that's taken can be found again, however it's asked for" (count: u8, figure: Figure) {
  whole = "({figure.text})"
  for word in ["as", "as a", "in", "to a"] {
    for percent in ["%", "percent", "per cent", "percentage"] {
      expect answer("{count} / 100 {word} {percent}") == "{count}%"
      expect answer("{count}% of {whole} {word} {percent} of {figure.text}") == "{count}%"
    }
  }
}

test "only what could be a date is skipped as one, and never a price" (month: u8, day: u8) {
  (first, second) = (Int(month % 20), Int(day % 40))
  written = "2027-{first.zero_pad(2)}-{second.zero_pad(2)}"
  difference = (2027 - first - second).with_commas()
  could_be_date = 1 <= first <= 12 and 1 <= second <= 31
  expect answer(written) == if could_be_date { "" } else { difference }
  for sign in ["$", "€", "£", "¥"] {
    expect answer("{sign}{written}") == answer("{sign}2027 - {first} - {second}")
  }
}

// The last line's text and answer, after a name and a total.
fn last_entry(line: Str) -> Entry {
  page = "gate = $120 | {line}{")".repeat(line.count("(") - line.count(")"))}"
  entry(used(page), answer(page))
}

const before_sign = [
  "",
  "(",
  "Refund ",
  "Refund\u{a0}",
  "Refund (",
  "Room 2: ",
  "- ",
  "Less deposit ",
  "back = ",
  "$400 ",
  "2 x ",
  "total ",
  "$9 at 5% off ",
]

const after_sign = [
  "$20", "3", "½ m", "50p", "USD 5", "gate", "total", "($6 + $4)", "10% off total",
]

test "an en dash is a minus just where it looks like a value's sign" {
  start = before_sign[each(0..before_sign.size)]
  for value in after_sign {
    signed = last_entry("{start}−{value}")
    expect last_entry("{start}–{value}") == entry(signed.text.replace("−", "–"), signed.answer)

    // Elsewhere it's like any mark that the pad doesn't know.
    for form in ["_ ", "oak_", "1_", "note:_", "_oak ", "_(oak) ", "_2nd ", "_total $1 + "] {
      marked = last_entry(start + form.replace("_", "~") + value)
      expect last_entry(start + form.replace("_", "–") + value)
        == entry(marked.text.replace("~", "–"), marked.answer)
    }
  }
}

table Magnitude | zeros: Int {
  hundred       | 2
  k             | 3
  thousand      | 3
  million       | 6
  billion       | 9
  trillion      | 12
}

type Magnitudes = List<Magnitude> where it.size <= 6

test "any run of words such as million is used, and is worth its zeros" (
  count: u8,
  words: Magnitudes,
) {
  spoken = "{count}" + words.map(word => " {word.name}").join("")
  digits = "{count}" + "0".repeat(words.sum(word => word.zeros))
  for form in ["[_] posts", "[$_] [+] [$1]", "[_ kg]", "[7] [^] [99] [rounded up to _]"] {
    plainly = answer(without_brackets(form).replace("_", digits))
    check_page([entry(form.replace("_", spoken), plainly)])
  }
}

test "a run that's too long to work out is an error" {
  check_page([entry("[1{" trillion".repeat(1000)}]", "error: too many digits to work out exactly")])
}

// The _ is where a number goes.
const measured_forms = [
  "[_ kg]", "[_ m²]", "[_ m^2]", "[_ sq ft]", "[_ km/h]", "[_ h a day]", "[_ in]", "[_ ft _ in]",
  "[5 ft _ in]", "[3/_ in]", "[_ percent]", "[_ per cent]", "[_%]", "[$_]", "[£ _]", "[USD _]",
  "[_ €]", "[_¢]", "[$_ per m]", "[$_ million]", "[₽_]", "[_₽]", "[_] (or so) [days]",
  "[_] in the shed", "[_] in total", "[_] [in %]", "[_] posts",
]

// The _ is where one of those goes.
const measured_lines = [
  "Wire _", "[3] [x] _", "[$90] [/] _", "[2 m] [+] _", "Refund [–]_", "[less] _", "[cost] [=] _",
  "[(]_[)] [of] [50]",
]

test "a name for a plain number takes any unit just as that number would" (tenths: u8, line: u8) {
  number = "{tenths / 10}.{tenths % 10}"
  for form in measured_forms {
    text = pick(measured_lines, line).replace("_", form)
    plainly = answer(without_brackets(text).replace("_", number))
    for name in ["n", "post count"] {
      check_page([
        entry("[{name}] [=] [{number}]", answer(number)),
        entry(text.replace("_", name), plainly),
      ])
    }
  }
}

test "a unit never gets an answer out of a name that's broken" (line: u8) {
  for form in measured_forms {
    for around in [pick(measured_lines, line), "9 rounded to _"] {
      text = without_brackets(around.replace("_", form)).replace("_", "n")
      expect last_line("n = 5 | n = 1 / 0 | {text}").outcome is :blocked(_) | :error(_)
    }
  }

  for price in [
    "3 x $n",
    "$90 / $n",
    "Refund -$n",
    "n kg + 1 kg",
    "Gate $n, note: ask",
    "Gate n dollars, note: ask",
  ] {
    expect last_line("n = 1 / 0 | {price}").outcome == :blocked(0)
  }

  expect answer("n = 1 / 0 | Gate $n, delivery: $20") == "error: $n would be left out"
}

test "a quantity begins with its first name, whatever its other words could mean" {
  expect last_line("a = 1 / 0 | b = 1 / 0 | a ft b in").outcome == :blocked(0)
  expect last_line("rate = 2 | usd rate = 1 / 0 | usd rate kg").outcome == :blocked(1)
  expect answer("rate = 2 | usd rate = 3 | usd rate kg") == "3 kg"
}

test "no other name takes a unit, and no name is taken for one" {
  check_page([
    entry("[n] [=] [5]", "5"),
    entry("[side] [=] [2 m]", "2 m"),
    entry("[second row] [=] [3]", "3"),
    entry("[ft] [=] [4]", "4"),
    entry("$[side] kg", "2 m"),
    entry("₽[side] (or so) days", "2 m"),
    entry("[n] [second row]", "error: no operator between n and second row"),
    entry("[n] sq [ft]", "error: no operator between n and ft"),
    entry("[$n][/][ft]", "$1.25"),
  ])
}

test "a name that's divided by a quantity, or divides as a percentage, makes no fraction" {
  expect margins("n = 5 | n/2 m | n/10% | 100/n% | n/n%") == "5 | 2.5/m | 50 | 2,000 | 100"
}
