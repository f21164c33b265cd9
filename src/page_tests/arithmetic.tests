// Numbers, signs, operators, powers and percentages.
import ../helpers {
  Entry, all_used, answer, check_page, entry, margins, pick, used, without_brackets,
}

test "decimal arithmetic is exact" {
  expect answer("0.1 + 0.2") == "0.3"
  expect answer("1 / 3 * 3") == "1"
  expect answer("1 / 3") == "≈ 0.3333"
  expect answer("99,999,999,999,999,999,999 + 0.01") == "99,999,999,999,999,999,999.01"
  expect answer("2.5k + 1 million") == "1,002,500"
}

test "words such as thousand each multiply" {
  expect margins("2 hundred thousand | $3 trillion") == "200,000 | $3,000,000,000,000"
}

test "operators bind as they do on paper" {
  expect answer("2 + 3 * 4") == "14"
  expect answer("(2 + 3) × 4") == "20"
  expect answer("10 - 3 - 2") == "5"
  expect answer("24 ÷ 4 / 2") == "3"
  expect answer("2^3^2") == "512"
  expect answer("-2^2") == "-4"
  expect answer("2^-1 * 3 − -1") == "2.5"
}

test "arithmetic that can't be done is an error" {
  expect answer("1 / (2 - 2)") == "error: can't divide by zero"
  expect answer("2^0.5") == "error: a power has to be a whole number"
  expect answer("9^9^9") == "error: too many digits to work out exactly"
  expect answer("9".repeat(10_001)) == "error: too many digits to work out exactly"
}

test "parentheses can nest to any depth" {
  expect answer("{"(1 + ".repeat(20_000)}1{")".repeat(20_000)}") == "20,001"
}

test "a subtraction isn't taken for a date" {
  expect margins("$400 | Gate $1000-50-25 | total")
    == "$400 | error: can't take a plain number from dollars | "
  expect answer("1000-50-25") == "925"
}

test "an en dash that touches a price is its minus" {
  page = "Panels $400 | Refund –$20 | Gate – $120 | Latch–$5 | Washer 50¢ | total"
  expect margins(page) == "$400 | -$20 | $120 | $5 | $0.50 | $505.50"
  expect all_used(page)[1..4] == ["Refund [–][$20]", "Gate – [$120]", "Latch–[$5]"]
}

test "a raised power can have any digits, and a sign" {
  expect margins("2²³ | 10⁻³ | 10⁶ | 2 m⁴") == "8,388,608 | 0.001 | 1,000,000 | 2 m⁴"
}

test "a power of a percentage raises the whole percentage" {
  expect answer("$1,000 x 105%^10") == "≈ $1,628.89"
}

test "a percentage is a share of what it is added to or multiplied by" {
  expect answer("20% of the 50 m") == "10 m"
  expect answer("$50 + 10%") == "$55"
  expect answer("200 less 12.5 per cent") == "175"
  expect answer("200 + (5 + 5)%") == "220"
  expect answer("15 percent off 3 posts at $20") == "$51"
  expect answer("$100 + 10% of $50") == "$105"
  expect answer("100% - 20%") == "80%"
  expect answer("$1,000 x (1 + 5%)^10") == "≈ $1,628.89"
  expect answer("$1,000 at 5% a year x 6 months") == "$25"
  expect answer("10% + $5") == "error: can't add a percentage and dollars"
}

test "in % after a plain number isn't inches" {
  expect margins("45/60 in % | 3 out of 4 in % | 0.25 in % | 3/4 in + 1 in")
    == "75% | 75% | 25% | 1.75 in"
}

test "one value as a percentage of another" {
  expect used("20 as a percentage of 50") == "[20] [as a percentage] [of] [50]"
  expect answer("20 as a percentage of 50") == "40%"
  expect answer("3 out of 4 as a %") == "75%"
  expect margins("$80 | $20 | $20 as % of the total | total") == "$80 | $20 | 20% | $100"
  expect answer("0.25 as % of the budget") == "25%" and answer("(1/5 as %) of 50") == "10"
}

table Magnitude | zeros: Int {
  hundred       | 2
  k             | 3
  thousand      | 3
  million       | 6
  billion       | 9
  trillion      | 12
}

type Magnitudes = List<Magnitude> where it.size <= 6

test "any run of words such as million is used, and is worth its zeros" (
  count: u8,
  words: Magnitudes,
) {
  spoken = "{count}" + words.map(word => " {word.name}").join("")
  digits = "{count}" + "0".repeat(words.sum(word => word.zeros))
  for form in ["[_] posts", "[$_] [+] [$1]", "[_ kg]", "[7] [^] [99] [rounded up to _]"] {
    plainly = answer(without_brackets(form).replace("_", digits))
    check_page([entry(form.replace("_", spoken), plainly)])
  }
}

test "a run of words such as trillion that's too long to work out is an error" {
  check_page([entry("[1{" trillion".repeat(1000)}]", "error: too many digits to work out exactly")])
}

test "only what could be a date is skipped as one, and never a price" (month: u8, day: u8) {
  (first, second) = (Int(month % 20), Int(day % 40))
  written = "2027-{first.zero_pad(2)}-{second.zero_pad(2)}"
  difference = (2027 - first - second).with_commas()
  could_be_date = 1 <= first <= 12 and 1 <= second <= 31
  expect answer(written) == if could_be_date { "" } else { difference }
  for sign in ["$", "€", "£", "¥"] {
    expect answer("{sign}{written}") == answer("{sign}2027 - {first} - {second}")
  }
}

// The last line's text and answer, after a name and a total.
fn last_entry(line: Str) -> Entry {
  page = "gate = $120 | {line}{")".repeat(line.count("(") - line.count(")"))}"
  entry(used(page), answer(page))
}

const before_sign = [
  "",
  "(",
  "Refund ",
  "Refund\u{a0}",
  "Refund (",
  "Room 2: ",
  "- ",
  "Less deposit ",
  "back = ",
  "$400 ",
  "2 x ",
  "total ",
  "$9 at 5% off ",
]

const after_sign = [
  "$20", "3", "½ m", "50p", "USD 5", "gate", "total", "($6 + $4)", "10% off total",
]

test "an en dash is a minus just where it looks like a value's sign" {
  start = before_sign[each(0..before_sign.size)]
  for value in after_sign {
    signed = last_entry("{start}−{value}")
    expect last_entry("{start}–{value}") == entry(signed.text.replace("−", "–"), signed.answer)

    // Elsewhere it's like any mark that the pad doesn't know.
    for form in ["_ ", "oak_", "1_", "note:_", "_oak ", "_(oak) ", "_2nd ", "_total $1 + "] {
      marked = last_entry(start + form.replace("_", "~") + value)
      expect last_entry(start + form.replace("_", "–") + value)
        == entry(marked.text.replace("~", "–"), marked.answer)
    }
  }
}

const raised_digits = ["⁰", "¹", "²", "³", "⁴", "⁵", "⁶", "⁷", "⁸", "⁹"]

test "a power is the same, however it's written" (power: i8) {
  digits = "{Int(power).abs()}".bytes.map(digit => raised_digits[digit - '0']).join("")
  for written in ["^{power}", if power < 0 { "⁻{digits}" } else { digits }] {
    for number in ["2", "1.5", "105%", "50 percent", "50 per cent", "(5 + 5)%"] {
      expect answer("{number}{written}") == answer("({number}) ^ ({power})")
    }

    // After any other unit, it's just the unit's.
    expect answer("3 ft{written}") == answer("3 x (1 ft) ^ ({power})")
  }
}

// Each comes to a plain number. The _ is where a count of quarters goes.
const quarters = [
  "[_] [/] [4]",
  "[_][/][4]",
  "[_] [out of] [4]",
  "[_] [x] [0.25]",
  "[_] [x] [¼]",
  "[(][_][/][4][)]",
  "[_ m] [/] [4 m] [+] [0]",
  "[_] [/] [4] [rounded to 0.01]",
]

const percent_requests = [
  " [as %]", " [in %]", " [IN%]", "[in %]", " [in percent]", " [in per cent]",
]

test "a plain number can be shown as a percentage, however it's written" (
  count: u8,
  form: u8,
  request: u8,
) {
  number = pick(quarters, form).replace("_", "{count}")
  check_page([
    entry(number + pick(percent_requests, request), "{(Int(count) * 25).with_commas()}%"),
    entry("[{count} in] [+] [100%]", "{Int(count) * 2} in"),
  ])
}
