// Draws the lines of a quote in the ways that people write them, and checks what each comes to.
import unicode
import ./helpers {
  Entry, answer, check_page, entry, last_line, lines_of, margins, pick, used, without_brackets,
}
import ./ratio { Ratio }

const address_starts = ["http://", "https://", "www.", "HTTPS://", "Www."]

const address_parts = [
  "shop", ".", "/", "//", ":", "=", "?", "#", "12", "$5", "%", "+", "-", "(", ")", ",", "total",
  "gate", "m", "é", "www.",
]

test "whatever an address holds, and wherever it is, its line is worth the same" (
  start: u8,
  parts: List<u8>,
) {
  address = pick(address_starts, start) + parts.map(part => pick(address_parts, part)).join("")
  check_page([
    entry(address),
    entry("Panels [$400] {address}", "$400"),
    entry("{address}\u{a0}[$8] // 2 of them", "$8"),
    entry("[3] posts {address} [at] [$12]{address} {address}", "$36"),
    entry("Room 12 {address} : see{address} [$6]", "$6"),
    entry("{address} [gate] [=] [$100]", "$100"),
    entry("[latch] {address} [=] [$20] {address}", "$20"),
    entry("[total] {address}", "$570"),
    entry("[gate] [+] {address} [latch]", "$120"),
    entry("[5] in {address}", "5"),
  ])
}

test "an address ends at the parenthesis around it, and not at one of its own" (
  start: u8,
  parts: List<u8>,
) {
  var address = copy pick(address_starts, start), open_count = 0
  for part in parts.map(choice => pick(address_parts, choice)) {
    if part == ")" and open_count == 0 { continue }
    if part == "(" { open_count += 1 } else if part == ")" { open_count -= 1 }
    address.add(part)
  }

  address.add(")".repeat(open_count))
  check_page([
    entry("Gate [$120] (see {address})", "$120"),
    entry("({address})[$8]", "$8"),
    entry("[(][2] [x] [$5] {address}[)][+][$3]", "$13"),
    entry("[(][(][$1] {address}[)][+][$2] {address}[)] [x] [2]", "$6"),
    entry("((see {address})) [$2] {address})/12", "$2"),
    entry("Room 12 ({address}): [$6]", "$6"),
    entry("1) [$3] (or {address} {address}) // 2 of them", "$3"),
    entry("{address}( [$4] {address}))/12", "$4"),
    entry("[total]", "$162"),
  ])
}

const line_starts = ["", "- ", "2. ", "Room 12: ", "Under $100: ", "1) Side 2: Wood: "]

table Price | text: Str                            | answer: Str {
  sign      | "Gate [$120]"                        | "$120"
  in_words  | "[120 dollars] for the gate"         | "$120"
  trailing  | "Gate [9.50 €]"                      | "€9.50"
  rate      | "Wire [$2 per m]"                    | "$2/m"
  product   | "[3] posts [at] [$12] (see: the ad)" | "$36"
}

const notes = [": ask", ", note: oak, or pine?", ": www.shop.example/12", ", due: the 2nd at 9:30"]

test "a price counts, whatever labels come before it and notes after it" (
  start: u8,
  price: Price,
  chosen: List<u8>,
) {
  line = "{pick(line_starts, start)}{price.text}{chosen.map(note => pick(notes, note)).join("")}"
  check_page([entry(line, price.answer), entry("[total]", price.answer)])
}

test "any other label stays a label" (start: u8, price: Price, note: u8) {
  label = pick(line_starts, start) + without_brackets(price.text)
  check_page([
    entry("[hinges] [=] [$8]", "$8"),
    entry("{label}:"),
    entry("{label}: ?? // later"),
    entry("{label}: now [$5]", "$5"),
    entry("{label}: ask about [hinges]", "$8"),
    entry("{label}: the [total]", "$21"),
    entry("{label}: room 12{pick(notes, note)}"),
    entry("{pick(line_starts, start)}Wall 3 m{pick(notes, note)}"),
    entry("hinges{pick(notes, note)}"),
  ])
}

// The _ is where the amount goes.
const first_items = ["Gate _,", "_ for the gate, oak,", "Gate (oak) _ (new),", "Less deposit _ ,"]

const second_items = [
  "delivery: $20",
  "delivery = $20",
  "note: delivery = 3",
  "note: side 2: hinges",
  "due: the total",
  "note: latch $5, note: ask",
]

const prices = ["$120", "$1,200.50", "9.50 €", "120 dollars", "USD 5", "$2 per m", "$5ea"]

test "a price that's listed before another value is named, and never left out of a total" (
  start: u8,
  first: u8,
  second: u8,
  amount: u8,
) {
  price = pick(prices, amount)
  stop = each(",", ";")
  first_item = pick(first_items, first).replace(",", stop)
  line = "{pick(line_starts, start)}{first_item} {pick(second_items, second)}"
  page = "hinges = $8 | {line} | total"
  expect margins(page.replace("_", price)) == "$8 | error: {price} would be left out | "

  // In parentheses, the price or the comma only describes the label.
  expect margins(page.replace("_", "({price})")) == margins(page.replace("_", "oak"))
  described = "{pick(line_starts, start)}Posts, {price} (oak{stop} new): $20"
  expect answer(described) == "$20"
}

const amounts = ["$5", "€ 2.50", "£1,200", "¥1½", "5€", "$12/m²"]
const endings = ["ea", "bn", "Each", "m", "a", "ish_2", "é"]

// The _ is where the amount goes.
const price_lines = [
  "Hinges _",
  "3 x _ for now",
  "10 hinges _ - brass",
  "cost = _",
  "Hinges _, note: ask",
  "total + _",
  "$7 rounded up to _",
]

test "a price that can't be read is named, and never left out of a total" (
  amount: u8,
  ending: u8,
  line: u8,
) {
  price = pick(amounts, amount) + pick(endings, ending)
  page = "$400 | {pick(price_lines, line).replace("_", price)} | total"
  expect margins(page) == "$400 | error: can't read {price} | "
}

type Treatment = added | carried | left_out | broken

table Sum     | text: Str                    | treatment: Treatment {
  price       | "gate $100.50"               | :added
  deduction   | "less $7"                    | :added
  named       | "net + 20%"                  | :added
  share       | "10% of the total"           | :added
  times_share | "total x 10%"                | :added
  share_times | "(5 + 2.5)% * total"         | :added
  named_share | "total at vat"               | :added
  less_share  | "less vat of total"          | :added
  less_times  | "less total x 10%"           | :added
  taxed       | "total + 20% tax"            | :carried
  deposit     | "total less $15"             | :carried
  several     | "total + 2 x $3 - vat"       | :carried
  tipped      | "total and 10% of total"     | :carried
  grouped     | "(total - $1) + 5%"          | :carried
  named_unit  | "(total + $5) dollars"       | :carried
  evened      | "total, rounded up, plus $1" | :carried
  sale        | "15% off the total"          | :carried
  named_sale  | "vat off total + $5"         | :carried
  sale_after  | "total at 15% off"           | :carried
  sale_of     | "15% off of total"           | :carried
  taxed_sale  | "(total + $5) x vat off"     | :carried
  double_sale | "2 x total at 15% off"       | :left_out
  subtotal    | "total"                      | :left_out
  split       | "total / 4"                  | :left_out
  yearly      | "total x 12"                 | :left_out
  tenth       | "total x 0.1"                | :left_out
  remainder   | "$800 - total"               | :left_out
  reversed    | "$5 + total"                 | :left_out
  negated     | "-total + $800"              | :left_out
  scaled      | "total x 2 + $5"             | :left_out
  split_taxed | "(total + 20%) / 4"          | :left_out
  share_more  | "10% of total + $5"          | :left_out
  grossed_up  | "total / 80%"                | :left_out
  bad_carry   | "total + 3 kg"               | :broken
  bad_split   | "total / 0"                  | :broken
}

const sum_starts = ["", "due = ", "Room 12: ", "- "]
const sum_endings = ["", ", rounded up", " in dollars", " in $, rounded down to the nearest 5"]

data QuoteLine { start: u8, sum: Sum, ending: u8 }
type Quote = List<QuoteLine> where it.size <= 8

test "a total counts each cost once, whatever has been worked out from it" (quote: Quote) {
  var page = "vat = 20% | net = $50 | # Fence | Panels $400"
  for line in quote {
    page.add(" | {pick(sum_starts, line.start)}{line.sum.text}{pick(sum_endings, line.ending)}")
    page.add(" | total")
  }

  lines = lines_of(page)[4..]
  var expected = Ratio.from_int(400)
  for at, line in quote {
    if line.sum.treatment is :broken {
      expect lines[2 * at + 1..].all(
        later => later.outcome is not :answer(_) or not later.text.contains("total")
      )
      return
    }

    :answer(worked) = lines[2 * at].outcome else panic("{line.sum.text} has no answer")
    match line.sum.treatment {
      :added => expected = expected.plus(worked.base)
      :carried => expected = worked.base
      :left_out | :broken => {}
    }

    expect lines[2 * at + 1].outcome is :answer(total) and total.base == expected
  }
}

// Each comes to a plain number. The _ is where a count of quarters goes.
const quarters = [
  "[_] [/] [4]",
  "[_][/][4]",
  "[_] [out of] [4]",
  "[_] [x] [0.25]",
  "[_] [x] [¼]",
  "[(][_][/][4][)]",
  "[_ m] [/] [4 m] [+] [0]",
  "[_] [/] [4] [rounded to 0.01]",
]

const percent_requests = [
  " [as %]", " [in %]", " [IN%]", "[in %]", " [in percent]", " [in per cent]",
]

test "a plain number can be shown as a percentage, however it's written" (
  count: u8,
  form: u8,
  request: u8,
) {
  number = pick(quarters, form).replace("_", "{count}")
  check_page([
    entry(number + pick(percent_requests, request), "{(Int(count) * 25).with_commas()}%"),
    entry("[{count} in] [+] [100%]", "{Int(count) * 2} in"),
  ])
}

const raised_digits = ["⁰", "¹", "²", "³", "⁴", "⁵", "⁶", "⁷", "⁸", "⁹"]

test "a power is the same, however it's written" (power: i8) {
  digits = "{Int(power).abs()}".bytes.map(digit => raised_digits[digit - '0']).join("")
  for written in ["^{power}", if power < 0 { "⁻{digits}" } else { digits }] {
    for number in ["2", "1.5", "105%", "50 percent", "50 per cent", "(5 + 5)%"] {
      expect answer("{number}{written}") == answer("({number}) ^ ({power})")
    }

    // After any other unit, it's just the unit's.
    expect answer("3 ft{written}") == answer("3 x (1 ft) ^ ({power})")
  }
}

const remarks = ["oak", ",", "%", "m²", "ft³", "note¹", "(new)", "(% due)", "second", "day", "kg"]

test "a remark with no value and no request in it changes nothing" (price: Price, words: List<u8>) {
  remark = words.map(word => pick(remarks, word)).join(" ")
  check_page([
    entry("{price.text} each {remark}", price.answer),
    entry("[3] gates {remark}", "3"),
    entry("[(][3] [+] [4][)] gates {remark} [x] [2]", "14"),
  ])
}

table Figure | text: Str      | unit: Str {
  count      | "3 boxes x 4"  | ""
  fraction   | "3/4"          | ""
  length     | "2 m + 30 cm"  | "metres"
  inches     | "5 inches"     | "inches"
  area       | "2 m x 3 m"    | "m²"
  money      | "$20 + $5"     | "dollars"
  speed      | "150 km / 2 h" | "km/h"
  share      | "5% + 5%"      | "%"
}

test "words that say what an answer already is leave it as it is" (figure: Figure) {
  for ending in ["", "in all", "in total", "in sum", "total"] {
    expect answer("{figure.text} {ending}") == answer(figure.text)
    expect answer("({figure.text}) {figure.unit} {ending}") == answer(figure.text)
  }
}

test "a share that's taken can be found again, however it's asked for" (count: u8, figure: Figure) {
  whole = "({figure.text})"
  for word in ["as", "as a", "in", "to a"] {
    for percent in ["%", "percent", "per cent", "percentage"] {
      expect answer("{count} / 100 {word} {percent}") == "{count}%"
      expect answer("{count}% of {whole} {word} {percent} of {figure.text}") == "{count}%"
    }
  }
}

test "only what could be a date is skipped as one, and never a price" (month: u8, day: u8) {
  (first, second) = (Int(month % 20), Int(day % 40))
  written = "2027-{first.zero_pad(2)}-{second.zero_pad(2)}"
  difference = (2027 - first - second).with_commas()
  could_be_date = 1 <= first <= 12 and 1 <= second <= 31
  expect answer(written) == if could_be_date { "" } else { difference }
  for sign in ["$", "€", "£", "¥"] {
    expect answer("{sign}{written}") == answer("{sign}2027 - {first} - {second}")
  }
}

table Currency | sign: Str | code: Str {
  dollar       | "$"       | "USD"
  euro         | "€"       | "eur"
  sterling     | "£"       | "GBP"
  yen          | "¥"       | "JPY"
  rupee        | "₹"       | "INR"
  won          | "₩"       | "KRW"
}

fn Currency.spellings(self, count: u8) -> List<Text> {
  ["{@sign} {count}", "{count} {@sign}", "{@code} {count}", "{count} {@code}"]
}

test "money keeps its currency, however it's written" (a: Currency, b: Currency, count: u8) {
  for operator in ["+", "/"] {
    plainly = answer("{a.sign}{count} {operator} {b.sign}3")
    for left in a.spellings(count) {
      for right in b.spellings(3) { expect answer("{left} {operator} {right}") == plainly }
    }
  }
}

// The _ is where the amount goes.
const money_lines = [
  "Bag _",
  "3 x _ each",
  "2x_",
  "less _",
  "Bag _, note: ask",
  "4 m at _ per m",
  "_/kg",
  "£9/_",
  "$9 - _",
  "£7.33 rounded to the nearest _",
]

test "pence and cents are worth the same as their decimal, wherever they are" (
  count: u8,
  line: u8,
) {
  coins = Int(count % 100)
  form = pick(money_lines, line)
  for (ending, sign) in [("p", "£"), ("P", "£"), ("¢", "$"), (" ¢", "$")] {
    expect answer(form.replace("_", "{coins}{ending}"))
      == answer(form.replace("_", "{sign}0.{coins.zero_pad(2)}"))
  }
}

test "only one or two digits make pence" {
  check_page([
    entry("720p 100p 2.5p .5p 50px 3pm 3p.m. [£5]", "£5"),
    entry("[50] p", "50"),
    entry("[150¢] [+] [2.5¢] [+] [1/2¢]", "$1.53"),
    entry("[£1.50p]", "error: can't read £1.50p"),
    entry("[$50¢]", "error: can't read $50¢"),
    entry("[50¢ea]", "error: can't read 50¢ea"),
    entry("Bag [50p], box: [£2]", "error: 50p would be left out"),
  ])
}

fn unknown_currency_signs() -> List<Char> {
  var signs = List<Char>()
  for code in 0..0x2_0000 {
    if Char.of(u32(code)) is some(sign) and unicode.category(sign) is :currency_symbol {
      signs.push(sign)
    }
  }

  signs.filter(sign => sign is not '$' | '€' | '£' | '¥' | '₹' | '₩' | '¢')
}

test "a number that touches any other currency sign is an error that names it" {
  for sign in unknown_currency_signs() {
    for amount in ["_500", "500_", "_2.5k", "2 million_", "_5ea", "1½_"] {
      for line in money_lines[..] + price_lines {
        written = line.replace("_", amount.replace("_", "{sign}"))
        expect margins("$400 | {written} | total") == "$400 | error: unknown currency {sign} | "
      }
    }

    check_page([entry("Under {sign}9: {sign} [500] {sign}", "500")])
  }
}

// The last line's text and answer, after a name and a total.
fn last_entry(line: Str) -> Entry {
  page = "gate = $120 | {line}{")".repeat(line.count("(") - line.count(")"))}"
  entry(used(page), answer(page))
}

const before_sign = [
  "",
  "(",
  "Refund ",
  "Refund\u{a0}",
  "Refund (",
  "Room 2: ",
  "- ",
  "Less deposit ",
  "back = ",
  "$400 ",
  "2 x ",
  "total ",
  "$9 at 5% off ",
]

const after_sign = [
  "$20", "3", "½ m", "50p", "USD 5", "gate", "total", "($6 + $4)", "10% off total",
]

test "an en dash is a minus just where it looks like a value's sign" {
  start = before_sign[each(0..before_sign.size)]
  for value in after_sign {
    signed = last_entry("{start}−{value}")
    expect last_entry("{start}–{value}") == entry(signed.text.replace("−", "–"), signed.answer)

    // Elsewhere it's like any mark that the pad doesn't know.
    for form in ["_ ", "oak_", "1_", "note:_", "_oak ", "_(oak) ", "_2nd ", "_total $1 + "] {
      marked = last_entry(start + form.replace("_", "~") + value)
      expect last_entry(start + form.replace("_", "–") + value)
        == entry(marked.text.replace("~", "–"), marked.answer)
    }
  }
}

table Magnitude | zeros: Int {
  hundred       | 2
  k             | 3
  thousand      | 3
  million       | 6
  billion       | 9
  trillion      | 12
}

type Magnitudes = List<Magnitude> where it.size <= 6

test "any run of words such as million is used, and is worth its zeros" (
  count: u8,
  words: Magnitudes,
) {
  spoken = "{count}" + words.map(word => " {word.name}").join("")
  digits = "{count}" + "0".repeat(words.sum(word => word.zeros))
  for form in ["[_] posts", "[$_] [+] [$1]", "[_ kg]", "[7] [^] [99] [rounded up to _]"] {
    plainly = answer(without_brackets(form).replace("_", digits))
    check_page([entry(form.replace("_", spoken), plainly)])
  }
}

test "a run that's too long to work out is an error" {
  check_page([entry("[1{" trillion".repeat(1000)}]", "error: too many digits to work out exactly")])
}

// The _ is where a number goes.
const measured_forms = [
  "[_ kg]", "[_ m²]", "[_ m^2]", "[_ sq ft]", "[_ km/h]", "[_ h a day]", "[_ in]", "[_ ft _ in]",
  "[5 ft _ in]", "[3/_ in]", "[_ percent]", "[_ per cent]", "[_%]", "[$_]", "[£ _]", "[USD _]",
  "[_ €]", "[_¢]", "[$_ per m]", "[$_ million]", "[₽_]", "[_₽]", "[_] (or so) [days]",
  "[_] in the shed", "[_] in total", "[_] [in %]", "[_] posts",
]

// The _ is where one of those goes.
const measured_lines = [
  "Wire _", "[3] [x] _", "[$90] [/] _", "[2 m] [+] _", "Refund [–]_", "[less] _", "[cost] [=] _",
  "[(]_[)] [of] [50]",
]

test "a name for a plain number takes any unit just as that number would" (tenths: u8, line: u8) {
  number = "{tenths / 10}.{tenths % 10}"
  for form in measured_forms {
    text = pick(measured_lines, line).replace("_", form)
    plainly = answer(without_brackets(text).replace("_", number))
    for name in ["n", "post count"] {
      check_page([
        entry("[{name}] [=] [{number}]", answer(number)),
        entry(text.replace("_", name), plainly),
      ])
    }
  }
}

test "money that's written with a name is a price like any other" (count: u8) {
  for line in money_lines[..] + ["Gate _, delivery: $20"] {
    expect answer("n = {count} | {line.replace("_", "$n")}").replace("$n", "${count}")
      == answer(line.replace("_", "${count}"))
  }
}

test "a unit never gets an answer out of a name that's broken" (line: u8) {
  for form in measured_forms {
    for around in [pick(measured_lines, line), "9 rounded to _"] {
      text = without_brackets(around.replace("_", form)).replace("_", "n")
      expect last_line("n = 5 | n = 1 / 0 | {text}").outcome is :blocked(_) | :error(_)
    }
  }

  for price in [
    "3 x $n",
    "$90 / $n",
    "Refund -$n",
    "n kg + 1 kg",
    "Gate $n, note: ask",
    "Gate n dollars, note: ask",
  ] {
    expect last_line("n = 1 / 0 | {price}").outcome == :blocked(0)
  }

  expect answer("n = 1 / 0 | Gate $n, delivery: $20") == "error: $n would be left out"
}

test "a quantity begins with its first name, whatever its other words could mean" {
  expect last_line("a = 1 / 0 | b = 1 / 0 | a ft b in").outcome == :blocked(0)
  expect last_line("rate = 2 | usd rate = 1 / 0 | usd rate kg").outcome == :blocked(1)
  expect answer("rate = 2 | usd rate = 3 | usd rate kg") == "3 kg"
}

test "no other name takes a unit, and no name is taken for one" {
  check_page([
    entry("[n] [=] [5]", "5"),
    entry("[side] [=] [2 m]", "2 m"),
    entry("[second row] [=] [3]", "3"),
    entry("[ft] [=] [4]", "4"),
    entry("$[side] kg", "2 m"),
    entry("₽[side] (or so) days", "2 m"),
    entry("[n] [second row]", "error: no operator between n and second row"),
    entry("[n] sq [ft]", "error: no operator between n and ft"),
    entry("[$n][/][ft]", "$1.25"),
  ])
}

test "a name that's divided by a quantity, or divides as a percentage, makes no fraction" {
  expect margins("n = 5 | n/2 m | n/10% | 100/n% | n/n%") == "5 | 2.5/m | 50 | 2,000 | 100"
}
