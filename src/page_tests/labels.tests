// Headings, labels and list markers, and the notes that follow a price.
import ../helpers { answer, check_page, entry, margins, pick, used, without_brackets }

test "headings, labels and list markers are prose" {
  expect used("# Phase 2 + 3") == "# Phase 2 + 3"
  expect used("Note: room 12: 40 + 2") == "Note: room 12: [40] [+] [2]"
  expect used("1. posts 40") == "1. posts [40]"
  expect used("2) 40 + 2") == "2) [40] [+] [2]"
  expect used("  - 3 posts") == "  - [3] posts"
  expect answer("posts = 2 | - posts x $12") == "$24"
  expect used("- 3") == "- [3]"
    and answer("-3 posts") == "-3"
    and answer("refund: - 3 posts") == "-3"
}

test "a colon in a ratio or an aside doesn't end a label" {
  expect answer("mix 1:4") == "error: no operator between 1 and 4"
  expect answer("$5 + $3 (note: cheap)") == "$8"
}

test "a note after a price doesn't make the price a label" {
  expect margins("Panels $400 | Gate $120, note: ask about hinges | total") == "$400 | $120 | $520"

  page = """
    Panels $400
    Gate $120, note: ask about hinges
    Room 12: ask first
    Under $100:
    Posts ($12 each): 10 x $12
    total
    """
  expect margins(page) == "$400 | $120 |  |  | $120 | $640"
}

test "a price before a comma isn't lost in a label" {
  page = """
    Posts ($12 each, oak): 10 x $12
    Under $1,000: $80
    Gate $120, note: ask
    total
    Gate $120, delivery = $20
    Gate $120, delivery: $20
    total
    """
  lost = "error: $120 would be left out"
  expect margins(page) == "$120 | $80 | $120 | $320 | {lost} | {lost} | "
}

test "a price before a semicolon isn't lost in a label" {
  expect answer("Gate $120; delivery{each(" =", ":")} $20") == "error: $120 would be left out"
  expect margins("Gate $120; note: ask | For side 2; height = 2 m") == "$120 | 2 m"
}

test "a note hides a line with no money written in it, and a comment doesn't" {
  expect margins("$100 | total + 20%, note: ask | total + 20% // note: ask") == "$100 |  | $120"
}

const line_starts = ["", "- ", "2. ", "Room 12: ", "Under $100: ", "1) Side 2: Wood: "]

table Price | text: Str                            | answer: Str {
  sign      | "Gate [$120]"                        | "$120"
  in_words  | "[120 dollars] for the gate"         | "$120"
  trailing  | "Gate [9.50 €]"                      | "€9.50"
  rate      | "Wire [$2 per m]"                    | "$2/m"
  product   | "[3] posts [at] [$12] (see: the ad)" | "$36"
}

const notes = [": ask", ", note: oak, or pine?", ": www.shop.example/12", ", due: the 2nd at 9:30"]

test "a price counts, whatever labels come before it and notes after it" (
  start: u8,
  price: Price,
  chosen: List<u8>,
) {
  line = "{pick(line_starts, start)}{price.text}{chosen.map(note => pick(notes, note)).join("")}"
  check_page([entry(line, price.answer), entry("[total]", price.answer)])
}

test "a label stays a label unless it's a price with only a note after it" (
  start: u8,
  price: Price,
  note: u8,
) {
  label = pick(line_starts, start) + without_brackets(price.text)
  check_page([
    entry("[hinges] [=] [$8]", "$8"),
    entry("{label}:"),
    entry("{label}: ?? // later"),
    entry("{label}: now [$5]", "$5"),
    entry("{label}: ask about [hinges]", "$8"),
    entry("{label}: the [total]", "$21"),
    entry("{label}: room 12{pick(notes, note)}"),
    entry("{pick(line_starts, start)}Wall 3 m{pick(notes, note)}"),
    entry("hinges{pick(notes, note)}"),
  ])
}

// The _ is where the amount goes.
const first_items = ["Gate _,", "_ for the gate, oak,", "Gate (oak) _ (new),", "Less deposit _ ,"]

const second_items = [
  "delivery: $20",
  "delivery = $20",
  "note: delivery = 3",
  "note: side 2: hinges",
  "due: the total",
  "note: latch $5, note: ask",
]

const prices = ["$120", "$1,200.50", "9.50 €", "120 dollars", "USD 5", "$2 per m", "$5ea"]

test "a price that's listed before another value is named, and never left out of a total" (
  start: u8,
  first: u8,
  second: u8,
  amount: u8,
) {
  price = pick(prices, amount)
  stop = each(",", ";")
  first_item = pick(first_items, first).replace(",", stop)
  line = "{pick(line_starts, start)}{first_item} {pick(second_items, second)}"
  page = "hinges = $8 | {line} | total"
  expect margins(page.replace("_", price)) == "$8 | error: {price} would be left out | "

  // In parentheses, the price or the comma only describes the label.
  expect margins(page.replace("_", "({price})")) == margins(page.replace("_", "oak"))
  described = "{pick(line_starts, start)}Posts, {price} (oak{stop} new): $20"
  expect answer(described) == "$20"
}

const remarks = ["oak", ",", "%", "m²", "ft³", "note¹", "(new)", "(% due)", "second", "day", "kg"]

test "a remark with no value and no request in it changes nothing" (price: Price, words: List<u8>) {
  remark = words.map(word => pick(remarks, word)).join(" ")
  check_page([
    entry("{price.text} each {remark}", price.answer),
    entry("[3] gates {remark}", "3"),
    entry("[(][3] [+] [4][)] gates {remark} [x] [2]", "14"),
  ])
}
