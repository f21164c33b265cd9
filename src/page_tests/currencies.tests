// The ways to write an amount of money, and those that are refused.
import unicode
import ../helpers { answer, check_page, entry, margins, pick }

test "a price that's joined to an unknown word is an error" {
  expect margins("$2.5k on the 2nd at 3pm | Hinges $5ea | total")
    == "$2,500 | error: can't read $5ea | "
  expect answer("$2bn") == "error: can't read $2bn"
}

test "a currency's code counts before its amount too" {
  expect answer("USD 500 + EUR 300") == "error: can't add dollars and euros"
}

test "rupees and won are kinds, and an unknown currency is an error" {
  expect margins("₹500 + ₩300 | 3 x ₹500 + 10% | ₽500 + ₺300")
    == "error: can't add rupees and won | ₹1,650 | error: unknown currency ₽"
  expect answer("3 won + 2 lost") == "5"
}

test "pence and cents are money" {
  expect margins("1080p monitor £200 | Bag 50p | total") == "£200 | £0.50 | £200.50"
  expect answer("Washer 50¢") == "$0.50"
}

const amounts = ["$5", "€ 2.50", "£1,200", "¥1½", "5€", "$12/m²"]
const endings = ["ea", "bn", "Each", "m", "a", "ish_2", "é"]

// The _ is where the amount goes.
const price_lines = [
  "Hinges _",
  "3 x _ for now",
  "10 hinges _ - brass",
  "cost = _",
  "Hinges _, note: ask",
  "total + _",
  "$7 rounded up to _",
]

test "a price that can't be read is named, and never left out of a total" (
  amount: u8,
  ending: u8,
  line: u8,
) {
  price = pick(amounts, amount) + pick(endings, ending)
  page = "$400 | {pick(price_lines, line).replace("_", price)} | total"
  expect margins(page) == "$400 | error: can't read {price} | "
}

table Currency | sign: Str | code: Str {
  dollar       | "$"       | "USD"
  euro         | "€"       | "eur"
  sterling     | "£"       | "GBP"
  yen          | "¥"       | "JPY"
  rupee        | "₹"       | "INR"
  won          | "₩"       | "KRW"
}

fn Currency.spellings(self, count: u8) -> List<Text> {
  ["{@sign} {count}", "{count} {@sign}", "{@code} {count}", "{count} {@code}"]
}

test "money keeps its currency, however it's written" (a: Currency, b: Currency, count: u8) {
  for operator in ["+", "/"] {
    plainly = answer("{a.sign}{count} {operator} {b.sign}3")
    for left in a.spellings(count) {
      for right in b.spellings(3) { expect answer("{left} {operator} {right}") == plainly }
    }
  }
}

// The _ is where the amount goes.
const money_lines = [
  "Bag _",
  "3 x _ each",
  "2x_",
  "less _",
  "Bag _, note: ask",
  "4 m at _ per m",
  "_/kg",
  "£9/_",
  "$9 - _",
  "£7.33 rounded to the nearest _",
]

test "pence and cents are worth the same as their decimal, wherever they are" (
  count: u8,
  line: u8,
) {
  coins = Int(count % 100)
  form = pick(money_lines, line)
  for (ending, sign) in [("p", "£"), ("P", "£"), ("¢", "$"), (" ¢", "$")] {
    expect answer(form.replace("_", "{coins}{ending}"))
      == answer(form.replace("_", "{sign}0.{coins.zero_pad(2)}"))
  }
}

test "only one or two digits make pence" {
  check_page([
    entry("720p 100p 2.5p .5p 50px 3pm 3p.m. [£5]", "£5"),
    entry("[50] p", "50"),
    entry("[150¢] [+] [2.5¢] [+] [1/2¢]", "$1.53"),
    entry("[£1.50p]", "error: can't read £1.50p"),
    entry("[$50¢]", "error: can't read $50¢"),
    entry("[50¢ea]", "error: can't read 50¢ea"),
    entry("Bag [50p], box: [£2]", "error: 50p would be left out"),
  ])
}

fn unknown_currency_signs() -> List<Char> {
  var signs = List<Char>()
  for code in 0..0x2_0000 {
    if Char.of(u32(code)) is some(sign) and unicode.category(sign) is :currency_symbol {
      signs.push(sign)
    }
  }

  signs.filter(sign => sign is not '$' | '€' | '£' | '¥' | '₹' | '₩' | '¢')
}

test "a number that touches an unknown currency's sign is an error that names it" {
  for sign in unknown_currency_signs() {
    for amount in ["_500", "500_", "_2.5k", "2 million_", "_5ea", "1½_"] {
      for line in money_lines[..] + price_lines {
        written = line.replace("_", amount.replace("_", "{sign}"))
        expect margins("$400 | {written} | total") == "$400 | error: unknown currency {sign} | "
      }
    }

    check_page([entry("Under {sign}9: {sign} [500] {sign}", "500")])
  }
}

test "money that's written with a name is a price like any other" (count: u8) {
  for line in money_lines[..] + ["Gate _, delivery: $20"] {
    expect answer("n = {count} | {line.replace("_", "$n")}").replace("$n", "${count}")
      == answer(line.replace("_", "${count}"))
  }
}
