// A percentage off a price, such as `15% off $120` or `$120 at 15% off`.
import ../helpers {
  Words, all_used, answer, bill, check_page, entry, last_line, margins, pick, used,
}
import ../ratio { Ratio }

test "a sale price is what's left, and not the saving" {
  page = """
    Jacket $120 at 25% off
    15% off of $120
    $50 + $120 at 15% off
    2 x $120 at 15% off, plus $10 delivery
    Tax: $120 at 15%
    total
    """
  expect margins(page) == "$90 | $102 | $152 | $214 | $18 | $576"
  expect all_used(page)[..2] == ["Jacket [$120] [at] [25%] [off]", "[15%] [off of] [$120]"]
  expect margins("$500 | total at 10% off | $20 | total") == "$500 | $450 | $20 | $470"
}

test "a discount that's added is taken off" {
  page = """
    $120 at 15% off and another 10% off
    $120, plus 10% off
    $120 + 10% off-peak
    $120 + 10% off $50
    $200 - 10% off $50
    """
  expect margins(page) == "$91.80 | $108 | $132 | $165 | $155"
  expect all_used(page)[1..3] == ["[$120], [plus] [10%] [off]", "[$120] [+] [10%] off-peak"]
}

test "a discount's minus sign is skipped" {
  page = "$500 | -10% off total | less -10% off total | total + 20% off | $6 | total"
  expect margins(page) == "$500 | $450 | $405 | $324 | $6 | $330"
  expect all_used(page)[1..3] == ["-[10%] [off] [total]", "less -[10%] [off] [total]"]
}

test "a discount's minus sign is skipped even if it has a sum among its factors" {
  expect answer("-10% at (5 + 5)% off $120") == "$118.80"
  expect used("-50% of (5 + 5)% off $120") == "-[50%] [of] [(][5] [+] [5][)][%] [off] [$120]"
  expect answer("(-5% + 20%) off $120") == "$102"
}

test "a minus after a subtracted discount subtracts" {
  expect answer("$120 - 10% off - $5") == "$103"
  expect used("$120 - 10% off - -5% off") == "[$120] [-] [10%] off [-] -[5%] [off]"
}

test "a sum of percentages that holds a discount isn't taken off again" {
  expect answer("$120 + (10% + 15% off)") == "$114"
  expect answer(each("$120 - (10% + 15% off)", "$120 at (10% off + 15% off)"))
    == `error: can't take off a sum of percentages with "off" in it`
}

test "skipping a sign never makes a discount of a negative name raise the price" {
  page = "cut = -10% | -cut off $120 | $120 + cut off"
  expect margins(page) == "-10% | $108 | $108"
  expect all_used(page)[1..] == ["[-][cut] [off] [$120]", "[$120] [+] [cut] off"]
}

test "of and off only take a share" {
  expect answer("3 bags of 25 kg") == "75 kg"
  expect answer("1/3 of 90 m") == "30 m"
  expect answer("5 m of 3 mm wire") == `error: "of" needs a number or a percentage before it`
  expect answer("$5 off $20") == `error: "off" needs a percentage before it`
}

// The _ is where a count of percent goes. The name `sale` holds the same percentage.
const percentages = [
  "[_%]",
  "[_ per cent]",
  "[sale]",
  "[(][_][)][%]",
  "[(][sale] [+] [0%][)]",
  "[(][_] [/] [100] [as %][)]",
]

// The _ is where the percentage goes.
const sale_forms = [
  "_ [off] PRICE",
  "_ [off of] PRICE",
  "_ [OFF OF] the PRICE",
  "PRICE [at] _ [off]",
  "PRICE [x] _ [off] today",
  "PRICE [*] _ [off] the list price",
  "PRICE [multiplied by] _ [off of] list",
  "PRICE [x] [(]_ [off][)]",
]

// The _ is where the sale goes. The line comes to `times` that, and `plus` more.
table SaleLine | text: Str              | times: Int | plus: Int {
  alone        | "Jacket _"             | 1          | 0
  added        | "[$50] [+] _"          | 1          | 50
  taken        | "[$900] [-] _"         | -1         | 900
  delivered    | "_, [plus] [$10] post" | 1          | 10
  with_voucher | "_ [-] [$5]"           | 1          | -5
  doubled      | "_ [x] [2]"            | 2          | 0
  grouped      | "[3] [x] [(]_[)]"      | 3          | 0
}

fn sale(form: u8, percentage: u8, percent: Int, price: Str) -> Text {
  share = pick(percentages, percentage).replace("_", "{percent}")
  pick(sale_forms, form).replace("_", share).replace("PRICE", price)
}

fn dollars(count: Int) -> Text {
  "{if count < 0 { "-" } else { "" }}${count.abs().with_commas()}"
}

test "a sale price is the same, however it's written" (
  form: u8,
  percentage: u8,
  percent: u8,
  line: SaleLine,
) {
  expected = dollars(line.times * 2 * (100 - Int(percent)) + line.plus)
  for price in ["[$200]", "[4] [x] [$50]", "[$600] [/] [3]"] {
    check_page([
      entry("[sale] [=] [{percent}%]", "{percent}%"),
      entry(line.text.replace("_", sale(form, percentage, percent, price)), expected),
    ])
  }
}

test "a percentage off the total carries it forward, however it's written" (
  form: u8,
  percentage: u8,
  percent: u8,
) {
  left = 4 * (100 - Int(percent))
  check_page([
    entry("[sale] [=] [{percent}%]", "{percent}%"),
    entry("# Fence"),
    entry("[$400]", "$400"),
    entry(sale(form, percentage, percent, "[total]"), dollars(left)),
    entry("[$20]", "$20"),
    entry("[total]", dollars(left + 20)),
  ])
}

const additions = ["[+] ", ", [plus] ", "[and] another ", "[PLUS] a further "]
const skipped_signs = ["", "-", "−"]

test "a discount that's added comes off all that's before it, with or without a sign" (
  addition: u8,
  sign: u8,
  percentage: u8,
  percent: u8,
) {
  (joiner, minus) = (pick(additions, addition), pick(skipped_signs, sign))
  share = pick(percentages, percentage).replace("_", "{percent}")
  left = 2 * (100 - Int(percent))
  for form in ["{minus}_ [off]", "[(]{minus}_[)] [off] today", "{minus}[(]_ [off of] list[)]"] {
    discount = joiner + form.replace("_", share)
    check_page([
      entry("[sale] [=] [{percent}%]", "{percent}%"),
      entry("[$250] [at] [20%] [off] {discount} [-] [$5]", dollars(left - 5)),
      entry("[$150] [+] [$50] {discount}", dollars(left)),
      entry("# Fence"),
      entry("[$200]", "$200"),
      entry("[total] {discount}", dollars(left)),
      entry("[total]", dollars(left)),
    ])
  }
}

const discount_joiners = ["+", "and another", "-", "less", "at"]
const discount_shares = ["_10%", "_sale", "(_15%)", "(_5)%", "_(5 + 5)%", "_(50% of 10%)"]
const discount_signs = ["", "-", "minus ", "--"]

data Discount { joiner: u8, share: u8, sign: u8 }
type Discounts = List<Discount> where 1 <= it.size <= 3

fn Discount.text(self) -> Text {
  pick(discount_shares, @share).replace("_", pick(discount_signs, @sign)) + " off"
}

test "however discounts are signed, joined and grouped, the price never goes up" (
  discounts: Discounts,
) {
  joiner = pick(discount_joiners, discounts[0].joiner)
  var all = discounts[0].text()
  for next in discounts[1..] {
    all.add(" {pick(discount_joiners, next.joiner)} {next.text()}")
  }

  // A minus between two percentages still subtracts, so a group only adds.
  sum = discounts.map(discount => discount.text()).join(" + ")
  for line in ["$120 {joiner} {all}", "$120 {joiner} ({sum})", "{all} $120", "({sum}) off total"] {
    if last_line("sale = 20% |  | $120 | {line}").outcome is :answer(price) {
      expect not Ratio.from_int(120).is_less(price.base)
    }
  }
}

test "off takes nothing off unless it ends a percentage that has a price" {
  check_page([
    entry("[posts] [=] [3]", "3"),
    entry("[$12] [x] [3] off the shelf", "$36"),
    entry("[$12] [x] [posts] off the shelf", "$36"),
    entry("[$12] [x] [(][10%] [of] [30][)] off", "$36"),
    entry("[$12] [x] [posts] off [^] [2]", "$108"),
    entry("[$12] [x] [-][posts] off the shelf", "-$36"),
    entry("[12] [+] [posts] off the shelf", "15"),
    entry("[12] [-] [-][posts] off the shelf", "15"),
    entry("[$120] [+] [$5] off-peak", "$125"),
    entry("[$120] [at] [15%] off-peak", "$18"),
    entry("[$120] [at] [15%], to be paid off", "$18"),
    entry("[gate] [=] [$120]", "$120"),
    entry("[15%] [of] [gate] off", "$18"),
    entry("[15%] [x] [gate] off", "$18"),
    entry("[$120] [less] [15%] off", "$102"),
    entry("[$120] [/] [50%] off", "$240"),
    entry("a [15%] write-off [of] [$120]", "$18"),
    entry("[$12] [x] [3] off the shelf [+]", "error: no value after +"),
  ])
}

const unclear = "error: can't tell what the percentage comes off"

test "a percentage off comes off a count of things, but needs a value straight after it" {
  expect margins("20% off 3 shirts at $20 | 20% off shirts at $20") == "$48 | {unclear}"
}

test "a percentage off isn't multiplied into a charge" {
  expect margins("Gate: 15% off the list price of $120 | 15% off the $120 list price")
    == "{unclear} | $102"
  line = each(
    "15% off the list price of $120",
    "15% off at $120",
    "15% discount off the gate x $120",
    "sale off list * $120",
    "(10% + 5%) off of the price of $120",
    "$50 + 15% off the list price of $120",
    "10% off the total of $150",
  )
  expect margins("sale = 15% |  | $150 | {line} | total") == "15% |  | $150 | {unclear} | "
}

test "an off that is plainly prose doesn't stop a product" {
  for line in ["15% write-off of", "15% off-peak rate of", "15% paid off a loan of"] {
    expect answer("{line} $120") == "$18"
  }

  expect answer("posts = 3 | posts off the shelf at $12") == "$36"
  expect answer("$120 at 15% off the list price x 2") == "$204"
}

const descriptions = ["the", "list price", "total of", "of", "at", "x", "*", "@", ",", "(", "(new)"]

test "whatever comes between a percentage off and its price, it's the sale price or none" (
  words: Words,
) {
  for sale in ["15% off", "sale off", "(10% + 5%) off", "15% taken off", "-15% off of"] {
    if bill(sale, descriptions, words, "$120") is some(amount) {
      expect amount == Ratio.from_int(102)
    }
  }
}
