// Prices per item, and rates such as hours a week.
import ../helpers { Words, answer, last_line, margins, pick, used }
import ../units { Units }

test "a rate is one value" {
  expect answer("14 m of wire at $1.20 per m") == "$16.80"
  expect answer("$90 / $12/m") == "7.5 m"
  expect answer("$20 an hour x 8 h a day x 2 weeks") == "$2,240"
  expect answer("30 m² / 12 m² per litre") == "2.5 L"
  expect answer("3 screws per ft x 2 yd") == "18"
  expect answer("$100 / 4 / day") == "$25/day"
  expect answer("60 mph x 30 min") == "30 mi"
  expect answer("2 s^-1 x 1 min") == "120"
}

const no_divisor = "error: no value after /"

test "after written money or a measurement, a slash that touches a skipped word means per" {
  page = "Hotel $80/night x 3 nights | 9 panels at $45/panel | 20 kg/bag x 3 | $80 / night x 3"
    + " | $96 / the 4 of us | people = 4 | $96/people"
  expect margins(page) == "$240 | $405 | 60 kg | {no_divisor} | $24 | 4 | $24"
  expect used("Hotel $80/night x 3 nights") == "Hotel [$80]/night [x] [3] nights"
  expect margins("$96/the 4 of us | $96/peple | $80/night for 3 nights")
    == "$24 | $96 | error: no operator between $80 and 3"
  expect margins("4 | $96/previous | $80/night previous") == "4 | $24 | $80"
}

test "a slash that doesn't mean per is an error before skipped words and then x or at" {
  line = each("$80/ night x 3", "12/box x 3", "rate/night at 3", "($70 + $10)/night @ 3")
  expect answer("rate = $80 | {line}") == no_divisor
  expect answer("$80 divided by night x 3") == "error: no value after divided by"
}

test "prices per item add up, and rates multiply out" {
  expect margins("$30/adult x 2 + $15/child x 3 | $200 a day x 5 days a week x 4 weeks")
    == "$105 | $4,000"
}

test "an x that touches its count multiplies only straight after a number" {
  expect margins("$80 x3 | $80/night x3") == "$240 | $80"
  expect used("$80/night x3") == "[$80]/night x3"
}

test "a rate in money is a price, which a note keeps and a later value doesn't drop" {
  expect margins("Wire $2 per m, note: ask | Hire $90 a week, delivery: $20")
    == "$2/m | error: $90 a week would be left out"
}

const amounts = ["$80", "9.50 €", "50p", "$n", "$20/h", "20 kg", "n m²", "5 ft 3 in", "8 h a day"]
const items = ["night", "Panel", "room/night", "two-bed room", "the", "2nd coat", "previous owner"]

const sequels = [
  "x 3", "at 3", "* 3", "for 3", "3", "+ $5", "- 10%", "less $5", "at 15% off", "%", "m", "/ 2",
  "per day", "total", "previous", "rounded up", ",", "(or so)", "each",
]

test "a slash that means per is worth the same as per, whatever follows it" (
  item: u8,
  words: Words,
) {
  slash = each("/", " /")
  rest = "{pick(items, item)} {words.map(word => pick(sequels, word)).join(" ")}"
  for above in ["n = 4", "n = 1 / 0"] {
    for amount in amounts {
      expect answer("{above} | {amount}{slash}{rest}").replace("/", " per ")
        == answer("{above} | {amount} per {rest}").replace("/", " per ")
    }
  }
}

const remarks = ["night", "the", "a room", ",", "(or so)", "for", "of", "per", "2nd", "and"]

test "a count after x or at never divides, however the slash before it is spaced" (words: Words) {
  times = each("x", "at", "@")
  item = "night " + words.map(word => pick(remarks, word)).join(" ")
  for amount in amounts[..] + ["12", "n", "rate", "($70 + $10)", "5%", "$80 each", "total"] {
    for slash in ["/", " /", "/ ", " / "] {
      page = "n = 4 | rate = $80 |  | $80 | {amount}"
      worked = answer("{page}{slash}{item} {times} 3")
      expect worked.starts_with("error") or worked == answer("{page} x 3")
    }
  }
}

test "hours a week keep their units" {
  page = "8 h a day x 5 days a week | previous x $20 an hour x 4 weeks | 160 h / 40 h a week"
    + " | 2 kg x 5 g per kg | 40 h a week - 5 for lunch"
  expect margins(page)
    == "40 h/week | $3,200 | 4 weeks | 10 g | error: can't take a plain number from an amount in h/week"
  expect margins("7.5 h a day x 5 days a week, rounded up | Cleaner 4 h a week at $20")
    == "38 h/week | $80 h/week"
  expect margins("8 h of work per day | hours = 40 h | hours per week | (5 g per kg)²")
    == "8 h/day | 40 h | 40 h/week | 25 g²/kg²"
  expect answer(each("8 h a day x 48 weeks a year", "48 weeks a year x 8 h a day"))
    == "2,688 h/year"
}

test "a rate between like units is a kind of its own" {
  page =
    "40 h a week | Overtime 5 | total | # Home | Cleaner $50 x 2 days a week | Rent $500 | total"
  expect margins(page)
    == "40 h/week | 5 | error: can't add an amount in h/week and a plain number |  | $100 days/week"
      + ` | $500 | error: can't add an amount in $ days/week and dollars; try "total cost"`
  expect answer("$50 x 2 days a week | $500 | total cost")
    == "error: line 1 might be a cost, but isn't money"
  expect answer("$50 x 2 days a week {each("in dollars", "rounded to the nearest $5")}")
    == "error: can't turn an amount in $ days/week into dollars"
  expect answer("5 mL per L + 2 g per kg")
    == "error: can't add an amount in mL/L and an amount in g/kg"
  expect answer("40 h a week + 1 h a day") == "47 h/week"
}

test "dividing like by like gives a plain number, unless a time per day or longer is left" {
  page = "14.6 m / 180 cm | 40 h a week / 20 h a week | 30 min a day / 8 h a day"
    + " | 5 g per kg / 10 mg per kg | 40 h a week / 8 h a day | 40 h a week / 5 days a week"
  expect margins(page) == "≈ 8.1111 | 2 | 0.0625 | 500 | 5 days/week | 8 h/day"
}

test "a rate between like units converts to a percentage, and from a plain number" {
  expect margins("5 g per kg in % | 20 h a week as % of 10 h a day | 160 h / 4 weeks in h per week")
    == "0.5% | ≈ 28.5714% | 40 h/week"
}

// Each list goes from small to large.
const like_units = [
  ["min", "h", "day", "week", "year"],
  ["mg", "g", "lb", "kg", "t"],
  ["mm", "in", "ft", "m", "km"],
]

fn units_of(line: Str) -> Units {
  :answer(quantity) = last_line(line).outcome else panic("{line} has no answer")
  quantity.units
}

const factors = ["3", "$20", "10%", "€5 per acre", "(2 m / 5 cm)"]

test "a rate between like units is never lost in a product, or added to a plain number" (
  first: u8,
  second: u8,
  third: u8,
  fourth: u8,
) {
  for units in like_units {
    (a, b, c, d) =
      (pick(units, first), pick(units, second), pick(units, third), pick(units, fourth))
    if a == b { continue }
    rate = "8 {a} per {b}"
    expect answer("{rate} + 5").starts_with("error")
      and answer("5 | {rate} | total").starts_with("error")
    expect answer("8 {a} of work per {b}") == answer(rate)

    // The factor can be taken out again, to leave the same figure in the same units.
    for factor in factors {
      if factor.contains("acre") and units.has("m") { continue }  // That measures lengths too.
      expect answer("{rate} x {factor} / ({factor})") == answer(rate)
      expect answer("{factor} x {rate} + {factor} x 1").starts_with("error")
    }

    if b != c and a != c {
      chained = answer("40 {a} per {c}")
      expect answer("{rate} x 5 {b} per {c}") == chained
        and answer("5 {b} per {c} x {rate}") == chained
    }

    if c != d and (a, b) != (d, c) { expect not units_of("{rate} x 5 {c} per {d}").is_plain() }
  }
}
