// The units that the pad knows, and products of them such as $/m².
import ./ratio { Ratio }

// Each currency has a dimension to itself, since there are no exchange rates. So do percentages,
// which keeps `10% + 3` from being added.
pub table Dimension | noun: Str      | is_money: Bool {
  length            | "a length"     | false
  mass              | "a weight"     | false
  time              | "a time"       | false
  dollars           | "dollars"      | true
  euros             | "euros"        | true
  sterling          | "sterling"     | true
  yen               | "yen"          | true
  rupees            | "rupees"       | true
  won               | "won"          | true
  share             | "a percentage" | false
}

// One of a unit is top / bottom of its dimension's base (a metre, a gram or a second) to `power`.
// A symbol that's a word has `has_plural`. The gallon is the US one, and a year is 365.25 days.
pub table Unit | symbol: Str | has_plural: Bool | dimension: Dimension | power: Int | top: Int
    | bottom: Int {
  millimetre | "mm"    | false | :length   | 1 | 1              | 1000
  centimetre | "cm"    | false | :length   | 1 | 1              | 100
  metre      | "m"     | false | :length   | 1 | 1              | 1
  kilometre  | "km"    | false | :length   | 1 | 1000           | 1
  inch       | "in"    | false | :length   | 1 | 254            | 10_000
  foot       | "ft"    | false | :length   | 1 | 3048           | 10_000
  yard       | "yd"    | false | :length   | 1 | 9144           | 10_000
  mile       | "mi"    | false | :length   | 1 | 1_609_344      | 1000
  hectare    | "ha"    | false | :length   | 2 | 10_000         | 1
  acre       | "acre"  | true  | :length   | 2 | 40_468_564_224 | 10_000_000
  millilitre | "mL"    | false | :length   | 3 | 1              | 1_000_000
  litre      | "L"     | false | :length   | 3 | 1              | 1000
  gallon     | "gal"   | false | :length   | 3 | 3_785_411_784  | 1_000_000_000_000
  milligram  | "mg"    | false | :mass     | 1 | 1              | 1000
  gram       | "g"     | false | :mass     | 1 | 1              | 1
  kilogram   | "kg"    | false | :mass     | 1 | 1000           | 1
  tonne      | "t"     | false | :mass     | 1 | 1_000_000      | 1
  ounce      | "oz"    | false | :mass     | 1 | 28_349_523_125 | 1_000_000_000
  pound      | "lb"    | false | :mass     | 1 | 45_359_237     | 100_000
  second     | "s"     | false | :time     | 1 | 1              | 1
  minute     | "min"   | false | :time     | 1 | 60             | 1
  hour       | "h"     | false | :time     | 1 | 3600           | 1
  day        | "day"   | true  | :time     | 1 | 86_400         | 1
  week       | "week"  | true  | :time     | 1 | 604_800        | 1
  month      | "month" | true  | :time     | 1 | 2_629_800      | 1
  year       | "year"  | true  | :time     | 1 | 31_557_600     | 1
  dollar     | "$"     | false | :dollars  | 1 | 1              | 1
  euro       | "€"     | false | :euros    | 1 | 1              | 1
  sterling   | "£"     | false | :sterling | 1 | 1              | 1
  yen        | "¥"     | false | :yen      | 1 | 1              | 1
  rupee      | "₹"     | false | :rupees   | 1 | 1              | 1
  korean_won | "₩"     | false | :won      | 1 | 1              | 1
  percent    | "%"     | false | :share    | 1 | 1              | 100
}

// Besides these, a unit goes by its symbol and its name, and by its name with an s.
const other_spellings: List<(Text, Unit)> = [
  ("millimeter", :millimetre),
  ("centimeter", :centimetre),
  ("meter", :metre),
  ("kilometer", :kilometre),
  ("inches", :inch),
  ("feet", :foot),
  ("yd", :yard),
  ("milliliter", :millilitre),
  ("liter", :litre),
  ("kilo", :kilogram),
  ("kg", :kilogram),
  ("lb", :pound),
  ("sec", :second),
  ("min", :minute),
  ("hr", :hour),
  ("yr", :year),
  ("usd", :dollar),
  ("eur", :euro),
  ("gbp", :sterling),
  ("jpy", :yen),
  ("inr", :rupee),
  ("krw", :korean_won),  // "won" is left as prose, as in `3 won + 2 lost`.
]

const by_spelling: Map<Text, Unit> = spellings()

fn spellings() -> Map<Text, Unit> {
  var found = Map<Text, Unit>()
  for unit in Unit.all { found[unit.symbol.lower_ascii()] = unit }
  for (word, unit) in Unit.all.map(unit => ("{unit.name}", unit)) + other_spellings {
    found[word] = unit
    found["{word}s"] = unit
  }

  found
}

// `word` has to be in lower case.
pub fn Unit.spelled(word: Str) -> Unit? { by_spelling.get(word) }

pub data Factor { unit: Unit, power: Int }

// A product of units. A plain number has none.
pub data Units { factors: List<Factor> = [] }

pub fn Units.of(unit: Unit, power: Int = 1) -> Units { Units { factors: [Factor { unit, power }] } }

pub fn Units.is_plain(self) -> Bool { @factors.is_empty() }
pub fn Units.is_percent(self) -> Bool { self == Units.of(:percent) }

spec fn measured(factors: [Factor], dimension: Dimension) -> Int {
  factors.sum(factor => if factor.unit.dimension == dimension {
    factor.unit.power * factor.power
  } else {
    0
  })
}

// The power of a dimension in these units: 3 for length in litres, and -1 for time in km/h.
pub spec fn Units.measures(self, dimension: Dimension) -> Int { measured(@factors, dimension) }

// Time has no power in h/week, but it's still there.
pub spec fn Units.involves(self, dimension: Dimension) -> Bool {
  any factor in @factors { factor.unit.dimension == dimension }
}

pub spec fn Units.is_like(self, other: Units) -> Bool {
  every dimension: Dimension {
    @measures(dimension) == other.measures(dimension)
      and @involves(dimension) == other.involves(dimension)
  }
}

// As a plain number and h/week are.
pub spec fn Units.is_ratio(self) -> Bool {
  every dimension: Dimension { @measures(dimension) == 0 }
}

pub spec fn Units.is_percentage(self) -> Bool { @factors is [Factor { unit: :percent, power: 1 }] }

// Any ratio can also be shown as a percentage, and a plain number as any ratio.
pub spec fn Units.converts_to(self, target: Units) -> Bool {
  @is_like(target)
    or @is_ratio() and target.is_percentage()
    or @factors.is_empty() and target.is_ratio()
}

pub fn Units.power_of(self, dimension: Dimension) -> Int {
  claim result == @measures(dimension)

  @factors.sum(factor => {
    if factor.unit.dimension == dimension { factor.unit.power * factor.power } else { 0 }
  })
}

pub fn Units.is_same_kind(self, other: Units) -> Bool {
  claim result == @is_like(other)

  self == other or Dimension.all.all(dimension => {
    @power_of(dimension) == other.power_of(dimension) and @has(dimension) == other.has(dimension)
  })
}

fn Units.has(self, dimension: Dimension) -> Bool {
  claim result == @involves(dimension)

  @factors.any(factor => factor.unit.dimension == dimension)
}

pub fn Units.cancels_out(self) -> Bool {
  claim result == @is_ratio()

  Dimension.all.all(dimension => @power_of(dimension) == 0)
}

// Whether part of it is a rate between like units, as in h/week and $·day/week.
pub fn Units.has_like_rate(self) -> Bool {
  @factors.any(factor => @power_of(factor.unit.dimension) == 0)
}

// As h/day and days/week are.
pub fn Units.is_time_per_period(self) -> Bool {
  @factors.size == 2
    and @factors.any(factor => factor is Factor { unit: :day | :week | :month | :year, power: -1 })
}

// It's an amount of one currency, and not a rate such as $90 a week or $·day/week.
pub spec fn Units.is_currency(self) -> Bool {
  any money: Dimension {
    money.is_money and every dimension: Dimension {
      if dimension == money { @measures(dimension) == 1 } else { not @involves(dimension) }
    }
  }
}

pub fn Units.is_money(self) -> Bool {
  claim result == @is_currency()

  if @factors is [only] { return only.unit.dimension.is_money and only.power == 1 }
  money = (@factors.first() else return false).unit.dimension
  money.is_money
    and @power_of(money) == 1
    and @factors.all(factor => factor.unit.dimension == money)
}

// It's made of lengths, weights and times, as 14 m and 60 km/h are.
pub spec fn Units.is_physical(self) -> Bool {
  @factors.size > 0
    and every factor in @factors { factor.unit.dimension is :length | :mass | :time }
}

pub fn Units.is_measurement(self) -> Bool {
  claim result == @is_physical()

  not @is_plain()
    and not @factors.any(factor => factor.unit.dimension.is_money or factor.unit is :percent)
}

// How many base units make one of these.
pub fn Units.scale(self) -> Ratio {
  var scale = Ratio.from_int(1)
  for factor in @factors {
    one = Ratio.fraction(factor.unit.top, factor.unit.bottom)
    scale = scale.times(one.power(factor.power) else panic("no unit is 0"))
  }

  scale
}

pub fn Units.is_smaller(self, other: Units) -> Bool { @scale().is_less(other.scale()) }

// A rate as someone wrote it. Only the same unit cancels, so this keeps both sides of h/day.
pub fn Units.per(self, divisor: Units) -> Units {
  claim every dimension: Dimension {
    result.measures(dimension) == @measures(dimension) - divisor.measures(dimension)
  }

  var factors = copy @factors
  inverse = divisor.raised(-1).factors
  for done, factor in inverse {
    invariant every dimension: Dimension {
      measured(factors, dimension) == @measures(dimension) + measured(inverse[..done], dimension)
    }

    if edit factors.first_where(held => held.unit == factor.unit) is some(held) {
      held.power += factor.power
    } else {
      factors.push(factor)
    }
  }

  Units { factors: factors.filter(factor => factor.power != 0) }
}

pub fn Units.raised(self, exponent: Int) -> Units {
  claim every dimension: Dimension {
    result.measures(dimension) == @measures(dimension) * exponent
  }

  if exponent == 0 { return Units {} }
  factors = @factors.map(factor => Factor { ..factor, power: factor.power * exponent })
  prove every dimension: Dimension {
    measured(factors, dimension) == @measures(dimension) * exponent
  } by {
    powers_multiply(@factors, factors, exponent, dimension)
  }

  Units { factors }
}

proof fn powers_multiply(before: [Factor], after: [Factor], exponent: Int, dimension: Dimension) {
  require after.size == before.size
  require every at, factor in before {
    after[at].unit == factor.unit and after[at].power == factor.power * exponent
  }

  claim measured(after, dimension) == measured(before, dimension) * exponent

  if before.size > 0 {
    last = before.size - 1
    powers_multiply(before[..last], after[..last], exponent, dimension)
  }
}

// The units to show a product in. Where two measure the same thing, the left one is kept.
pub fn Units.times(self, other: Units) -> Units {
  claim every dimension: Dimension {
    result.measures(dimension) == @measures(dimension) + other.measures(dimension)
  }

  if @is_plain() { return other }
  if other.is_plain() { return self }

  // All canceling comes before any merging, so that `5 days × 8 h/day` is in hours.
  var product = copy self, uncanceled = List<Factor>()
  for done, factor in other.factors {
    invariant every dimension: Dimension {
      product.measures(dimension) + measured(uncanceled, dimension)
        == @measures(dimension) + measured(other.factors[..done], dimension)
    }

    partner = product.factors.find_where(held => held.unit == factor.unit)
      else product.factors.find_where(held => cancels(held, factor))
    if partner is some(at) {
      product.factors[at].power += factor.power
    } else {
      uncanceled.push(factor)
    }
  }

  for done, factor in uncanceled {
    invariant every dimension: Dimension {
      product.measures(dimension) + measured(uncanceled[done..], dimension)
        == @measures(dimension) + other.measures(dimension)
    }

    partner = product.factors.find_where(held => merges(held, factor))
    if partner is some(at) {
      product.factors[at].power += factor.power
    } else {
      product.factors.push(factor)
    }
  }

  // A dimension can also cancel between unlike units, as in m³ / L.
  factors = product.factors.filter(factor => {
    factor.power != 0 and product.power_of(factor.unit.dimension) != 0
  })

  // It doesn't cancel within one side, as in h/week, unless the other side has a use for it.
  if not (@has_like_rate() or other.has_like_rate()) { return Units { factors } }
  rates = @unused_rates(other).per(other.unused_rates(self).raised(-1))
  Units { factors: factors + rates.shortened().factors }
}

// Its rates between like units, in the dimensions that the other side of a product has no power of.
fn Units.unused_rates(self, other: Units) -> Units {
  claim result.is_ratio()

  var factors = List<Factor>()
  for done, factor in @factors {
    invariant every dimension: Dimension {
      is_unused = @measures(dimension) == 0 and other.measures(dimension) == 0
      measured(factors, dimension)
        == if is_unused { measured(@factors[..done], dimension) } else { 0 }
    }

    if @power_of(factor.unit.dimension) == 0 and other.power_of(factor.unit.dimension) == 0 {
      factors.push(factor)
    }
  }

  Units { factors }
}

// Makes one rate of two, so that h/day × week/year is in h/year.
fn Units.shortened(self) -> Units {
  claim if @is_ratio() { result.is_ratio() }

  top = @factors.filter(factor => factor.power > 0).min_by(factor => factor.unit.rough_size())?.unit
    else return self
  bottom = @factors
      .filter(factor => factor.power < 0)
      .max_by(factor => factor.unit.rough_size())?.unit
    else return self
  if @factors.size <= 2 or not @factors.all(factor => measure_alike(factor.unit, top)) {
    return self
  }

  Units.of(top).per(Units.of(bottom))
}

fn Unit.rough_size(self) -> F64 { F64(@top) / F64(@bottom) }

fn measure_alike(a: Unit, b: Unit) -> Bool { a.dimension == b.dimension and a.power == b.power }

fn cancels(a: Factor, b: Factor) -> Bool {
  measure_alike(a.unit, b.unit) and a.power.sign() == -b.power.sign()
}

fn merges(a: Factor, b: Factor) -> Bool {
  measure_alike(a.unit, b.unit) and a.power.sign() == b.power.sign()
}

// The currency that an amount in these units begins with, if any.
pub fn Units.currency(self) -> Unit? {
  @factors.first_where(factor => factor.unit.dimension.is_money and factor.power == 1)?.unit
}

// Puts the units around a number's digits, as in `$12/m²` or `3 days`.
pub fn Units.label(self, digits: Str) -> Text {
  if @is_percent() { return "{digits}%" }
  currency = @currency()
  above = @factors.filter(factor => factor.power > 0 and factor.unit != currency)

  var text = if currency is some(unit) { "{unit.symbol}{digits}" } else { "{digits}" }
  for at, factor in above {
    text.add("{if at == 0 { " " } else { "·" }}{factor.unit.symbol}{raised_digits(factor.power)}")
  }

  if above is [only] and only.unit.has_plural and only.power == 1 and digits != "1" {
    text.add("s")
  }

  for factor in @factors {
    if factor.power < 0 {
      text.add("/{factor.unit.symbol}{raised_digits(-factor.power)}")
    }
  }

  text
}

const superscripts = ["⁰", "¹", "²", "³", "⁴", "⁵", "⁶", "⁷", "⁸", "⁹"]

fn raised_digits(power: Int) -> Text {
  if power == 1 {
    ""
  } else {
    "{power}".bytes.map(digit => superscripts[digit - '0']).join("")
  }
}

// Names the kind, for a message such as "can't add a length and a weight".
pub fn Units.describe(self) -> Text {
  match Dimension.all.filter(dimension => @has(dimension)) {
    [] => "a plain number"
    [only] if @power_of(only) == 1 => "{only.noun}"
    [:length] if @power_of(:length) == 2 => "an area"
    [:length] if @power_of(:length) == 3 => "a volume"
    else => "an amount in {@label("").trim()}"
  }
}
