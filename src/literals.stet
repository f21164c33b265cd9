// Reads quantities as they're written, such as `$12 per m²`, `3/4 in` and `1 h 30 min`.
part of phrases

table multiplier(word: Str) -> Int? {
  "hundred"         => 100
  "k" or "thousand" => 1000
  "million"         => 1_000_000
  "billion"         => 1_000_000_000
  "trillion"        => 1_000_000_000_000
  else              => none
}

table fraction_sign(symbol: Str) -> (Int, Int)? {
  "½"  => (1, 2)
  "⅓"  => (1, 3)
  "⅔"  => (2, 3)
  "¼"  => (1, 4)
  "¾"  => (3, 4)
  "⅛"  => (1, 8)
  "⅜"  => (3, 8)
  "⅝"  => (5, 8)
  "⅞"  => (7, 8)
  else => none
}

table power_word(word: Str) -> Int? {
  "sq" or "square" => 2
  "cu" or "cubic"  => 3
  else             => none
}

// Units that are written as one word, but aren't in the table of units.
table compound_unit(word: Str) -> Units? {
  "mph"  => Units.of(:mile).per(Units.of(:hour))
  "kph"  => Units.of(:kilometre).per(Units.of(:hour))
  "sqm"  => Units.of(:metre, 2)
  "sqft" => Units.of(:foot, 2)
  else   => none
}

fn currency_of(sign: Token) -> Unit? {
  unit = try Unit.spelled(sign.text)
  is_sign = sign.kind is :symbol or sign.text is "usd" | "eur" | "gbp" | "jpy" | "inr" | "krw"
  if is_sign and unit.dimension.is_money { unit } else { none }
}

// The sign that begins an amount, as in `$12`, `USD 12` or `$n`.
fn Reader.currency_sign(self) -> Unit? {
  if @is_kind(:number, 1) or @is_kind(:word, 1) and @starts_named_number(1) {
    currency_of(@tokens[@at])
  } else {
    none
  }
}

// Whether it's a currency's sign that isn't a unit, such as ₽ or ¢.
fn Reader.is_other_sign(self) -> Bool {
  @tokens.get(@at) is some(sign) and sign.is_currency_sign() and currency_of(sign) is none
}

fn Reader.starts_number(self, ahead: Size = 0) -> Bool {
  @is_kind(:number, ahead) or fraction_sign(@peek(ahead)) is not none
}

fn Reader.starts_other_money(self) -> Bool {
  @is_other_sign() and @touches(1) and (@starts_number(1) or @starts_named_number(1))
}

fn Reader.starts_literal(self) -> Bool {
  @starts_number() or @currency_sign() is not none or @starts_other_money() or @name_takes_unit()
}

fn Reader.literal(edit self) -> Meaning {
  operand = @quantity_operand()

  // As in 2nd or 3pm. A name is never skipped.
  if operand is :number(_) and @is_joined_to_prose() and not @has_named_number() {
    @at += 1
    return :prose
  }

  :operand(operand)
}

fn Reader.quantity_operand(edit self) -> Operand {
  claim result is :number(_) | :invalid(_)

  :number(@quantity() catch problem { return :invalid(problem) })
}

fn Reader.is_joined_to_prose(self) -> Bool {
  @is_kind(:word)
    and @touches()
    and fixed_meaning(@peek()).is_prose()
    and @name() is none
    and not @starts_in_percent()
}

// Reads a quantity and any smaller parts that follow it, as in `5 ft 3 in`.
fn Reader.quantity(edit self) -> Quantity {
  start = @at
  var total = @simple_quantity(), last_units = copy total.units
  while (@is_kind(:number) or @starts_named_number())
      and not total.units.is_plain()
      and not total.units.is_percent() {
    var ahead = copy self
    part = ahead.simple_quantity() catch _ { break }  // It fails again when it's read by itself.
    if not part.units.is_same_kind(last_units) or not part.units.is_smaller(last_units) { break }
    self = ahead
    total = total.plus(part)
    last_units = part.units
  }

  // `$2bn` is surely money, so it can't be skipped, but it isn't $2. Nor is `$50¢` $50.
  has_ending = @is_joined_to_prose() or @peek() == "¢" and @touches()
  if has_ending
      and @tokens[start..@at].any(
        token => currency_of(token) is not none or token.text is "¢" | "p"
      ) {
    @at += 1
    fail Problem.unreadable_money(@line[@tokens[start].start..@tokens[@at - 1].end])
  }

  total
}

fn Reader.simple_quantity(edit self) -> Quantity {
  if @starts_other_money() {
    sign = @tokens[@at]
    @at += 1
    _ = @amount()
    if sign.text != "¢" { fail Problem.unknown_currency(sign.text) }
    fail Problem.unreadable_money(@line[sign.start..@tokens[@at - 1].end])
  }

  // `usd rate kg` has no dollars if "usd rate" is a name.
  if @currency_sign() is some(currency) and not (@is_kind(:word) and @name_takes_unit()) {
    @at += 1
    amount = @amount()
    return Quantity.of(amount, @rate(Units.of(currency)))
  }

  amount = @amount()
  @measured(amount) else Quantity.of(amount)
}

// Reads the rest of a quantity, if its amount has a unit after it.
fn Reader.measured(edit self, amount: Ratio) -> Quantity? {
  // `3/4 in` is a fraction of an inch, and not 3 divided by 4 inches.
  if @is_fraction_bar() {
    var ahead = Reader { ..self, at: @at + 1 }
    if ahead.denominator() is some(parts) and ahead.measure() is some(measure) {
      self = ahead
      return measure.of(amount.over(parts) else fail Problem.divided_by_zero)
    }
  }

  (try @measure()).of(amount)
}

// `posts/2 m` and `100/rate%` are divisions.
fn Reader.denominator(edit self) -> Ratio? {
  if @is_kind(:number) and not @has_named_number() {
    @at += 1
    return decimals.parse(@tokens[@at - 1].text)
  }

  parts = try @named_number()
  if @peek() == "%" { none } else { parts }
}

// What an amount counts. Pence and cents are shown in their whole currency.
type Measure = whole(Units) | hundredths(Units)

fn Measure.of(self, amount: Ratio) -> Quantity {
  match self {
    :whole(units) => Quantity.of(amount, units)
    :hundredths(units) => Quantity.of(amount.times(Ratio.fraction(1, 100)), units)
  }
}

// Reads what follows an amount.
fn Reader.measure(edit self) -> Measure? {
  currency = @coin() else return :whole(try @units())
  @at += 1
  :hundredths(@rate(Units.of(currency)))
}

// The currency of `50¢` or `50p`. There are no pence in `1080p` or `3p.m.`
fn Reader.coin(self) -> Unit? {
  if @peek() == "¢" { return :dollar }
  count = @tokens[@at - 1].text
  is_pence = @peek() == "p"
    and @touches()
    and count.size <= 2
    and count.bytes.all(byte => byte.is_digit())
    and not (@peek(1) == "." and @peek(2) == "m" and @touches(2))
  if is_pence { :sterling } else { none }
}

fn Reader.is_fraction_bar(self) -> Bool { @peek() == "/" and @touches() and @touches(1) }

// Reads a number such as 2, 1½ or 3 million. It reads the digits even if it then fails.
fn Reader.amount(edit self) -> Ratio {
  var number = Ratio.from_int(0)
  if @is_kind(:number) {
    @at += 1
    number = decimals.parse(@tokens[@at - 1].text) else fail Problem.too_large
  } else if @named_number() is some(named) {
    number = named
  }

  if fraction_sign(@peek()) is some((top, bottom)) {
    @at += 1
    number = number.plus(Ratio.fraction(top, bottom))
  }

  number = @multiplied(number)
  if @is_other_sign() and @touches() and @peek() != "¢" {
    @at += 1
    fail Problem.unknown_currency(@tokens[@at - 1].text)
  }

  number
}

// Reads any words such as "hundred thousand". It reads them all even if it then fails.
fn Reader.multiplied(edit self, take number: Ratio) -> Ratio {
  var factors = List<Int>()
  while multiplier(@peek()) is some(factor) and not @yields_to_name() {
    @at += 1
    factors.push(factor)
  }

  for factor in factors {
    number = number.times(Ratio.from_int(factor))
    if number.bit_length() > decimals.max_bits { fail Problem.too_large }
  }

  number
}

// `0.25 in %` has no inches.
fn Reader.starts_in_percent(self) -> Bool {
  if @peek() != "in" { return false }
  var ahead = copy self
  ahead.unit_after_word() is some(unit) and unit.is_percent()
}

fn Reader.units(edit self) -> Units? {
  if @starts_in_percent() { return none }
  var ahead = copy self
  first = try ahead.unit()
  if @yields_to_name(ahead.at - @at) { return none }
  self = ahead
  @rate(first)
}

// Reads what follows the first unit in `km/h`, `$12 per m` or `$20 an hour`. A slash with spaces
// around it is left to be a division.
fn Reader.rate(edit self, first: Units) -> Units {
  var units = copy first
  while @peek() is "per" | "a" | "an" or (@peek() == "/" and @touches()) {
    units = units.per(@divisor() else break)
  }

  units
}

// Reads a word such as "per" and the unit after it. In `$90 / days`, a name wins over the unit.
fn Reader.divisor(edit self) -> Units? {
  if @name(1) is none { @unit_after_word() } else { none }
}

// Reads one token and the unit after it, or else nothing.
fn Reader.unit_after_word(edit self) -> Units? {
  var ahead = Reader { ..self, at: @at + 1 }
  unit = try ahead.unit()
  self = ahead
  unit
}

// Reads one unit and its power, as in `m`, `sq ft`, `m2`, `m²` or `m^2`.
fn Reader.unit(edit self) -> Units? {
  if power_word(@peek()) is some(power) and Unit.spelled(@peek(1)) is some(unit) {
    @at += 2
    return Units.of(unit, power)
  }

  if @peek() == "per" and @peek(1) == "cent" {
    @at += 2
    return Units.of(:percent)
  }

  // In `$90 / $12`, the second sign belongs to the 12.
  if @currency_sign() is not none { return none }

  // `5 in the shed` and `5 in total` have no inches.
  if @peek() == "in"
      and not @touches()
      and (@is_only_prose(1) or fixed_meaning(@peek(1)) is :operand(:total(_))) {
    return none
  }

  units = try unit_word(@peek())
  @at += 1

  // In `105%^10`, the power is the whole percentage's.
  if units.is_percent() { units } else { units.raised(@unit_power() else 1) }
}

fn unit_word(word: Str) -> Units? {
  if Unit.spelled(word) is some(unit) { return Units.of(unit) }
  for power in 2..=3 {
    if word.strip_suffix("{power}") is some(stem)
        and Unit.spelled(stem) is some(unit)
        and unit.dimension is :length {
      return Units.of(unit, power)
    }
  }

  compound_unit(word)
}

fn Reader.unit_power(edit self) -> Int? {
  if not @touches() { return none }
  if @superscript() is some(power) {
    @at += 1
    return power
  }

  if @peek() != "^" { return none }
  is_negative = @peek(1) == "-"
  digits_at = if is_negative { 2 } else { 1 }
  power = Int(try i32.of(try @peek(digits_at).to_int()))
  @at += digits_at + 1
  if is_negative { -power } else { power }
}

fn Reader.superscript(self) -> Int? {
  if @is_kind(:superscript) { Int(try i32.of(try @peek()[1..].to_int())) } else { none }
}
