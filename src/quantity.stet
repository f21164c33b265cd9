// Numbers with units, and the arithmetic on them.
import ./decimals
import ./problems { Problem }
import ./ratio { Direction, Ratio }
import ./units { Dimension, Units }

// Converting to a unit raises its scale to this power, so it's limited as digits are.
const max_unit_power = 99

// `base` is the amount in base units, so 60 cm has 0.6 and 10% has 0.1. Arithmetic is done on
// that, and `units` gives its kind and says how to show it.
pub type Quantity { pub readonly base: Ratio, pub readonly units: Units }
  claim every factor in @units.factors { factor.power.abs() <= max_unit_power }

// Whether the two are short enough that their sum has to be worked out. A number of 10,000 digits
// has up to this many bits.
pub spec fn is_short_sum(a: Quantity, b: Quantity) -> Bool {
  ratio.bits_to_add(a.base, b.base) <= 33_220
}

pub spec fn Quantity.is_amount(self, amount: Ratio, units: Units) -> Bool {
  @units == units and units.scale() returns _ and @base.is_product(amount, units.scale())
}

pub spec fn Quantity.is_count(self, count: Int, units: Units) -> Bool {
  any amount: Ratio { amount.equals(count, 1) and @is_amount(amount, units) }
}

pub fn Quantity.of(amount: Ratio, units: Units = Units {}) -> Quantity {
  claim succeeds or fails :too_large
  claim if succeeds { result.is_amount(amount, units) }

  check_powers(units)
  checked(amount.times(units.scale()), units)
}

fn check_powers(units: Units) {
  if units.factors.any(factor => factor.power.abs() > max_unit_power) { fail Problem.too_large }
}

fn checked(take base: Ratio, take units: Units) -> Quantity {
  if base.bit_length() > decimals.max_bits { fail Problem.too_large }
  check_powers(units)
  Quantity { base, units }
}

// The amount in its own units.
fn Quantity.amount(self) -> Ratio { @base.over(@units.scale()) else panic("no unit is 0") }

// Whether it's a percentage that can come off a price without raising it.
pub fn Quantity.is_discount(self) -> Bool {
  claim result == (@units.is_percentage() and @base.top() >= 0)

  @units.is_percent() and (@base.is_zero() or not @base.is_negative())
}

pub spec fn Quantity.is_negation(self, a: Quantity) -> Bool {
  @base.is_negation(a.base) and @units == a.units
}

pub fn Quantity.negated(self) -> Quantity {
  claim result.is_negation(self)

  Quantity { base: @base.negated(), units: @units }
}

// A sum is in the left side's units.
pub spec fn Quantity.is_sum(self, a: Quantity, b: Quantity) -> Bool {
  a.units.is_like(b.units) and @base.is_sum(a.base, b.base) and @units == a.units
}

pub fn Quantity.plus(self, other: Quantity) -> Quantity {
  claim if not @units.is_like(other.units) { fails :cannot_add(_, _) }
  claim if @units.is_like(other.units) {
    succeeds or fails :too_large and not is_short_sum(self, other)
  }

  claim if succeeds { result.is_sum(self, other) }
  claim if succeeds and other.base.top() <= 0 { result.base.is_at_most(@base) }

  // A plain number is never added to anything that has units.
  claim if succeeds { @units.factors.is_empty() == other.units.factors.is_empty() }

  if not @units.is_same_kind(other.units) { fail Problem.cannot_add(copy @units, other.units) }
  checked(@base.plus(other.base), copy @units)
}

pub spec fn Quantity.is_difference(self, a: Quantity, b: Quantity) -> Bool {
  a.units.is_like(b.units) and @base.is_difference(a.base, b.base) and @units == a.units
}

pub fn Quantity.minus(self, other: Quantity) -> Quantity {
  claim if not @units.is_like(other.units) { fails :cannot_subtract(_, _) }
  claim if @units.is_like(other.units) {
    succeeds or fails :too_large and not is_short_sum(self, other)
  }

  claim if succeeds { result.is_difference(self, other) }
  claim if succeeds and other.base.top() >= 0 { result.base.is_at_most(@base) }
  claim if succeeds { @units.factors.is_empty() == other.units.factors.is_empty() }

  if not @units.is_same_kind(other.units) { fail Problem.cannot_subtract(@units, other.units) }
  @plus(other.negated())
}

// In a product, 10% is just 0.1, and 5% a year is 0.05 a year.
fn Quantity.product_units(self) -> Units {
  claim every dimension: Dimension {
    result.measures(dimension) == if dimension is :share { 0 } else { @units.measures(dimension) }
  }

  Units { factors: @units.factors.filter(factor => factor.unit is not :percent) }
}

// Only a percentage of a percentage is a percentage.
pub spec fn Quantity.is_product(self, a: Quantity, b: Quantity) -> Bool {
  @base.is_product(a.base, b.base)
    and @units.measures(:share)
      == (if a.units.is_percentage() and b.units.is_percentage() { 1 } else { 0 })
    and every dimension: Dimension {
      dimension is :share
        or @units.measures(dimension) == a.units.measures(dimension) + b.units.measures(dimension)
    }
}

pub fn Quantity.times(self, other: Quantity) -> Quantity {
  claim succeeds or fails :too_large
  claim if succeeds { result.is_product(self, other) }
  claim if succeeds and @base.top() >= 0 and other.base.top() <= 0 { result.base.top() <= 0 }

  are_percentages = @units.is_percent() and other.units.is_percent()
  units = if are_percentages { @units } else { @product_units().times(other.product_units()) }
  checked(@base.times(other.base), units)
}

// A percentage stays one only if it's divided by a plain number.
pub spec fn Quantity.is_quotient(self, a: Quantity, b: Quantity) -> Bool {
  @base.is_quotient(a.base, b.base)
    and @units.measures(:share)
      == (if b.units.factors.is_empty() { a.units.measures(:share) } else { 0 })
    and every dimension: Dimension {
      dimension is :share
        or @units.measures(dimension) == a.units.measures(dimension) - b.units.measures(dimension)
    }
}

pub fn Quantity.over(self, divisor: Quantity) -> Quantity {
  claim if divisor.base.top() == 0 { fails :divided_by_zero } else { succeeds or fails :too_large }
  claim if succeeds { result.is_quotient(self, divisor) }

  base = @base.over(divisor.base) else fail Problem.divided_by_zero
  if divisor.units.is_plain() { return checked(base, @units) }
  (top, bottom) = (@product_units(), divisor.product_units())
  if not top.is_same_kind(bottom) { return checked(base, top.times(bottom.raised(-1))) }

  // Like by like is a plain number, except that h/week by h/day is in days/week.
  rate = top.per(bottom)
  checked(base, if top.has_like_rate() and rate.is_time_per_period() { rate } else { Units {} })
}

// As in `8 h of work per day`, which is a rate just as `8 h per day` is.
pub fn Quantity.per(self, units: Units) -> Quantity {
  claim if succeeds {
    any one: Quantity { one.is_count(1, units) and result.is_quotient(self, one) }
  }

  one = Quantity.of(Ratio.from_int(1), units)
  quotient = @over(one)
  rate = @product_units().per(one.product_units())
  if rate.has_like_rate() and not units.is_plain() {
    checked(quotient.base, rate)
  } else {
    quotient
  }
}

pub spec fn Quantity.is_power(self, number: Quantity, exponent: Quantity) -> Bool {
  exponent.units.is_like(Units {})
    and exponent.base.bottom() == 1
    and @base.is_power(number.base, exponent.base.top())
    and every dimension: Dimension {
      @units.measures(dimension)
        == if dimension is :share {
          0
        } else {
          number.units.measures(dimension) * exponent.base.top()
        }
    }
}

pub fn Quantity.raised(self, exponent: Quantity) -> Quantity {
  claim if succeeds { result.is_power(self, exponent) }

  if not exponent.units.is_plain() or not exponent.base.is_whole() { fail Problem.bad_exponent }
  power =
    i32.of(exponent.base.numerator.to_int() else fail Problem.too_large) else fail Problem.too_large

  // This is the fewest bits that the result can have, so that a huge one is never started.
  if (@base.bit_length() - 1) * Int(power).abs() > decimals.max_bits { fail Problem.too_large }
  base = @base.power(power) else fail Problem.divided_by_zero
  checked(base, @product_units().raised(power))
}

pub fn Quantity.converted(self, target: Units) -> Quantity {
  claim if @units.converts_to(target) {
    succeeds or fails :too_large
  } else {
    fails :cannot_convert(_, _)
  }

  claim if succeeds { result.base == @base and result.units == target }

  is_ratio =
    target.is_percent() and @units.cancels_out() or @units.is_plain() and target.cancels_out()
  if not is_ratio and not @units.is_same_kind(target) {
    fail Problem.cannot_convert(@units, target)
  }

  checked(@base, target)
}

// A plain step counts in the number's own units, and any other gives its units to the result.
pub spec fn Quantity.is_rounding(
  self,
  number: Quantity,
  step: Quantity,
  direction: Direction,
) -> Bool {
  if step.units.factors.is_empty() {
    @units == number.units and any stride: Quantity {
      stride.is_amount(step.base, number.units)
        and @base.is_rounding(number.base, stride.base, direction)
    }
  } else {
    @units == step.units
      and number.units.converts_to(step.units)
      and @base.is_rounding(number.base, step.base, direction)
  }
}

// Rounds to a multiple of `step`.
pub fn Quantity.rounded(self, direction: Direction, step: Quantity) -> Quantity {
  claim if succeeds { result.is_rounding(self, step, direction) }
  claim if succeeds and @base.top() <= 0 { result.base.top() <= 0 }

  stride = if step.units.is_plain() { Quantity.of(step.base, @units) } else { step }
  base = @converted(stride.units).base.rounded_to(stride.base, direction)
    else fail Problem.divided_by_zero
  checked(base, stride.units)
}

// As it's shown in the margin. It begins with ≈ if it has more digits than are shown.
pub fn Quantity.shown(self) -> Text {
  format = if @units.currency() is none { decimals.ordinary } else { decimals.money }
  written = decimals.write(@amount(), format)
  mark = if written.is_exact { "" } else { "≈ " }
  sign = if written.is_negative { "-" } else { "" }
  "{mark}{sign}{@units.label(written.digits)}"
}
