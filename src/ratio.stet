// Exact fractions of any size. Every number on the page is one, so nothing is lost even by 1 / 3.
//
// The claims are cross-multiplied, since a/b = c/d just when a·d = c·b.
import big { Integer }

// It's kept in lowest terms, so `==` compares values.
pub type Ratio { pub readonly numerator: Integer, pub readonly denominator: Integer }
  claim @denominator.value() > 0

pub spec fn Ratio.top(self) -> Int { @numerator.value() }
pub spec fn Ratio.bottom(self) -> Int { @denominator.value() }

// Whether this is the number top / bottom.
pub spec fn Ratio.equals(self, top: Int, bottom: Int) -> Bool { @top() * bottom == top * @bottom() }

pub spec fn Ratio.is_at_most(self, other: Ratio) -> Bool {
  @top() * other.bottom() <= other.top() * @bottom()
}

pub spec fn Ratio.is_negation(self, a: Ratio) -> Bool {
  @top() == -a.top() and @bottom() == a.bottom()
}

pub spec fn Ratio.is_sum(self, a: Ratio, b: Ratio) -> Bool {
  @equals(a.top() * b.bottom() + b.top() * a.bottom(), a.bottom() * b.bottom())
}

pub spec fn Ratio.is_difference(self, a: Ratio, b: Ratio) -> Bool {
  @equals(a.top() * b.bottom() - b.top() * a.bottom(), a.bottom() * b.bottom())
}

pub spec fn Ratio.is_product(self, a: Ratio, b: Ratio) -> Bool {
  @equals(a.top() * b.top(), a.bottom() * b.bottom())
}

pub spec fn Ratio.is_quotient(self, a: Ratio, b: Ratio) -> Bool {
  b.top() != 0 and @equals(a.top() * b.bottom(), a.bottom() * b.top())
}

pub spec fn Ratio.is_power(self, base: Ratio, exponent: Int) -> Bool {
  top = big.power(base.top(), exponent.abs())
  bottom = big.power(base.bottom(), exponent.abs())
  if exponent >= 0 { @equals(top, bottom) } else { top != 0 and @equals(bottom, top) }
}

pub fn Ratio.whole(take n: Integer) -> Ratio {
  claim result.top() == n.value() and result.bottom() == 1

  Ratio { numerator: n, denominator: Integer.from_int(1) }
}

pub fn Ratio.from_int(n: Int) -> Ratio {
  claim result.top() == n and result.bottom() == 1

  Ratio.whole(Integer.from_int(n))
}

pub fn Ratio.fraction(top: Int, bottom: Int) -> Ratio {
  require bottom > 0

  reduced(Integer.from_int(top), Integer.from_int(bottom))
}

fn reduced(top: Integer, bottom: Integer) -> Ratio {
  proved require bottom.value() > 0
  claim result.equals(top.value(), bottom.value())
  claim result.top().abs() <= top.value().abs() and result.bottom() <= bottom.value()

  common = top.magnitude.gcd(bottom.magnitude).to_integer()
  Ratio { numerator: exact_quotient(top, common), denominator: exact_quotient(bottom, common) }
}

// The library's gcd isn't proved, so this checks that it divides.
fn exact_quotient(n: Integer, factor: Integer) -> Integer {
  claim result.value() * factor.value() == n.value()
  claim result.value().abs() <= n.value().abs()

  division = n.div_rem_floor(factor) else panic("a denominator's factor isn't 0")
  if not division.remainder.is_zero() { panic("a common factor leaves no remainder") }
  division.quotient
}

pub fn Ratio.is_zero(self) -> Bool { @numerator.is_zero() }
pub fn Ratio.is_negative(self) -> Bool { @numerator.negative }
pub fn Ratio.is_whole(self) -> Bool { @denominator.to_int() == 1 }

pub fn Ratio.is_less(self, other: Ratio) -> Bool { @plus(other.negated()).is_negative() }

// The size of the longer of a fraction's two parts.
pub spec fn bits_of(top: Int, bottom: Int) -> Int {
  max(big.bit_size(top.abs()), big.bit_size(bottom))
}

// The size of a sum or a difference before it's reduced, or a little more.
pub spec fn bits_to_add(a: Ratio, b: Ratio) -> Int {
  bits_of(a.top().abs() * b.bottom() + b.top().abs() * a.bottom(), a.bottom() * b.bottom())
}

proof fn smaller_has_fewer_bits(small: Ratio, top: Int, bottom: Int) {
  require small.top().abs() <= top.abs(), small.bottom() <= bottom
  claim bits_of(small.top(), small.bottom()) <= bits_of(top, bottom)

  big.bit_size_is_monotonic(small.top().abs(), top.abs())
  big.bit_size_is_monotonic(small.bottom(), bottom)
}

pub fn Ratio.bit_length(self) -> Int {
  claim result == bits_of(@top(), @bottom())

  max(@numerator.magnitude.bit_length(), @denominator.magnitude.bit_length())
}

pub fn Ratio.negated(self) -> Ratio {
  claim result.is_negation(self)

  Ratio { numerator: @numerator.neg(), denominator: @denominator }
}

pub fn Ratio.plus(self, other: Ratio) -> Ratio {
  claim result.is_sum(self, other)
  claim bits_of(result.top(), result.bottom()) <= bits_to_add(self, other) by {
    smaller_has_fewer_bits(
      result,
      @top().abs() * other.bottom() + other.top().abs() * @bottom(),
      @bottom() * other.bottom(),
    )
  }

  top = @numerator.mul(other.denominator).add(other.numerator.mul(@denominator))
  reduced(top, @denominator.mul(other.denominator))
}

pub fn Ratio.times(self, other: Ratio) -> Ratio {
  claim result.is_product(self, other)

  reduced(@numerator.mul(other.numerator), @denominator.mul(other.denominator))
}

pub fn Ratio.over(self, divisor: Ratio) -> Ratio? {
  claim (result is none) == (divisor.top() == 0)
  claim if result is some(quotient) { quotient.is_quotient(self, divisor) }

  if divisor.is_zero() { return none }
  top = @numerator.mul(divisor.denominator)
  bottom = @denominator.mul(divisor.numerator)
  if divisor.is_negative() { reduced(top.neg(), bottom.neg()) } else { reduced(top, bottom) }
}

// Returns none for a negative power of 0. The result grows with `exponent`, so limit that first.
pub fn Ratio.power(self, exponent: Int) -> Ratio? {
  claim (result is none) == (@top() == 0 and exponent < 0)
  claim if result is some(power) { power.is_power(self, exponent) }

  count = Size(exponent.abs())
  proof power_is_zero(@top(), count)
  raised = Ratio { numerator: @numerator.pow(count), denominator: @denominator.pow(count) }
  if exponent < 0 { Ratio.from_int(1).over(raised) } else { raised }
}

proof fn power_is_zero(base: Int, exponent: Int) {
  claim (big.power(base, exponent) == 0) == (base == 0 and exponent > 0)
}

// Up is toward larger numbers, even below zero. For `nearest`, a half goes away from zero.
pub type Direction = up | down | nearest

// Whether `whole` is what top / bottom rounds to, where `bottom` is positive. Only one number is.
spec fn is_rounded(whole: Int, top: Int, bottom: Int, direction: Direction) -> Bool {
  excess = whole * bottom - top
  match direction {
    :up => 0 <= excess < bottom
    :down => -bottom < excess <= 0
    :nearest if top >= 0 => -bottom < 2 * excess <= bottom
    :nearest => -bottom <= 2 * excess < bottom
  }
}

pub fn Ratio.rounded(self, direction: Direction) -> Integer {
  claim is_rounded(result.value(), @top(), @bottom(), direction)

  mode: Round = match direction {
    :up => :ceiling
    :down => :floor
    :nearest => :half_up
  }

  @numerator.div_rounded(@denominator, mode) else panic("a denominator isn't 0")
}

// Whether this is a whole count of steps, and that count is `number` / `step`, rounded.
pub spec fn Ratio.is_rounding(self, number: Ratio, step: Ratio, direction: Direction) -> Bool {
  any steps: Ratio {
    steps.is_quotient(number, step) and any count: Integer {
      is_rounded(count.value(), steps.top(), steps.bottom(), direction)
        and @equals(count.value() * step.top(), step.bottom())
    }
  }
}

// Rounds to a multiple of `step`, unless that's 0.
pub fn Ratio.rounded_to(self, step: Ratio, direction: Direction) -> Ratio? {
  claim (result is none) == (step.top() == 0)
  claim if result is some(multiple) { multiple.is_rounding(self, step, direction) }
  claim if result is some(multiple) and @top() <= 0 { multiple.top() <= 0 }

  steps = try @over(step)
  count = steps.rounded(direction)
  prove if @top() <= 0 and step.top() > 0 { steps.top() <= 0 }
  prove if @top() <= 0 and step.top() < 0 { steps.top() >= 0 }
  prove if @top() <= 0 { count.value() * step.top() <= 0 }
  Ratio.whole(count).times(step)
}
