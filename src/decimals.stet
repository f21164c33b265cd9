// Reads and writes numbers as decimals.
import big { Integer, Nat }
import ./ratio { Ratio }

// `9^9^9`, or forty lines that each square the last, would never finish. So a number may have this
// many digits above its fraction bar, and as many below.
pub const max_digits = 10_000
pub const max_bits = 33_220  // log2(10^max_digits), rounded up

// A number that would lose most of its digits to rounding is shown with this many instead.
const min_significant_digits = 3

pub fn power_of_ten(exponent: Size) -> Integer { Integer.from_int(10).pow(exponent) }

// Reads digits with any commas and a decimal point, such as 1,200.50. Returns none if it's too
// long.
pub fn parse(written: Str) -> Ratio? {
  plain = written.replace(",", "")
  (whole, fraction) = plain.cut('.')
  places = fraction else ""
  digits = try Nat.parse_decimal("{whole}{places}", max_digits)
  Ratio.whole(digits.to_integer()).over(Ratio.whole(power_of_ten(places.size)))
}

// A number is written in full if `exact_places` can hold it, and otherwise to `rounded_places`.
pub data Format { exact_places: Size, rounded_places: Size, shows_cents: Bool }

pub const ordinary = Format { exact_places: 20, rounded_places: 4, shows_cents: false }
pub const money = Format { exact_places: 4, rounded_places: 2, shows_cents: true }

// The sign is apart from the digits, since a currency's symbol goes between them.
pub data Written { is_negative: Bool, digits: Text, is_exact: Bool }

pub fn write(number: Ratio, format: Format) -> Written {
  fits = shifted(number, format.exact_places).is_whole()
  places = if fits { format.exact_places } else { places_to_round_to(number, format) }
  scaled = shifted(number, places)
  is_exact = scaled.is_whole()
  digits = scaled.rounded(:nearest).magnitude.decimal().pad_start(places + 1, '0')
  point = digits.size - places

  var fraction = copy digits[point..]
  while is_exact and fraction.ends_with("0") { _ = fraction.pop() }
  if format.shows_cents and fraction.size == 1 { fraction.add("0") }

  whole = digits[..point].with_commas()
  Written {
    is_negative: number.is_negative(),
    digits: if fraction.is_empty() { whole } else { "{whole}.{fraction}" },
    is_exact,
  }
}

fn shifted(number: Ratio, places: Size) -> Ratio { number.times(Ratio.whole(power_of_ten(places))) }

fn places_to_round_to(number: Ratio, format: Format) -> Size {
  // This is 0 from 1 upward, 1 for 0.5, 2 for 0.05 and so on.
  inverse =
    number.denominator.magnitude.div_rem(number.numerator.magnitude) else panic("0 is exact")
  first_place = if inverse.quotient.is_zero() { 0 } else { inverse.quotient.decimal().size }
  if first_place <= format.rounded_places - 1 { return format.rounded_places }
  first_place + min_significant_digits - 1
}
