fn shown(top: Int, bottom: Int, format: Format = ordinary) -> Text {
  written = write(Ratio.fraction(top, bottom), format)
  mark = if written.is_exact { "" } else { "~" }
  sign = if written.is_negative { "-" } else { "" }
  "{mark}{sign}{written.digits}"
}

test "decimals are read exactly" {
  expect parse("0.1") == Ratio.fraction(1, 10)
  expect parse(".25") == Ratio.fraction(1, 4)
  expect parse("1,200.50") == Ratio.fraction(2401, 2)
  expect parse("9".repeat(max_digits)) is some(largest) and largest.bit_length() == max_bits
  expect parse("9".repeat(max_digits + 1)) is none
}

test "a number that ends is written in full" {
  expect shown(0, 1) == "0"
  expect shown(-1_234_500, 1) == "-1,234,500"
  expect shown(3, 10) == "0.3"
  expect shown(1, 1 << 20) == "0.00000095367431640625"
}

test "a number that doesn't end is rounded, and says so" {
  expect shown(73, 9) == "~8.1111"
  expect shown(-2, 3) == "~-0.6667"
  expect shown(2_999_999, 3_000_000) == "~1.0000"
  expect shown(1, 3_000_000) == "~0.000000333"
}

test "money shows cents" {
  expect shown(5, 1, money) == "5"
  expect shown(9, 2, money) == "4.50"
  expect shown(1, 8, money) == "0.125"
  expect shown(10, 3, money) == "~3.33"
  expect shown(1, 300, money) == "~0.00333"
  expect shown(1, 15_625, money) == "0.000064"
}

test "what's written is the number just when it's called exact" (
  top: u32,
  bottom: u16,
  is_money: Bool,
) {
  number = Ratio.fraction(top, Int(bottom) + 1)
  written = write(number, if is_money { money } else { ordinary })
  read_back = parse(written.digits) else panic("it should be a number")
  expect (read_back == number) == written.is_exact
  expect read_back.is_zero() == number.is_zero()

  // It's never off by more than half a hundredth.
  error = read_back.plus(number.negated()).times(Ratio.from_int(200))
  expect error.numerator.magnitude.compare(error.denominator.magnitude) <= 0
}
