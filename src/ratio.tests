fn fraction(top: Int, bottom: Int) -> Ratio { Ratio.fraction(top, bottom) }

test "a tenth and two tenths are three tenths" {
  expect fraction(1, 10).plus(fraction(2, 10)) == fraction(3, 10)
}

test "a third of one, three times, is one" {
  expect fraction(1, 3).times(Ratio.from_int(3)) == Ratio.from_int(1)
}

test "dividing keeps the sign on top, and refuses zero" {
  expect fraction(1, 2).over(fraction(-3, 4)) == fraction(-2, 3)
  expect fraction(1, 2).over(fraction(0, 4)) is none
}

test "a power may be negative or zero, but zero has no negative power" {
  expect fraction(-2, 3).power(3) == fraction(-8, 27)
  expect fraction(-2, 3).power(-3) == fraction(-27, 8)
  expect fraction(2, 3).power(0) == fraction(1, 1)
  expect fraction(0, 1).power(-1) is none
}

test "rounding, with ties and below zero" {
  for (tenths, up, down, nearest) in [
    (81, 9, 8, 8),
    (80, 8, 8, 8),
    (25, 3, 2, 3),
    (-25, -2, -3, -3),
  ] {
    expect fraction(tenths, 10).rounded(:up).to_int() == up
    expect fraction(tenths, 10).rounded(:down).to_int() == down
    expect fraction(tenths, 10).rounded(:nearest).to_int() == nearest
  }
}

test "equal values compare equal, however they were reached" (a: i16, b: u8, c: i16, d: u8) {
  (x, y) = (fraction(a, Int(b) + 1), fraction(c, Int(d) + 1))
  expect x.plus(y).plus(y.negated()) == x
  expect y.is_zero() or x.times(y).over(y) == x
}
