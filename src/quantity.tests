import ./units { Unit }

fn plain(n: Int) -> Quantity { Quantity.of(Ratio.from_int(n)) }
fn of(n: Int, unit: Unit) -> Quantity { Quantity.of(Ratio.from_int(n), Units.of(unit)) }

test "units are carried through the arithmetic" {
  length = of(14, :metre).plus(of(60, :centimetre))
  expect length.shown() == "14.6 m"
  expect length.over(of(180, :centimetre)).shown() == "≈ 8.1111"
  expect length.times(of(50, :centimetre)).shown() == "7.3 m²"
  expect length.converted(Units.of(:centimetre)).shown() == "1,460 cm"
  expect of(5, :dollar).minus(of(8, :dollar)).over(plain(2)).shown() == "-$1.50"
  expect of(3, :metre).raised(plain(2)).shown() == "9 m²"
}

test "a percentage is a fraction in a product, and stays one when it's shared out" {
  expect of(10, :percent).times(of(50, :dollar)).shown() == "$5"
  expect of(10, :percent).times(of(50, :percent)).shown() == "5%"
  expect of(10, :percent).over(plain(4)).shown() == "2.5%"
  expect plain(2).converted(Units.of(:percent)).shown() == "200%"
}

test "rounding is in the units that are shown, or in the step's" {
  length = of(1460, :centimetre).converted(Units.of(:metre))
  expect length.rounded(:up, plain(1)).shown() == "15 m"
  expect length.rounded(:down, of(25, :centimetre)).shown() == "1,450 cm"
  expect length.rounded(:up, of(1, :gram)) fails :cannot_convert(_, _)
  expect length.rounded(:up, plain(0)) fails :divided_by_zero
}

// The kinds are written out here, apart from the table that the code reads.
const kinds: List<List<Unit>> = [
  [:millimetre, :centimetre, :metre, :kilometre, :inch, :foot, :yard, :mile],
  [:hectare, :acre],
  [:millilitre, :litre, :gallon],
  [:milligram, :gram, :kilogram, :tonne, :ounce, :pound],
  [:second, :minute, :hour, :day, :week, :month, :year],
  [:dollar],
  [:euro],
  [:sterling],
  [:yen],
  [:rupee],
  [:korean_won],
  [:percent],
]

test "two units add just when they're of one kind" {
  for a in Unit.all {
    expect of(1, a).plus(plain(1)) fails :cannot_add(_, _)
    for b in Unit.all {
      if kinds.any(kind => kind.has(a) and kind.has(b)) {
        expect of(1, a).plus(of(1, b)).minus(of(1, b)) == of(1, a)
      } else {
        expect of(1, a).plus(of(1, b)) fails :cannot_add(_, _)
        expect of(1, a).minus(of(1, b)) fails :cannot_subtract(_, _)
      }
    }
  }
}

test "a power that's too large is refused before it's started" {
  expect plain(9).raised(plain(387_420_489)) fails :too_large
  expect plain(9).raised(plain(Int.min_value())) fails :too_large
  expect of(1, :metre).raised(plain(1_000_000)) fails :too_large
  expect plain(-1).raised(plain(1_000_000_001)) == plain(-1)
  expect plain(0).raised(plain(-1)) fails :divided_by_zero
  expect plain(2).raised(of(2, :metre)) fails :bad_exponent
}
