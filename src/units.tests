fn per(above: Unit, below: Unit, power: Int = 1) -> Units {
  Units { factors: [Factor { unit: above, power: 1 }, Factor { unit: below, power: -power }] }
}

fn how_many(small: Units, large: Units) -> Ratio? { large.scale().over(small.scale()) }

test "the units fit together as their definitions say" {
  definitions: List<(Int, Units, Unit)> = [
    (10, Units.of(:millimetre), :centimetre),
    (100, Units.of(:centimetre), :metre),
    (1000, Units.of(:metre), :kilometre),
    (12, Units.of(:inch), :foot),
    (3, Units.of(:foot), :yard),
    (1760, Units.of(:yard), :mile),
    (10_000, Units.of(:metre, 2), :hectare),
    (4840, Units.of(:yard, 2), :acre),
    (1, Units.of(:centimetre, 3), :millilitre),
    (1000, Units.of(:millilitre), :litre),
    (231, Units.of(:inch, 3), :gallon),
    (1000, Units.of(:milligram), :gram),
    (1000, Units.of(:gram), :kilogram),
    (1000, Units.of(:kilogram), :tonne),
    (16, Units.of(:ounce), :pound),
    (60, Units.of(:second), :minute),
    (60, Units.of(:minute), :hour),
    (24, Units.of(:hour), :day),
    (7, Units.of(:day), :week),
    (12, Units.of(:month), :year),
    (8766, Units.of(:hour), :year),
  ]
  for (count, small, large) in definitions {
    expect small.is_same_kind(Units.of(large))
    expect how_many(small, Units.of(large)) == Ratio.from_int(count)
  }

  expect how_many(Units.of(:centimetre), Units.of(:inch)) == Ratio.fraction(254, 100)
  expect how_many(Units.of(:kilogram), Units.of(:pound)) == Ratio.fraction(45_359_237, 100_000_000)
}

test "a unit has several spellings" {
  for word in ["m", "metre", "metres", "meter", "meters"] { expect Unit.spelled(word) == :metre }
  expect Unit.spelled("ml") == :millilitre and Unit.spelled("€") == :euro
  expect Unit.spelled("ms") is none and Unit.spelled("posts") is none
}

test "products are shown in the units that a person would expect" {
  expect Units.of(:metre).times(Units.of(:centimetre)).label("2") == "2 m²"
  expect Units.of(:metre).times(Units.of(:centimetre, -1)).label("2") == "2"
  expect Units.of(:metre, 3).times(per(:dollar, :litre)).label("2") == "$2"
  expect Units.of(:dollar).times(Units.of(:metre, -2)).label("2") == "$2/m²"
  expect Units.of(:day).times(per(:hour, :day)).label("2") == "2 h"
  expect Units.of(:week).times(per(:hour, :day)).label("2") == "2 h"
  expect per(:hour, :day).times(Units.of(:week)).label("2") == "2 h"
  expect Units.of(:day).label("2") == "2 days" and Units.of(:day).label("1") == "1 day"
}

data SmallFactor { unit: Unit, power: i8 }

fn product_of(factors: [SmallFactor]) -> Units {
  Units { factors: factors.map(factor => Factor { unit: factor.unit, power: factor.power % 4 }) }
}

test "a product measures what its two sides do together" (
  a: List<SmallFactor>,
  b: List<SmallFactor>,
) {
  (left, right) = (product_of(a), product_of(b))
  for dimension in Dimension.all {
    expect left.times(right).power_of(dimension)
      == left.power_of(dimension) + right.power_of(dimension)
  }
}
