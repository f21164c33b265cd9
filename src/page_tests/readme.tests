// The examples in README.md, and those of its limits that belong to no other topic.
import ../helpers { answer, margins }

test "the garden fence" {
  expect margins("length = 14 m + 60 cm | panels = length / 180 cm, rounded up") == "14.6 m | 9"
}

test "the README's first page, and what it says that you can write" {
  page = """
    length = 14 m + 60 cm
    panels = length / 180 cm, rounded up
    posts = panels + 1 for the far end

    panels at $45.50 each
    posts at $12
    Gate: 15% off $120
    total + 20% tax
    """
  expect margins(page) == "14.6 m | 9 | 10 |  | $409.50 | $120 | $102 | $757.80"
  expect answer("3 out of 4 as %") == "75%" and answer("14.6 m in ft") == "≈ 47.9003 ft"
  expect answer("8.1 rounded up") == "9" and answer("2 / 3 rounded to 2 places") == "0.67"
  expect answer("14.6 m rounded down to the nearest 50 cm") == "1,450 cm"
  expect answer("post price = $12 | 3 x post price") == "$36"
}

test "the README's limits on skipped words, names, dates and labels" {
  expect margins("2 x lenght | 5 squared | 5' + 3\" | 500 CHF | A$5 + C$5")
    == "2 | 5 | 8 | 500 | $10"
  expect answer("$5 | Total = sum |  | $9 | total") == "$5"
  expect margins("6/1/2027 | 10-12 posts | 1/2 million | 3 T-posts | 10% off 20% off $100")
    == "≈ 0.0030 | -2 | 0.0000005 | error: no value after - | $82"
  expect answer("posts = 9 | posts second row") == "9 s"
  expect answer("Kitchen, less deposit: $100") == "$100"
}

test "the limits for negative discounts and near misses" {
  expect margins("(5% - 15%) off $100 | cut = -10% | cut off $100 | $120 / 50% off")
    == "$110 | -10% | $110 | $240"
  expect answer("n = 5 | n million") == "5"
}

test "the README's example of previous" {
  page = "14 m + 60 cm | previous / 180 cm | previous rounded up | previous at $45.50 each"
  expect answer("{page} | 10% of previous, for the tip") == "$40.95"
}
