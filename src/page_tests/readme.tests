// The examples in README.md, and those of its limits that belong to no other topic.
import ../helpers { answer, margins }

test "the garden fence" {
  expect margins("length = 14 m + 60 cm | panels = length / 180 cm, rounded up") == "14.6 m | 9"
}

test "the README's first page, and what it says that you can write" {
  page = """
    length = 14 m + 60 cm
    panels = length / 180 cm, rounded up
    posts = panels + 1 for the far end

    panels at $45.50 each
    posts at $12
    Gate: 15% off $120
    total + 20% tax
    """
  expect margins(page) == "14.6 m | 9 | 10 |  | $409.50 | $120 | $102 | $757.80"
  expect answer("14 m + 3 kg") == "error: can't add a length and a weight"
  expect answer("3 out of 4 as %") == "75%" and answer("14.6 m in ft") == "≈ 47.9003 ft"
  expect answer("8.1 rounded up") == "9" and answer("2 / 3 rounded to 2 places") == "0.67"
  expect answer("14.6 m rounded down to the nearest 50 cm") == "1,450 cm"
  expect answer("post price = $12 | 3 x post price") == "$36"
}

test "the README's limits on skipped words, names, dates and labels" {
  expect margins("2 x lenght | 5 squared | 5' + 3\" | 500 CHF | A$5 + C$5")
    == "2 | 5 | 8 | 500 | $10"
  expect answer("$5 | Total = sum |  | $9 | total") == "$5"
  expect margins("6/1/2027 | 10-12 posts | 1/2 million | 3 T-posts | 10% off 20% off $100")
    == "≈ 0.0030 | -2 | 0.0000005 | error: no value after - | $82"
  expect answer("posts = 9 | posts second row") == "9 s"
  expect answer("Kitchen, less deposit: $100") == "$100"
}

test "the README's limits on negative discounts, and on a name before million" {
  expect margins("(5% - 15%) off $100 | cut = -10% | cut off $100 | $120 / 50% off")
    == "$110 | -10% | $110 | $240"
  expect answer("n = 5 | n million") == "5"
}

test "the README's example of previous" {
  page = "14 m + 60 cm | previous / 180 cm | previous rounded up | previous at $45.50 each"
  expect answer("{page} | 10% of previous, for the tip") == "$40.95"
}

test "the README's limits on words for counts, and on operators that reach across words" {
  expect margins("[2 + 3] x 4 | two posts at $12 | half of $100 | $12 each x10")
    == "14 | $12 | $100 | $12"
  expect margins("2 dozen eggs at $0.30 | 2000 bricks at $600 per thousand") == "$0.60 | $1,200,000"
  expect margins("18 out of a total of 20 | 20 as a fraction of 50 | $100 and VAT at 20%")
    == "360 | 1,000 | $20"
  expect answer("10 ft x 10 ft x 4 in deep") == "400 ft²"
  expect answer("$120 | $500 less previous paid") == "$500"
}

test "the README's limits on numbers and units" {
  expect margins("USD12.50 | USD120 | 1.8mx1.8m | USD 12.50 | 10-pack x 3")
    == "50 |  | 8 m | $12.50 | 7"
  expect margins("600 bricks / 60 bricks per hour | 600 bricks / (60 bricks per hour)")
    == "10/h | 10 h"
  expect answer("$10,000 x (1 + 4.35%/365)^(365 x 5)")
    == "error: too many digits to work out exactly"
}

test "the README's limits on names" {
  expect answer("gate = $120 | Ask Bob to paint the gate | total") == "$240"
  expect answer("gate = $120 | // Ask Bob to paint the gate | total") == "$120"
  expect answer("year = 2027 | $1200 per year") == "≈ $0.59"
  expect answer("my share = $10 | our share = $30 | my share") == "$30"
  expect answer("Min. price = $5 | Max. price = $9 | Min. price") == "$9"
  expect answer("2nd coat = 2 L | Price (each) = $12 | 2nd coat x Price (each)") == ""
  expect answer("Bob's fee = $5 | Bob’s fee") == ""
}

test "the README's limits on what a total counts" {
  for (line, total) in [
    ("- $20 discount", "$120"),
    ("Ask whether they do 10% off for cash", "$90"),
    ("total x 120%", "$220"),
    ("plus 20% VAT:", "$100"),
    ("Gate $120 :)", "$100"),
    ("Less 10% discount: for cash", "$100"),
    ("Gate $120. Delivery: $20", "$120"),
    ("Total $150", "$250"),
    ("total ..... => $150", "$250"),
    (" | Subtotal: | Delivery $5", "$5"),
  ] {
    expect answer("$100 | {line} | total") == total
  }

  expect answer("3 m | 2 m | total at $5 per m | $10 | grand total") == "$10"
  expect answer("$100 | gate = $50 + 3 m | grand total") == "$100"
}
