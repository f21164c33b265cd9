// Defining and using names.
import ../helpers {
  answer, check_page, entry, last_line, lines_of, margins, pick, used, without_brackets,
}

test "a name can have several words, and the longest is meant" {
  page = "post = 2 | Post Price = $12 | wall 1 = 3 m | drop-off = $5 | "
  expect answer("{page}post x post price + drop-off") == "$29"
  expect answer("{page}WALL 1 * post") == "6 m"
}

test "words that lead up to a name aren't part of it" {
  expect used("- So the height = 2 m at most") == "- So the [height] [=] [2 m] at most"
  expect answer("For side 2, my height = 2 m | height") == "2 m"
  expect answer("3 + 4 =") == "7"
  expect answer("n = 3 | n² =") == "9"
}

test "a name means its latest value above" {
  expect margins("n | n = 1 | n = n + 1 | n") == " | 1 | 2 | 2"
}

test "a name wins over a unit, except straight after a number" {
  expect answer("days = 4 | $100/days") == "$25"
  expect answer("days = 4 | 2 days x days") == "8 days"
  expect answer("x = 4 | 2x") == "error: no operator between 2 and x"
}

test "a name for a plain number takes a unit" {
  page = """
    n = 5
    $n
    n kg + n m
    n percent of 50
    n in the shed
    h = 2
    n h
    side = 5 m
    side second row
    """
  expect margins(page)
    == "5 | $5 | error: can't add a weight and a length | 2.5 | 5"
      + " | 2 | error: no operator between n and h | 5 m | 5 m"
}

test "what depends on a broken line has no answer" {
  lines = lines_of("a = 1 m | a = 1 m + 1 kg | b = a * 0 | b + 1 / 0 | 2 + 2")
  expect lines[2].outcome == :blocked(1) and lines[3].outcome == :blocked(1)
  expect lines.map(line => line.margin())[2..] == ["", "", "4"]
  expect margins("a = 1 | a = lenght | a") == "1 | error: no value after = | "
}

test "squaring over and over stops with an error" {
  expect lines_of("n = 10{" | n = n * n".repeat(50)}")[14..16].map(line => line.margin())
    == ["error: too many digits to work out exactly", ""]
}

// The _ is where a number goes.
const measured_forms = [
  "[_ kg]", "[_ m²]", "[_ m^2]", "[_ sq ft]", "[_ km/h]", "[_ h a day]", "[_ in]", "[_ ft _ in]",
  "[5 ft _ in]", "[3/_ in]", "[_ percent]", "[_ per cent]", "[_%]", "[$_]", "[£ _]", "[USD _]",
  "[_ €]", "[_¢]", "[$_ per m]", "[$_ million]", "[₽_]", "[_₽]", "[_] (or so) [days]",
  "[_] in the shed", "[_] in total", "[_] [in %]", "[_] posts",
]

// The _ is where one of those goes.
const measured_lines = [
  "Wire _", "[3] [x] _", "[$90] [/] _", "[2 m] [+] _", "Refund [–]_", "[less] _", "[cost] [=] _",
  "[(]_[)] [of] [50]",
]

test "a name for a plain number takes any unit just as that number would" (tenths: u8, line: u8) {
  number = "{tenths / 10}.{tenths % 10}"
  for form in measured_forms {
    text = pick(measured_lines, line).replace("_", form)
    plainly = answer(without_brackets(text).replace("_", number))
    for name in ["n", "post count"] {
      check_page([
        entry("[{name}] [=] [{number}]", answer(number)),
        entry(text.replace("_", name), plainly),
      ])
    }
  }
}

test "a unit never gets an answer out of a name that's broken" (line: u8) {
  for form in measured_forms {
    for around in [pick(measured_lines, line), "9 rounded to _"] {
      text = without_brackets(around.replace("_", form)).replace("_", "n")
      expect last_line("n = 5 | n = 1 / 0 | {text}").outcome is :blocked(_) | :error(_)
    }
  }

  for price in [
    "3 x $n",
    "$90 / $n",
    "Refund -$n",
    "n kg + 1 kg",
    "Gate $n, note: ask",
    "Gate n dollars, note: ask",
  ] {
    expect last_line("n = 1 / 0 | {price}").outcome == :blocked(0)
  }

  expect answer("n = 1 / 0 | Gate $n, delivery: $20") == "error: $n would be left out"
}

test "a quantity begins with its first name, whatever its other words could mean" {
  expect last_line("a = 1 / 0 | b = 1 / 0 | a ft b in").outcome == :blocked(0)
  expect last_line("rate = 2 | usd rate = 1 / 0 | usd rate kg").outcome == :blocked(1)
  expect answer("rate = 2 | usd rate = 3 | usd rate kg") == "3 kg"
}

test "only a name for a plain number takes a unit, and no name is taken for one" {
  check_page([
    entry("[n] [=] [5]", "5"),
    entry("[side] [=] [2 m]", "2 m"),
    entry("[second row] [=] [3]", "3"),
    entry("[ft] [=] [4]", "4"),
    entry("$[side] kg", "2 m"),
    entry("₽[side] (or so) days", "2 m"),
    entry("[n] [second row]", "error: no operator between n and second row"),
    entry("[n] sq [ft]", "error: no operator between n and ft"),
    entry("[$n][/][ft]", "$1.25"),
  ])
}

test "a name that's divided by a quantity, or divides as a percentage, makes no fraction" {
  expect margins("n = 5 | n/2 m | n/10% | 100/n% | n/n%") == "5 | 2.5/m | 50 | 2,000 | 100"
}
