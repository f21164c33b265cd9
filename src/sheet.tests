fn margins(page: Str) -> List<Text> { Sheet.of(page).lines.map(line => line.margin()) }

// The margin beside the last line.
fn answer(page: Str) -> Text { margins(page).last() else panic("a page has a line") }

test "decimal arithmetic is exact" {
  expect answer("0.1 + 0.2") == "0.3"
  expect answer("1 / 3 * 3") == "1"
  expect answer("1 / 3") == "≈ 0.3333"
  expect answer("99,999,999,999,999,999,999 + 0.01") == "99,999,999,999,999,999,999.01"
  expect answer("2.5k + 1 million") == "1,002,500"
}

test "operators bind as they do on paper" {
  expect answer("2 + 3 * 4") == "14"
  expect answer("(2 + 3) × 4") == "20"
  expect answer("10 - 3 - 2") == "5"
  expect answer("24 ÷ 4 / 2") == "3"
  expect answer("2^3^2") == "512"
  expect answer("-2^2") == "-4"
  expect answer("2^-1 * 3 − -1") == "2.5"
}

test "the arithmetic is picked out of a sentence" {
  expect answer("We need 3 boxes plus about 4 more, on the 2nd at 9:30.") == "7"
  expect answer("12 cakes divided by our 4 guests") == "3"
  expect answer("3 posts at 12 each and another 4 for nails") == "40"
  expect answer("2x4 less 1") == "7"
  expect answer("3 out of 4") == "0.75"
  expect answer("2 x -3") == "-6"
  expect answer("the low was -3") == "-3"
  expect answer("Plus 5 for delivery") == "5"
}

test "a line with no value is just prose" {
  expect margins("\nNuts + bolts :-) and so on\n// 1 + 1") == ["", "", ""]
}

test "a line whose values don't join up is an error, and not a guess" {
  expect answer("room 12 costs 40") == "error: no operator between 12 and 40"
  expect answer("12 per post for 5 posts") == "error: no operator between 12 and 5"
  expect answer("2 (3 + 4)") == "error: no operator between 2 and ("
  expect answer("2 * lenght") == "error: no value after *"
  expect answer("2 divided by lenght") == "error: no value after divided by"
  expect answer("lenght - 3") == "error: no value before -"
  expect answer("lenght-3") == "error: no value before -"
  expect answer("1 + lenght + 3") == "error: no value before +"
  expect answer("(1 + 2") == "error: ( is never closed"
  expect answer("1 + 2)") == "error: ) closes nothing"
}

test "arithmetic that can't be done is an error" {
  expect answer("1 / (2 - 2)") == "error: can't divide by zero"
  expect answer("2^0.5") == "error: a power has to be a whole number"
  expect answer("9^9^9") == "error: too many digits to work out exactly"
  expect answer("9".repeat(10_001)) == "error: too many digits to work out exactly"
}

test "parentheses can nest to any depth" {
  expect answer("{"(1 + ".repeat(20_000)}1{")".repeat(20_000)}") == "20,001"
}

// The line, with what the arithmetic uses in brackets.
fn used(page: Str) -> Text {
  sheet = Sheet.of(page)
  line = sheet.lines.last() else panic("a page has a line")
  var text = "", end: Size = 0
  for mark in line.marks {
    text.add("{line.text[end..mark.start]}[{line.text[mark.start..mark.end]}]")
    end = mark.end
  }

  text + line.text[end..]
}

test "an everyday word is used only where it joins two values" {
  expect used("3 posts at the shop and a gate at 5") == "[3] posts at the shop and a gate [at] [5]"
  expect used("at 3 and 4 per gate") == "at [3] [and] [4] per gate"
}

test "headings, labels and list markers are prose" {
  expect used("# Phase 2 + 3") == "# Phase 2 + 3"
  expect used("Note: room 12: 40 + 2") == "Note: room 12: [40] [+] [2]"
  expect used("1. posts 40") == "1. posts [40]"
  expect used("2) 40 + 2") == "2) [40] [+] [2]"
  expect used("  - 3 posts") == "  - [3] posts"
  expect answer("- 3") == "-3"
    and answer("-3 posts") == "-3"
    and answer("refund: - 3 posts") == "-3"
}

test "hyphens and asides are prose" {
  expect used("3 well-made and/or drop-in posts") == "[3] well-made and/or drop-in posts"
  expect used("(3 (nuts + (small) bolts) + 4)") == "[(][3] (nuts + (small) bolts) [+] [4][)]"
  expect answer("2 * (lenght)") == "error: no value after *"
}
