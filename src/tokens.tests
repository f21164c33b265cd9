// Numbers are in angle brackets.
fn spelled(line: Str) -> Text {
  split(line)
    .map(token => if token.kind is :number { "<{token.text}>" } else { token.text })
    .join(" ")
}

test "words, numbers and symbols" {
  expect spelled("Length = 14m + 60 cm") == "length = <14> m + <60> cm"
  expect spelled("Zoë's wall_2 costs €5.50.") == "zoë's wall_2 costs € <5.50> ."
  expect spelled("Zoe\u{308}\u{a0}m²") == "zoë m ^2"
}

test "a comma joins only thousands" {
  expect spelled("1,200,300.5") == "<1,200,300.5>"
  expect spelled("1,5 1,2345 0,500 1234,567") == "<1> , <5> <1> , <2345> <0> , <500> <1234> , <567>"
}

test "a point begins a number unless it ends a sentence" {
  expect spelled(".5 + (.25)") == "<.5> + ( <.25> )"
  expect spelled("approx.5 so...5") == "approx . <5> so . . . <5>"
}

test "dates, times of day and labels are words" {
  expect spelled("2027-01-06 9:30 10:30:15 #8") == "2027-01-06 9:30 10:30:15 #8"
  expect spelled("2027-01-065") == "<2027> - <01> - <065>"
}

test "x between numbers is a word by itself" { expect spelled("2x4 x4") == "<2> x <4> x <4>" }

test "a comment is left out" { expect spelled("6 / 2 // or 7") == "<6> / <2>" }

test "tokens are in order, and only spaces are between them" (line: Text) {
  var end: Size = 0
  for token in split(line) {
    expect end <= token.start < token.end
    expect unicode.trim(line[end..token.start]).is_empty()
    end = token.end
  }

  rest = unicode.trim(line[end..])
  expect rest.is_empty() or rest.starts_with("//")
}
