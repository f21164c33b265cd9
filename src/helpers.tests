// What the tests of whole pages share. A page's lines are written with bars between them, as in
// "$5 |  | total", which has a blank line. A long one may be set out a line at a time instead.
// Brackets go around what the arithmetic uses.
import ./line { Line }
import ./ratio { Ratio }
import ./sheet { work_out }

pub fn lines_of(page: Str) -> List<Line> { work_out(page.replace(" | ", "\n")) }

pub fn last_line(page: Str) -> Line { lines_of(page).last() else panic("a page has a line") }

// These have bars between them too.
pub fn margins(page: Str) -> Text { lines_of(page).map(line => line.margin()).join(" | ") }

// The margin beside the last line.
pub fn answer(page: Str) -> Text { last_line(page).margin() }

// The last line, with its brackets.
pub fn used(page: Str) -> Text { with_marks_in_brackets(last_line(page)) }

pub fn all_used(page: Str) -> List<Text> {
  lines_of(page).map(line => with_marks_in_brackets(line))
}

pub fn with_marks_in_brackets(line: Line) -> Text {
  var text = "", end: Size = 0
  for mark in line.marks {
    text.add("{line.text[end..mark.start]}[{line.text[mark.start..mark.end]}]")
    end = mark.end
  }

  text + line.text[end..]
}

pub fn without_brackets(text: Str) -> Text { text.replace("[", "").replace("]", "") }

// A line, with its brackets, and the answer beside it.
pub data Entry { text: Text, answer: Text }

pub fn entry(text: Str, margin: Str = "") -> Entry { Entry { text, answer: margin } }

pub fn check_page(entries: [Entry]) {
  for at, line in lines_of(entries.map(one => without_brackets(one.text)).join(" | ")) {
    expect entry(with_marks_in_brackets(line), line.margin()) == entries[at]
  }
}

pub fn might_be_cost(line: Int) -> Text { "error: line {line} might be a cost, but isn't money" }

// Lets a generated number choose.
pub fn pick(choices: [Str], choice: u8) -> Str { choices[choice % choices.size] }

pub data Pick { word: u8, touches_next: Bool }

pub fn jumble(words: [Str], picks: [Pick]) -> Text {
  picks.map(one => "{pick(words, one.word)}{if one.touches_next { "" } else { " " }}").join("")
}

pub type Words = List<u8> where it.size <= 4

// What a line with these words in its middle comes to, below `sale = 15%` and a price of $500. Any
// parenthesis that the words leave open is closed. This is none if the line isn't money, as
// `15% off total of at $120` isn't, since it multiplies two prices.
pub fn bill(start: Str, choices: [Str], words: Words, end: Str) -> Ratio? {
  middle = words.map(word => pick(choices, word)).join(" ")
  line = "{start} {middle} {end}{")".repeat(middle.count("("))}"
  :answer(answer) = last_line("sale = 15% |  | $500 | {line}").outcome else return none
  if answer.units.is_money() { answer.base } else { none }
}

// The whole estimate in README.md.
pub const fence = """
  post price = $12
  budget = $1,500
  # Materials
  10 x post price
  gate = $180
  total + 10% waste
  # Labour
  2 days at $200 per day
  total / 2
  Tip: 5% of total
  # Summary
  Grand total:
  plus 20% VAT
  Less deposit: $100
  total
  grand total
  budget - grand total
  """
