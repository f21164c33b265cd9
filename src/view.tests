// A Session runs the view with no terminal.
import system { FakeDisk }
import extra/tui { Frame }
import ./helpers { fence }

with Fs, Disk = FakeDisk.new()

const up = "\x1b[A"
const down = "\x1b[B"
const left = "\x1b[D"
const home = "\x1b[H"
const backspace = "\x7f"

type Screen { app: App, session: ui.Session }

fn Screen.new(text: Str = "", size: (Int, Int) = (60, 8)) -> Screen {
  Screen {
    app: App { document: Document.new("{text}\n"), file_name: "page.txt" },
    session: ui.Session.new(size),
  }
}

fn Screen.press(edit self, keys: Str) -> Frame {
  @session.send_keys(keys)
  @session.render((edit provider) => with ui.View = edit provider { show(edit @app, "page.txt") })
}

fn rows(frame: Frame) -> List<Text> { frame.text().lines().map(row => copy row.trim_end()) }

test "answers appear down the right edge as the keys are typed" {
  var screen = Screen.new()
  expect rows(screen.press("length = 14 m"))[0].ends_with(" 14 m")
  expect rows(screen.press(" + 60 cm\rpanels = length / 180 cm, rounded up"))[..2] == [
    " length = 14 m + 60 cm                 │             14.6 m",
    " panels = length / 180 cm, rounded up  │                  9",
  ]
}

test "breaking a line takes away the answers that depend on it, and undo brings them back" {
  var screen = Screen.new("side = 2 m + 1 m\nside * 4")
  broken = rows(screen.press("{up}\x1b[F{backspace}kg"))
  expect broken[0].contains("│ error: can't add") and broken[1].ends_with("│")
  expect broken[6] == " Line 1: can't add a length and a weight"
  expect rows(screen.press(down))[6]
    == " Line 2: no answer, since it depends on the error on line 1"
  expect rows(screen.press("\x1a\x1a"))[1].ends_with(" 12 m")
  expect rows(screen.press("\x12\x12"))[1].ends_with("│")
}

// The row below the page, with the cursor on the last line.
fn detail(page: Str) -> Text {
  var screen = Screen.new(page.replace(" | ", "\n"))
  rows(screen.press(""))[6]
}

test "on a line that uses the grand total, the row below names the money that was left out" {
  var screen = Screen.new(fence)
  expect rows(screen.press(""))[6] == " Line 17: $700, leaving out post price, budget"
  expect rows(screen.press(up.repeat(5)))[6] == " Line 12: $750, leaving out post price, budget"
  expect rows(screen.press(down))[6] == " Line 13: $150"
}

test "the row below lists only uncounted money from above, as its name was typed" {
  expect detail(
    "side = 5 m | hire = $9 a day | the Oak www.shop.example Gate = €5 |  | $1 | grand total"
  ) == " Line 6: $1, leaving out Oak Gate"
  expect detail("gate = $4 | net = total | half = total / 2 | latch = $1 | grand total")
    == " Line 5: $4, leaving out half, latch"
  expect detail("gate = $4 | previous + $1 | grand total") == " Line 3: $5"
  expect detail("gate = $4 | due = total + $1 | all = grand total") == " Line 3: $5"
  expect detail("gate = $4 | grand total") == " Line 2: nothing above to total, leaving out gate"
}

test "the row below lists a named share of previous that waits for its block's total" {
  page = "$100 | $20 | previous + 10% of total | total | Gate $200 | fitting = 10% of previous"
  expect detail("{page} | grand total") == " Line 7: $320, leaving out fitting"
}

test "a long list of what was left out is cut off at the edge" {
  expect detail("{"spare post = $1 | ".repeat(9)}$2 | grand total")
    == " Line 11: $2, leaving out spare post, spare post, spare po…"
}

test "just the skipped words are dimmed" {
  var screen = Screen.new("buy 3 oak posts at $12 each, said Zoë on the phone")
  runs = screen.press("").runs()[..2].flat_map(row => row)
  expect runs.filter(run => run.style.dim).flat_map(run => run.text.words().list()).join(" ")
    == "buy oak posts each, said Zoë │ on the phone │"
  expect runs.filter(run => not run.style.dim).flat_map(run => run.text.words().list()).join(" ")
    == "3 at $12 $36"
}

test "less and off are dimmed just where they're skipped" {
  var screen =
    Screen.new("n = 2\nLess deposit: $100\nLess 5% off $20\n$8 at 25% off\n$8 x n off", (60, 9))
  bright = screen.press("")
    .runs()[1..5]
    .map(
      row => row.filter(run => not run.style.dim).flat_map(run => run.text.words().list()).join(" ")
    )
  expect bright == ["Less $100 -$100", "5% off $20 $19", "$8 at 25% off $6", "$8 x n $16"]
}

test "a long line wraps, with its answer beside its end" {
  var screen = Screen.new("{"word ".repeat(8)}1 + 1")
  frame = screen.press("")
  expect rows(frame)[0].ends_with("│") and rows(frame)[1].ends_with(" 2")
  expect frame.cursor == (11, 1) and screen.press(up).cursor == (11, 0)
}

test "Up and Down keep their column across a short line" {
  var screen = Screen.new("123456\n1\n123456")
  expect screen.press("{left}{up}").cursor == (2, 1)
  expect screen.press(up).cursor == (6, 0)
}

test "Enter splits a line, and Backspace joins it again" {
  var screen = Screen.new("1\n23")
  _ = screen.press("{left}\r")
  expect screen.app.document.pad.text == "1\n2\n3"
  _ = screen.press("{backspace}{home}{backspace}")
  expect screen.app.document.pad.text == "123"
}

test "Ctrl-K twice keeps only the line break, as README.md warns, and undo brings the text back" {
  var screen = Screen.new("Gate $120\n2")
  _ = screen.press("{up}{home}\x0b\x0b\x19")
  expect screen.app.document.pad.text == "\n2"
  _ = screen.press("\x1a\x1a\x1a")
  expect screen.app.document.pad.text == "Gate $120\n2"
}

test "a long page scrolls to the cursor" {
  var screen = Screen.new("first\n{"1\n".repeat(50)}total")
  expect rows(screen.press(""))[4].ends_with(" 50")
  expect screen.press("\x1b[5~").cursor == (2, 0)
  expect rows(screen.press("\x1b[1;5H"))[0].starts_with(" first")
}

const sample_keys = [
  "1",
  " + ",
  "m",
  "n = ",
  "total",
  "word word word ",
  "木",
  "e\u{301}",
  "\r",
  "\t",
  backspace,
  up,
  down,
  left,
  home,
  "\x1b[C",
  "\x1b[F",
  "\x1b[3~",
  "\x1b[5~",
  "\x1b[6~",
  "\x1a",
  "\x12",
  "\x0b",
  "\x15",
  "\x19",
  "\x1b[200~2\r\n\t3\u{2028}\x07\r\x1b[201~",
]

type Choices = List<u8> where it.size <= 60

test "whatever is typed, at any size, the cursor is in view" (
  choices: Choices,
  columns: u8,
  height: u8,
) {
  size = (Int(columns % 50), Int(height % 10))
  var screen = Screen.new(size: size)
  for choice in choices {
    frame = screen.press(sample_keys[choice % sample_keys.size])
    expect frame.cursor is not none or size.0 < 4 or size.1 < 4
  }
}

// These could put a CR in the page, which would be loaded as a line break.
const awkward_keys = [
  "\n",
  "\x1b\r",
  "\x16\r",
  "\x1b[13u",
  "\x1b[13;2u",
  "\x1b[200~\r\r\n\x1b[201~",
  " .. => 1",
  "\u{feff}",
]

test "whatever is typed is saved, and opens again as it was" (choices: Choices, has_answers: Bool) {
  _ = Fs.files.swap_remove("page.txt")
  var screen = Screen.new()
  screen.app.document = Document.new(none)
  for choice in choices {
    keys = if choice % 3 == 0 {
      awkward_keys[choice / 3 % awkward_keys.size]
    } else {
      sample_keys[choice % sample_keys.size]
    }

    _ = screen.press(keys)
    expect not screen.app.document.pad.text.has('\r')
  }

  _ = screen.press(if has_answers { "\x14\x13" } else { "\x13" })
  expect not screen.app.document.has_unsaved_changes()
  expect Document.load("page.txt").pad.text == screen.app.document.pad.text
}

test "a key changes nothing else in a page that another program wrote" (text: Text) {
  var screen = Screen.new("\t1\x07\x1b[2J\u{2028}\u{0}{text}")
  opened = copy screen.app.document.pad.text
  _ = screen.press("{left}{up}\x1b[1;5F")
  expect not screen.app.document.has_unsaved_changes()
  _ = screen.press("7")
  expect screen.app.document.pad.text == "{opened}7"
}

test "no typing or editing answers the question about overwriting" (choices: Choices) {
  Fs.files["page.txt"] = copy "theirs\n".bytes
  var screen = Screen.new("1")
  _ = screen.press("2\x13")
  for choice in choices {
    _ = screen.press("{Char(choice % 95 + 32)}{sample_keys[choice % sample_keys.size]}")
    expect screen.app.dialog is some(:confirm_overwrite(_))
    expect Fs.files["page.txt"] == "theirs\n".bytes
  }
}

test "the bar says whether the page is saved, and how" {
  Fs.files["page.txt"] = copy "1\n".bytes
  var screen = Screen.new("1")
  expect rows(screen.press(""))[5] == " page.txt                            saved, without answers"
  expect rows(screen.press("2"))[5].ends_with(" not saved, without answers")
  expect rows(screen.press("\x14\x13"))[5].ends_with("  saved, with answers")
}

test "an empty page has a hint, and F1 shows examples" {
  var screen = Screen.new(size: (80, 24))
  expect rows(screen.press(""))[0].starts_with(" Try: ")
  expect screen.press("\x1bOP1").text().contains("$630.30")
  expect rows(screen.press("\x032"))[0].starts_with(" 2 ")
}

test "F1's whole estimate and its keys fit a standard terminal" {
  var screen = Screen.new(size: (80, 24))
  shown = screen.press("\x1bOP").text()
  for text in [
    "14.6 m", "previous in ft", "47.9 ft", "Grand total:", "$1,136.36", "Ctrl-Y", "go back",
  ] {
    expect shown.contains(text)
  }
}
