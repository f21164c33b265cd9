import ./sheet { work_out }

const fence = "# Fence\nlength = 14 m + 60 cm\npanels = length / 180 cm, rounded up\n1 / 0\ntotal"

test "without answers, the file is just the text" {
  expect encode(work_out(fence), false) == "{fence}\n"
  expect decode("{fence}\n") == Page { text: fence, has_answers: false }
}

test "answers are lined up, and taken off again" {
  file = encode(work_out(fence), true)
  expect file.lines() == [
    "# Fence",
    "length = 14 m + 60 cm ................. => 14.6 m",
    "panels = length / 180 cm, rounded up .. => 9",
    "1 / 0 ................................. => error: can't divide by zero",
    "total",
  ]
  expect decode(file) == Page { text: fence, has_answers: true }
}

test "an answer that's gone stale in the file is dropped" {
  expect decode("2 + 3 ... => 4\n").text == "2 + 3"
}

test "typed text that looks like an answer is kept" {
  typed = "wait ... => see\nx => y\n5 ...  "
  expect decode(encode(work_out(typed), false)) == Page { text: typed, has_answers: false }
  expect decode(encode(work_out(typed), true)).text == typed
}

test "an error that quotes a line break or an arrow is still taken off" {
  quoted = "1 {each(">", ".. =>", "\n", "\r")} 2"
  line = Line { ..work_out("1 2")[0], outcome: :error(:nothing_after(quoted)) }
  expect decode(encode([line, line], true)) == Page { text: "1 2\n1 2", has_answers: true }
}

test "other programs' line endings are accepted" {
  expect decode("\u{feff}1\r\n2\r3").text == "1\n2\n3"
  expect decode("").text == "" and decode("\n\n").text == "\n"
}

const pieces = ["1", " ", ".", "..", " .. =>", "=", ">", "n", "\n", "\t", "é", "\u{feff}", "+"]

// A page never holds a CR, since loading and pasting both turn it into LF.
test "any page is loaded as it was typed" (choices: List<u8>, rest: Text, includes_answers: Bool) {
  typed = choices.map(choice => pieces[choice % pieces.size]).join("") + rest.replace("\r", "\n")
  expect decode(encode(work_out(typed), includes_answers)).text == typed
}

test "each answer is saved beside its own line" (choices: List<u8>) {
  lines = work_out(choices.map(choice => pieces[choice % pieces.size]).join(""))
  rows = encode(lines, true).lines()
  for at, line in lines {
    if line.outcome is :answer(_) { expect rows[at].ends_with(".. => {line.margin()}") }
  }
}
