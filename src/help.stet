// The examples and keys that F1 shows.
import extra/term_ui as ui
import ./page_view
import ./sheet { work_out }

// This is a real page, so the answers that are shown beside it can't be out of date.
const examples = """
  length = 14 m + 60 cm
  previous in ft, rounded to 1 place
  panels = length / 180 cm, rounded up
  # Materials
  panels at $45 each
  Gate 2: 15% off $120
  length of wire at $1.25 per m
  total + 20% markup  // of this block
  # Labour
  2 days at $200 per day
  Grand total:
  plus 20% VAT
  Less deposit: $100
  Total cost:
  """

const keys = [
  "Ctrl-S  save      Ctrl-T  answers in the file, or not",
  "Ctrl-Z  undo      Ctrl-K  cut to the end of the line",
  "Ctrl-R  redo      Ctrl-Y  paste what was cut",
]

pub fn show() {
  lines = work_out(examples)
  ui.canvas(height: :fixed(lines.size), (edit frame) => page_view.draw_still(edit frame, lines))
  ui.text("Dimmed words are skipped. A blank line or a # heading ends a block.")
  ui.column(() => for line in keys { ui.label(line) })
}

test "the examples all work" {
  margins = work_out(examples).map(line => line.margin())
  expect margins[..8] == ["14.6 m", "47.9 ft", "9", "", "$405", "$102", "$18.25", "$630.30"]
  expect margins[8..] == ["", "$400", "$1,030.30", "$206.06", "-$100", "$1,136.36"]
}
