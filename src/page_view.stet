// Draws the page, with its answers down the right edge.
import extra/term_ui as ui
import extra/tui { Frame, Style, StyledRange }
import ./layout { Row }
import ./line { Line }
import ./pad { Pad, Window }

const max_margin_columns = 44

// The text has a space on its left, and on its right a column for the cursor and then the rule.
const text_left = 1
const columns_around_text = 3

const prose_style = Style { dim: true }
const name_style = Style { color: :cyan }
const answer_style = Style { color: :green }
pub const error_style = Style { color: :red }

pub fn show(edit pad: Pad) {
  ui.with_size((columns, rows) => {
    // The margin's width doesn't depend on the answers, or the text would shift as it's typed.
    margin_columns = min(columns / 3, max_margin_columns)
    window = Window {
      columns: max(columns - margin_columns - columns_around_text, 1),
      rows: max(rows, 1),
    }

    ui.on_event(event => pad.handle(event, window))
    pad.scroll_to_cursor(window)
    ui.canvas((edit frame) => draw(edit frame, pad, window))
  })
}

fn draw(edit frame: Frame, pad: Pad, window: Window) {
  layout = pad.layout(window)
  cursor = pad.cursor()
  cursor_row = layout.row_near(cursor, 0)
  rule_column = window.columns + columns_around_text - 1
  for y in 0..window.rows { frame.put(rule_column, y, "│", prose_style) }

  for y, row in layout.rows_from(pad.top, window.rows) {
    line = pad.lines[row.line]
    draw_text(edit frame, y, line, row, window)
    if row.is_last {
      draw_answer(edit frame, y, line, rule_column, row.line == cursor.line)
    }

    // The spaces at the end of a row can pass the edge.
    if row == cursor_row {
      frame.cursor = (text_left + min(layout.column_of(cursor), window.columns), y)
    }
  }
}

// Everything is dimmed except what the arithmetic marked as used.
fn draw_text(edit frame: Frame, y: Size, line: Line, row: Row, window: Window) {
  var ranges: List<StyledRange> = [
    StyledRange { start: row.start, end: row.end, style: prose_style },
  ]
  for mark in line.marks {
    if mark.end <= row.start or mark.start >= row.end { continue }
    style = if mark.role is :name { name_style } else { Style {} }
    ranges.push(StyledRange { start: mark.start, end: mark.end, style })
  }

  var box = Frame.new((window.columns, 1))
  box.put_row(0, 0, tui.styled_runs(line.text[row.start..row.end], ranges, row.start))
  frame.put_frame(text_left, y, box)
}

fn draw_answer(edit frame: Frame, y: Size, line: Line, rule_column: Size, has_cursor: Bool) {
  right = frame.columns - 1
  text = tui.truncate(line.margin(), max(right - rule_column - 2, 0))
  style = if line.outcome is :error(_) { error_style } else { answer_style }
  frame.put(right - tui.display_width(text), y, text, Style { ..style, bold: has_cursor })
}
