// Draws the page, with its answers down the right edge.
import extra/term_ui as ui
import extra/tui { Frame, Style, StyledRange }
import ./layout { Layout, Place, Row }
import ./line { Line }
import ./pad { Pad, Window }

const max_margin_columns = 44

// The text has a space on its left, and on its right a column for the cursor and then the rule.
const text_left = 1
const columns_around_text = 3

const prose_style = Style { dim: true }
const name_style = Style { color: :cyan }
const answer_style = Style { color: :green }
pub const error_style = Style { color: :red }

const hint = "Try: length = 14 m + 60 cm"

// The margin's width doesn't depend on the answers, or the text would shift as it's typed.
fn window_in(columns: Size, rows: Size) -> Window {
  margin_columns = min(columns / 3, max_margin_columns)
  Window { columns: max(columns - margin_columns - columns_around_text, 1), rows: max(rows, 1) }
}

pub fn show(edit pad: Pad) {
  ui.with_size((columns, rows) => {
    window = window_in(columns, rows)
    ui.on_event(event => pad.handle(event, window))
    pad.scroll_to_cursor(window)
    ui.canvas((edit frame) => {
      draw(edit frame, pad.layout(window), pad.top, pad.cursor())
      if pad.text.is_empty() {
        frame.put(text_left, 0, tui.truncate(hint, window.columns), prose_style)
      }
    })
  })
}

// Draws a page that isn't being edited.
pub fn draw_still(edit frame: Frame, lines: [Line]) {
  layout = Layout { lines, columns: window_in(frame.columns, frame.rows).columns }
  draw(edit frame, layout, Place { line: 0, offset: 0 }, none)
}

fn draw(edit frame: Frame, layout: Layout, top: Place, cursor: Place?) {
  rule_column = layout.columns + columns_around_text - 1
  for y in 0..frame.rows { frame.put(rule_column, y, "│", prose_style) }

  rows = layout.rows_from(top, frame.rows)
  for y, row in rows {
    line = layout.lines[row.line]
    draw_text(edit frame, y, line, row, layout.columns)
    if row.is_last {
      draw_answer(edit frame, y, line, rule_column, row.line == cursor?.line)
    }
  }

  // The spaces at the end of a row can pass the edge.
  if cursor is some(place) and rows.find(layout.row_near(place, 0)) is some(y) {
    frame.cursor = (text_left + min(layout.column_of(place), layout.columns), y)
  }
}

// Everything is dimmed except what the arithmetic marked as used.
fn draw_text(edit frame: Frame, y: Size, line: Line, row: Row, columns: Size) {
  var ranges: List<StyledRange> = [
    StyledRange { start: row.start, end: row.end, style: prose_style },
  ]
  for mark in line.marks {
    if mark.end <= row.start or mark.start >= row.end { continue }
    style = if mark.role is :name { name_style } else { Style {} }
    ranges.push(StyledRange { start: mark.start, end: mark.end, style })
  }

  var box = Frame.new((columns, 1))
  box.put_row(0, 0, tui.styled_runs(line.text[row.start..row.end], ranges, row.start))
  frame.put_frame(text_left, y, box)
}

fn draw_answer(edit frame: Frame, y: Size, line: Line, rule_column: Size, has_cursor: Bool) {
  right = frame.columns - 1
  text = tui.truncate(line.margin(), max(right - rule_column - 2, 0))
  style = if line.outcome is :error(_) { error_style } else { answer_style }
  frame.put(right - tui.display_width(text), y, text, Style { ..style, bold: has_cursor })
}
