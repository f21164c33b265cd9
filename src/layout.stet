// Wraps the page's lines into rows on the screen. Only the lines that are asked about are wrapped,
// so the page's length doesn't matter.
import unicode
import extra/tui
import ./line { Line }

// A byte offset in a line.
pub data Place { line: Size, offset: Size }

pub Place is Ordered

// A row shows the bytes of a line from `start` to `end`.
pub data Row { line: Size, start: Size, end: Size, is_last: Bool }

pub fn Row.place(self) -> Place { Place { line: @line, offset: @start } }

pub data Layout { lines: [Line], columns: Size }

// Even an empty line has one.
fn Layout.rows_of(self, line: Size) -> List<Row> {
  text = @lines[line].text
  var rows = List<Row>(), start: Size = 0
  for runs in tui.wrap([tui.Run { text }], @columns) {
    end = start + runs.sum(run => run.text.size)
    rows.push(Row { line, start, end, is_last: end == text.size })
    if end == text.size { return rows }
    start = end
  }

  [Row { line, start: 0, end: 0, is_last: true }]
}

// The row that has this place in it, and those after it, up to `count` in all.
pub fn Layout.rows_from(self, place: Place, count: Size) -> List<Row> {
  var rows = @rows_of(place.line).filter(row => place.offset < row.end or row.is_last)
  for line in place.line + 1..@lines.size {
    if rows.size >= count { break }
    rows.append(@rows_of(line))
  }

  rows.truncate(count)
  rows
}

// The row that's `distance` below this place's, or above it if that's negative. It stops at the
// page's first or last row.
pub fn Layout.row_near(self, place: Place, distance: Int) -> Row {
  var rows = @rows_of(place.line), line = place.line
  var at = rows.count(row => row.start <= place.offset) - 1 + distance
  while at < 0 and line > 0 {
    line -= 1
    rows = @rows_of(line)
    at += rows.size
  }

  while at >= rows.size and line + 1 < @lines.size {
    at -= rows.size
    line += 1
    rows = @rows_of(line)
  }

  rows[at.clamp(0, rows.size - 1)]
}

pub fn Layout.column_of(self, place: Place) -> Size {
  tui.display_width(@lines[place.line].text[@row_near(place, 0).start..place.offset])
}

// The last place in a row that isn't past this column. The end of a wrapped row belongs to the
// next.
pub fn Layout.place_at(self, row: Row, column: Size) -> Place {
  text = @lines[row.line].text
  var offset = row.start
  for grapheme in unicode.graphemes(text[row.start..row.end]) {
    next = offset + grapheme.size
    if tui.display_width(text[row.start..next]) > column or (next == row.end and not row.is_last) {
      break
    }

    offset = next
  }

  Place { line: row.line, offset }
}

// Where a view of this height has to begin to show the cursor, if it moves as little as it can.
pub fn Layout.top_showing(self, cursor: Place, top: Place, height: Size) -> Place {
  require height >= 1

  if cursor < top { return @row_near(cursor, 0).place() }
  highest = @row_near(cursor, 1 - height).place()
  if top < highest { highest } else { @row_near(top, 0).place() }
}
