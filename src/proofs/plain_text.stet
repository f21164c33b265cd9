// Shows that the rows of a saved file are found again, and give back the lines that were typed.
part of plain_text

spec fn is_one_line(text: [u8]) -> Bool { not text.has('\n') and not text.has('\r') }

// The row without its answer.
spec fn typed(row: [u8]) -> [u8] {
  opaque

  arrow_end = row.find_last('>') else return row
  leader = row[..arrow_end].strip_suffix(".. =") else return row
  last = leader.find_last_where(byte => byte != '.') else return row
  if leader[last] == ' ' { leader[..last] } else { row }
}

spec fn are_rows_of(rows: [List<u8>], lines: [List<u8>]) -> Bool {
  rows.size == lines.size and every at, row in rows { is_one_line(row) and typed(row) == lines[at] }
}

// Each row with a line ending after it.
spec fn ended(rows: [List<u8>]) -> [u8] {
  last = rows.last() else return []
  ended(rows[..rows.size - 1]) + last + "\n"
}

spec fn unended(text: [u8]) -> [u8] { text.strip_suffix("\n") else text }
spec fn unmarked(file: [u8]) -> [u8] { file.strip_prefix(byte_order_mark) else file }

spec data Rows { all: List<List<u8>> }

spec fn is_file_of(file: [u8], lines: [List<u8>]) -> Bool {
  any rows: Rows {
    are_rows_of(rows.all, lines) and unmarked(file) == ended(rows.all)
  }
}

spec fn rows_in(file: [u8]) -> List<List<u8>> {
  unended(unmarked(file).replace("\r\n", "\n").replace("\r", "\n")).parts('\n')
}

proof fn parts_are_lines(page: [u8]) {
  require not page.has('\r')
  claim every part in page.parts('\n') { is_one_line(part) }
}

proof fn rows_are_found(rows: [List<u8>]) {
  require rows.size > 0, every row in rows { is_one_line(row) }
  claim not ended(rows).has('\r')
  claim ended(rows).ends_with("\n") and unended(ended(rows)).parts('\n') == rows

  (above, last) = (rows[..rows.size - 1], rows[rows.size - 1])
  if above.size > 0 {
    rows_are_found(above)
    prove unended(ended(rows)) == unended(ended(above)) + ['\n'] + last
  }
}

proof fn nothing_to_replace(text: [u8], part: [u8], by: [u8]) {
  require part.size > 0, not text.has(part[0])
  claim text.replace(part, by) == text
}

proof fn rows_are_read_back(file: [u8], rows: [List<u8>], lines: [List<u8>]) {
  require lines.size > 0, are_rows_of(rows, lines), unmarked(file) == ended(rows)
  claim rows_in(file).map(row => typed(row)) == lines

  rows_are_found(rows)
  nothing_to_replace(ended(rows), "\r\n", "\n")

  // There's no lone CR either.
  nothing_to_replace(ended(rows), "\r", "\n")

  // Saying this first saves a long search.
  prove rows_in(file) == rows
}

proof fn file_is_read_back(file: [u8], lines: [List<u8>]) {
  require lines.size > 0, is_file_of(file, lines)
  claim rows_in(file).map(row => typed(row)) == lines

  prove every rows: Rows {
    if are_rows_of(rows.all, lines) and unmarked(file) == ended(rows.all) {
      rows_in(file).map(row => typed(row)) == lines
    }
  } by {
    rows_are_read_back(file, rows.all, lines)
  }
}
