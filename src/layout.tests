import ./sheet { work_out }

const page = "one two three four\n\n木木木\nend"

fn place(line: Size, offset: Size) -> Place { Place { line, offset } }

test "long lines wrap at spaces" {
  lines = work_out(page)
  rows = Layout { lines, columns: 10 }.rows_from(place(0, 3), 9)
  expect rows.map(row => copy lines[row.line].text[row.start..row.end])
    == ["one two ", "three four", "", "木木木", "end"]
  expect rows.map(row => row.is_last) == [false, true, true, true, true]
}

test "moving by rows stops at the page's ends" {
  lines = work_out(page)
  layout = Layout { lines, columns: 10 }
  expect layout.row_near(place(0, 0), 1).place() == place(0, 8)
  expect layout.row_near(place(2, 0), -2).place() == place(0, 8)
  expect layout.row_near(place(2, 0), -9).place() == place(0, 0)
  expect layout.row_near(place(0, 0), 9).place() == place(3, 0)
}

test "columns count wide characters twice" {
  lines = work_out(page)
  layout = Layout { lines, columns: 10 }
  expect layout.column_of(place(2, 6)) == 4 and layout.column_of(place(0, 8)) == 0
  expect layout.place_at(layout.row_near(place(2, 0), 0), 3) == place(2, 3)
  expect layout.place_at(layout.row_near(place(0, 0), 0), 9) == place(0, 7)
}

test "the view scrolls only as far as it has to" {
  lines = work_out(page)
  layout = Layout { lines, columns: 10 }
  expect layout.top_showing(place(1, 0), place(0, 0), 3) == place(0, 0)
  expect layout.top_showing(place(2, 0), place(0, 0), 3) == place(0, 8)
  expect layout.top_showing(place(0, 9), place(7, 0), 3) == place(0, 8)
}

test "the rows hold all of the text" (text: Text, columns: u8) {
  lines = work_out(text)
  var joined = ""
  for row in Layout { lines, columns }.rows_from(place(0, 0), text.size + 1) {
    joined.add(lines[row.line].text[row.start..row.end])
    if row.is_last { joined.add("\n") }
  }

  expect joined == "{text}\n"
}
