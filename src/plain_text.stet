// The saved form of a page. It's the text as typed, with answers after dotted leaders if wanted:
//
//     length = 14 m + 60 cm ................ => 14.6 m
//     panels = length / 180 cm, rounded up .. => 9
//
// Loading takes the answers off again, so a file that was edited elsewhere never shows stale ones.
part proofs/plain_text

import unicode
import ./line { Line, texts }
import ./sheet { work_out }

// Answers are lined up after the longest line, unless it's wider than this.
const max_aligned_columns = 72

const byte_order_mark = "\u{feff}"

pub fn encode(lines: [Line], includes_answers: Bool) -> Text {
  claim if every line in lines { is_one_line(line.text) } { is_file_of(result, texts(lines)) }

  answers = lines.map(line => if includes_answers { answer_text(line) } else { "" })
  var width = 0
  for at, line in lines {
    columns = unicode.display_width(line.text)
    if not answers[at].is_empty() and columns <= max_aligned_columns { width = max(width, columns) }
  }

  var file = ""
  spec var rows: List<List<u8>> = []
  for at, line in lines {
    invariant file == ended(rows)
    invariant if every each in lines { is_one_line(each.text) } {
      are_rows_of(rows, texts(lines[..at]))
    }

    row = encode_line(line.text, answers[at], max(width - unicode.display_width(line.text), 0))
    file.add(row)
    file.add("\n")
    spec rows = rows + [row.bytes]
  }

  // Loading drops one mark.
  if file.starts_with(byte_order_mark) { byte_order_mark + file } else { file }
}

// An error can quote its line. Nothing in it may hide where the answer begins, or end the line.
fn answer_text(line: Line) -> Text {
  claim is_one_line(result) and not result.has('>')

  line.margin().replace(">", " ").replace("\r", " ").replace("\n", " ")
}

pub data Page { text: Text, has_answers: Bool }

pub fn decode(file: Str) -> Page {
  claim result.text == rows_in(file).map(row => typed(row)).join("\n")

  body = file.trim_prefix(byte_order_mark).replace("\r\n", "\n").replace("\r", "\n")
  var lines = List<Str>(), has_answers = false
  for line in body.trim_suffix("\n").split('\n') {
    invariant lines.map(text => text.bytes) + _rest.remaining().map(row => typed(row))
      == rows_in(file).map(row => typed(row))

    text = decode_line(line)
    lines.push(text)
    if text.size < line.size and not line.ends_with("=>") { has_answers = true }
  }

  Page { text: lines.join("\n"), has_answers }
}

// A typed line that already seems to end in an answer gets an empty one, for loading to take off.
fn encode_line(text: Str, answer: Str, padding: Size) -> Text {
  require not answer.has('>')
  claim typed(result) == text
  claim if is_one_line(text) and is_one_line(answer) { is_one_line(result) }

  if answer.is_empty() and decode_line(text).size == text.size { return copy text }
  gap = if answer.is_empty() { "" } else { " " }
  "{text} {".".repeat(padding)}.. =>{gap}{answer}"
}

fn decode_line(line: Str) -> Str {
  claim result == typed(line)

  arrow_end = line.find_last('>') else return line
  leader = line[..arrow_end].strip_suffix(".. =") else return line
  var end = leader.size
  while end > 0 and leader[end - 1] == '.' { end -= 1 }
  leader[..end].strip_suffix(" ") else line
}

// Whatever a line holds, and whatever its answer is, it's loaded as it was typed.
pub proof fn line_is_loaded_as_typed(text: Str, answer: Str, padding: Size) {
  require not answer.has('>')
  claim decode_line(encode_line(text, answer, padding)) == text
}

// So is a whole page, with or without its answers. A pad never holds a CR.
pub proof fn page_is_loaded_as_typed(page: Str, includes_answers: Bool) {
  require not page.has('\r')
  claim if work_out(page) returns lines {
    if encode(lines, includes_answers) returns file {
      if decode(file) returns loaded { loaded.text == page }
    }
  }

  parts_are_lines(page)

  prove every file: Text {
    if is_file_of(file, page.parts('\n')) {
      rows_in(file).map(row => typed(row)).join("\n") == page
    }
  } by {
    file_is_read_back(file, page.parts('\n'))
  }
}
