// Splits a line into words, numbers, symbols, superscripts and web addresses.
import unicode

pub type Kind = word | number | symbol | superscript | address

// `start` and `end` are byte offsets in the line. A word's text is folded, so case doesn't matter.
// A superscript's is as it would be typed, so ⁻³ has ^-3.
pub data Token { kind: Kind, text: Text, start: Size, end: Size }

pub fn Token.is_currency_sign(self) -> Bool {
  @kind is :symbol
    and @text.decode_char(0) is some((char, _))
    and unicode.category(char) is :currency_symbol
}

const digits = ascii_set("0123456789")

// In these, 9 stands for any digit. They're read as words, so that their digits aren't worked on.
const date_shape = "9999-99-99"
const time_shapes = ["99:99:99", "9:99:99", "99:99", "9:99"]

const address_starts = ["http://", "https://", "www."]

// Leaves out spaces, and any comment, which runs from // to the end of the line.
pub fn split(line: Str) -> List<Token> {
  var tokens = List<Token>(), start: Size = 0, open_parentheses = 0
  while line.decode_char(start) is some((char, size)) {
    if is_space(char) {
      start += size
      continue
    }

    if line[start..].starts_with("//") { break }
    (kind, end) = scan(line, start, char, tokens.last(), open_parentheses > 0)
    if char == '(' { open_parentheses += 1 }
    if char == ')' and open_parentheses > 0 { open_parentheses -= 1 }
    tokens.push(Token { kind, text: text_of(kind, line[start..end]), start, end })
    start = end
  }

  tokens
}

fn text_of(kind: Kind, written: Str) -> Text {
  match kind {
    :word => unicode.name_key(written)
    :superscript => "^" + written.char_list().filter_map(char => lowered(char)).join("")
    :number | :symbol | :address => written
  }
}

table lowered(superscript: Char) -> Str? {
  '⁻'  => "-"
  '⁰'  => "0"
  '¹'  => "1"
  '²'  => "2"
  '³'  => "3"
  '⁴'  => "4"
  '⁵'  => "5"
  '⁶'  => "6"
  '⁷'  => "7"
  '⁸'  => "8"
  '⁹'  => "9"
  else => none
}

// Returns the kind and the end of the token that begins with `first`.
fn scan(
  line: Str,
  start: Size,
  first: Char,
  previous: Token?,
  is_in_parentheses: Bool,
) -> (Kind, Size) {
  if starts_address(line, start) {
    return (:address, address_end(line, start, is_in_parentheses))
  }

  next = start + first.utf8_size()
  if date_or_time_size(line, start) is some(size) and not follows_currency_sign(start, previous) {
    return (:word, start + size)
  }

  // In `approx.5` and `so...5`, the point is punctuation.
  is_point = first == '.'
    and is_digit_at(line, next)
    and not (previous is some(before)
      and before.end == start
      and (before.kind is :word or before.text == "."))
  if first.is_digit() or is_point { return (:number, number_end(line, start)) }

  is_times = first is 'x' | 'X' and is_digit_at(line, next) and previous?.kind == :number
  if is_times { return (:word, next) }

  is_label = first == '#' and is_digit_at(line, next)  // as in #8 screws
  if unicode.is_letter(first) or first == '_' or is_label { return (:word, word_end(line, next)) }
  if lowered(first) is not none { return (:superscript, superscript_end(line, next)) }
  (:symbol, next)
}

pub fn is_space(char: Char) -> Bool {
  char.is_space() or unicode.category(char) is :space_separator
}

// This runs at every letter of the page, so most are ruled out by their first byte.
fn starts_address(line: Str, at: Size) -> Bool {
  line[at].lower_ascii() is 'h' | 'w'
    and address_starts.any(prefix => line.bytes[at..].starts_with_no_case_ascii(prefix))
}

// An address runs to the next space, or to the `)` that closes a parenthesis around it.
fn address_end(line: Str, start: Size, is_in_parentheses: Bool) -> Size {
  var end = start, own_parentheses = 0
  while line.decode_char(end) is some((char, size)) and not is_space(char) {
    match char {
      '(' => own_parentheses += 1
      ')' if own_parentheses > 0 => own_parentheses -= 1
      ')' if is_in_parentheses => break
      else => {}
    }

    end += size
  }

  end
}

fn is_digit_at(line: Str, at: Size) -> Bool { line.get(at) is some(byte) and byte.is_digit() }

// `1000-50-25` is a subtraction, since there's no such month.
fn date_or_time_size(line: Str, start: Size) -> Size? {
  if has_shape(line, start, date_shape) {
    (month, day) = (line[start + 5..start + 7], line[start + 8..start + 10])
    return if "01" <= month <= "12" and "01" <= day <= "31" { date_shape.size } else { none }
  }

  time_shapes.first_where(shape => has_shape(line, start, shape))?.size
}

fn follows_currency_sign(start: Size, previous: Token?) -> Bool {
  previous is some(sign) and sign.end == start and sign.is_currency_sign()
}

// A shape doesn't match the start of a longer number.
fn has_shape(line: Str, start: Size, shape: Str) -> Bool {
  for at, wanted in shape.bytes {
    matches = if wanted == '9' {
      is_digit_at(line, start + at)
    } else {
      line.get(start + at) == wanted
    }

    if not matches { return false }
  }

  not is_digit_at(line, start + shape.size)
}

// A comma is part of a number only where it could separate thousands.
fn number_end(line: Str, start: Size) -> Size {
  var end = line.bytes.skip(start, digits)
  if 1 <= end - start <= 3 and line[start] != '0' {
    while has_shape(line, end, ",999") { end += 4 }
  }

  if line.get(end) == '.' and is_digit_at(line, end + 1) { end = line.bytes.skip(end + 1, digits) }
  end
}

fn superscript_end(line: Str, from: Size) -> Size {
  var end = from
  while line.decode_char(end) is some((char, size)) and lowered(char) is not none { end += size }
  end
}

fn word_end(line: Str, from: Size) -> Size {
  var end = from
  while line.decode_char(end) is some((char, size)) and not starts_address(line, end) {
    is_apostrophe = char is '\'' | '’'
      and line.decode_char(end + size) is some((after, _))
      and unicode.is_letter(after)
    is_mark = unicode.category(char) is :nonspacing_mark | :spacing_mark
    if not (unicode.is_letter(char) or char.is_digit() or char == '_' or is_apostrophe or is_mark) {
      break
    }

    end += size
  }

  end
}
