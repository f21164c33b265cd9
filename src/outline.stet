// Finds the parts of a line that come before its arithmetic.
import ./tokens { Token }

// `body` is the position of the first token that may be arithmetic.
pub type Outline = heading | statement(body: Size)

pub fn outline(tokens: [Token]) -> Outline {
  if tokens is [first, ..] and first.text == "#" { return :heading }

  // Whatever comes before a colon is a label, as in `room 12: $40`.
  if tokens.find_last_where(token => token.text == ":") is some(colon) {
    return :statement(colon + 1)
  }

  :statement(item_number_size(tokens))
}

// How many tokens a list item's number takes, as in `1. posts` or `2) nails`.
fn item_number_size(tokens: [Token]) -> Size {
  [number, stop, next, ..] = tokens else return 0
  is_numbered = number.text.bytes.all(byte => byte.is_digit())
    and stop.text is "." | ")"
    and number.end == stop.start
    and stop.end < next.start
  if is_numbered { 2 } else { 0 }
}
