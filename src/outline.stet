// Finds the parts of a line that come before its arithmetic.
import ./tokens { Token }

// `body` is the position of the first token that may be arithmetic.
pub type Outline = heading | statement(body: Size)

pub fn outline(tokens: [Token]) -> Outline {
  if tokens is [first, ..] and first.text == "#" { return :heading }

  :statement(label_size(tokens) else item_number_size(tokens))
}

// Whatever comes before a colon is a label, as in `room 12: $40`. That leaves out the colons in
// `1:4` and `(note: cheap)`.
fn label_size(tokens: [Token]) -> Size? {
  var size: Size? = none, depth = 0
  for at, token in tokens {
    match token.text[..] {
      "(" => depth += 1
      ")" if depth > 0 => depth -= 1
      ":" if depth == 0 and not (joins_neighbors(tokens, at) and tokens[at - 1].kind is :number) =>
        size = at + 1
      else => {}
    }
  }

  size
}

fn joins_neighbors(tokens: [Token], at: Size) -> Bool {
  0 < at < tokens.size - 1
    and tokens[at - 1].end == tokens[at].start
    and tokens[at].end == tokens[at + 1].start
}

// How many tokens a list item's number takes, as in `1. posts` or `2) nails`.
fn item_number_size(tokens: [Token]) -> Size {
  [number, stop, next, ..] = tokens else return 0
  is_numbered = number.text.bytes.all(byte => byte.is_digit())
    and stop.text is "." | ")"
    and number.end == stop.start
    and stop.end < next.start
  if is_numbered { 2 } else { 0 }
}
