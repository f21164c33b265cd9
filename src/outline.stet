// Finds the parts of a line that come before its arithmetic.
import unicode
import ./phrases { two_word_total }
import ./tokens { Token }
import ./wording { is_bullet, is_deduction_token, is_joiner_token, touches_both_sides }

// A line's body is the tokens that may be arithmetic. `start` is where a definition's begins.
// `starts` is where each of a statement's labels begins, and lastly where its body does.
pub type Outline =
  | heading
  | statement(starts: List<Size>)
  | definition(name: [Token], equals: read Token, start: Size)

pub fn outline(tokens: [Token]) -> Outline {
  if tokens is [first, ..] and first.text == "#" { return :heading }
  if tokens.find_where(token => token.text == "=") is some(equals)
      and name_in(tokens[..equals]) is some(name) {
    return :definition(name, tokens[equals], equals + 1)
  }

  // This would otherwise be a label with nothing after it.
  if tokens.last() is some(colon) and colon.text == ":" and is_total(tokens[..tokens.size - 1]) {
    return :statement([0])
  }

  :statement([item_number_size(tokens)] + label_ends(tokens))
}

fn is_total(words: [Token]) -> Bool {
  match words {
    [word] => word.text is "total" | "subtotal"
    [_, _] => two_word_total(words) is not none
    else => false
  }
}

// Finds the name in what comes before an equals sign, as in `For this side, the wall 2 length`.
// It may have addresses among its words, or after them.
fn name_in(head: [Token]) -> [Token]? {
  stop = head.find_last_where(token => token.text is ":" | "," | "." | ";")
  var start = if stop is some(at) { at + 1 } else { item_number_size(head) }
  while start + 1 < head.size and is_lead_in(head[start]) { start += 1 }

  name = head[start..]
  if (try name.first()).kind is not :word { return none }
  for at, token in name {
    if token.kind is :symbol | :superscript
        and not (token.text == "-" and touches_both_sides(name, at)) {
      return none
    }
  }

  name
}

fn is_lead_in(token: Token) -> Bool {
  token.kind is :address
    or is_bullet(token.text)
    or token.text is "so" | "let" | "the" | "my" | "our"
}

// The first "less" or "minus" that begins a label. `head` is the tokens that come before a line's
// arithmetic.
pub fn label_deduction(head: [Token]) -> read Token? {
  var start = item_number_size(head)
  for end in label_ends(head) {
    if leading_deduction(head[start..end]) is some(at) { return head[start + at] }
    start = end
  }

  none
}

// The "less" or "minus" that these words begin with, as in `- Less deposit:`.
pub fn leading_deduction(words: [Token]) -> Size? {
  at = try words.find_where(token => not is_decoration(token))
  if is_deduction_token(words, at) { at } else { none }
}

// As in `- Plus tax:` or `+ 20%`, but not `Add-ons:`.
pub fn leading_addition(words: [Token]) -> Size? {
  at = try words.find_where(token => token.text == "+" or not is_decoration(token))
  if words[at].text is "plus" | "add" | "+" and not is_joiner_token(words, at + 1) {
    at
  } else {
    none
  }
}

// The first word or number, after any list marker.
pub fn first_word(tokens: [Token]) -> read Token? {
  tokens[item_number_size(tokens)..].first_where(token => token.kind is not :symbol)
}

// Such as a bullet, a quotation mark or a date.
fn is_decoration(token: Token) -> Bool {
  token.kind is not :number
    and not (token.text.decode_char(0) is some((char, _)) and unicode.is_letter(char))
}

// Whatever comes before a colon is a label, as in `room 12: $40`. That leaves out the colons in
// `1:4` and `(note: cheap)`.
fn label_ends(tokens: [Token]) -> List<Size> {
  var ends = List<Size>(), depth = 0
  for at, token in tokens {
    match token.text[..] {
      "(" => depth += 1
      ")" if depth > 0 => depth -= 1
      ":"
        if depth == 0 and not (touches_both_sides(tokens, at) and tokens[at - 1].kind is :number) =>
          ends.push(at + 1)
      else => {}
    }
  }

  ends
}

// How many tokens a list item's number takes, as in `1. posts` or `2) nails`.
fn item_number_size(tokens: [Token]) -> Size {
  [number, stop, next, ..] = tokens else return 0
  is_numbered = number.text.bytes.all(byte => byte.is_digit())
    and stop.text is "." | ")"
    and number.end == stop.start
    and stop.end < next.start
  if is_numbered { 2 } else { 0 }
}
