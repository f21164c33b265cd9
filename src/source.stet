// Reads a line into a formula, and decides what its labels and notes leave to be worked out.
import ./adjustment { Adjustment }
import ./ambiguity { Previous }
import ./formula { Formula, Mark }
import ./line { Line }
import ./money_off
import ./names { Names }
import ./outline { label_deduction, leading_addition }
import ./phrases { Phrase }
import ./tokens { Token }

// A line as it was typed, and what its words can refer to.
pub data Source { text: Str, tokens: [Token], names: read Names, above: [Line], previous: Previous }

// Labels are skipped, except for a price that has only a note after it, as in
// `Gate $120, note: ask`. The colons after that are just punctuation, as commas are.
pub fn Source.statement(self, starts: [Size]) -> Formula {
  var body = starts.size - 1
  var parsed = @parse(starts[body])
  is_note =
    parsed.marks.is_empty() and @tokens[starts[body]..].any(token => token.kind is :word | :address)
  if is_note and @priced_label(starts) is some(label) {
    body = label
    parsed = @parse(starts[body], has_label: true)
  }

  for at in 0..body {
    @refuse_lost_price(@tokens[starts[at]..starts[at + 1]], edit parsed)
  }

  parsed
}

// The tax or discount that a statement gives, if it would be one below some prices.
pub fn Source.as_adjustment(self, starts: [Size], parsed: Formula) -> Adjustment? {
  if parsed.problem is none { return adjustment.read(@tokens, starts, parsed, @above) }

  // As arithmetic, the "plus" in `- plus 20% VAT` lacks a value before it.
  body = starts[starts.size - 1]
  plus = body + try leading_addition(@tokens[body..])
  others = @tokens[..plus] + @tokens[plus + 1..]
  without_plus = Source { ..self, tokens: others }.statement(starts)
  adjustment.read(@tokens, starts, without_plus, @above)
}

// The formula from `start` on, with the name and its equals sign among its marks.
pub fn Source.definition(self, name: [Token], equals: Token, start: Size) -> Formula {
  var parsed = @parse(start, is_named: true)
  @refuse_lost_price(@tokens[..start - 1 - name.size], edit parsed)
  if parsed.marks.is_empty() { parsed.problem = :nothing_after("=") }

  var marks = runs_of(name)
  marks.push(Mark { role: :operator, start: equals.start, end: equals.end })
  parsed.marks = marks + parsed.marks
  parsed.marks.sort_by_int(mark => mark.start)  // A label's "less" comes before the name.
  parsed
}

// An address is no part of a name.
pub fn words_of(name: [Token]) -> List<Token> { name.filter(token => token.kind is not :address) }

pub fn as_typed(text: Str, name: [Token]) -> Text {
  runs_of(name).map(run => text[run.start..run.end]).join(" ")
}

// The runs of words between a name's addresses.
fn runs_of(name: [Token]) -> List<Mark> {
  var runs = List<Mark>()
  for words in name.split_where(token => token.kind is :address) {
    if not words.is_empty() {
      runs.push(Mark { role: :name, start: words[0].start, end: words[words.size - 1].end })
    }
  }

  runs
}

// The arithmetic is the tokens from `start` on. `has_label` says that those begin with a label.
fn Source.parse(self, start: Size, is_named: Bool = false, has_label: Bool = false) -> Formula {
  deduction = label_deduction(@tokens[..start])
  found = @read(@tokens[start..], deduction is not none, has_label)
  var parsed = formula.parse(@text, found)
  if deduction is some(word) { parsed.deduct(word) }
  money_off.resolve(edit parsed, is_named, @above)
  parsed
}

fn Source.read(
  self,
  body: [Token],
  is_deducted: Bool = false,
  has_label: Bool = false,
) -> List<Phrase> {
  var found = phrases.read(@text, body, @names, @above)
  if not has_label and ambiguity.has_previous(@text, found) {
    ambiguity.find_previous(@text, edit found, @previous)
  }

  ambiguity.resolve(@text, edit found, is_deducted)
  found
}

// The last label with a value in it, if that holds money.
fn Source.priced_label(self, starts: [Size]) -> Size? {
  for at in reverse 1..starts.size {
    label = @read(@tokens[starts[at - 1]..starts[at]], has_label: true)
    if label.any(phrase => phrase.has_currency) { return at - 1 }
    if label.any(phrase => phrase.meaning is :operand(_)) { break }
  }

  none
}

// In `Gate $120, delivery: $20`, what's skipped is an item of its own, which a total would lack.
fn Source.refuse_lost_price(self, skipped: [Token], edit parsed: Formula) {
  if parsed.marks.is_empty() or parsed.problem is some(:lost_price(_)) { return }
  if not skipped.any(token => token.text is "," | ";") { return }
  price = listed_price(@text, phrases.read(@text, skipped, @names, @above)) else return
  parsed.problem = :lost_price(price.text(@text))
  parsed.marks.push(Mark { role: :number, start: price.start, end: price.end })
  parsed.marks.sort_by_int(mark => mark.start)
}

// An amount of money with a comma or a semicolon somewhere after it, where both are outside
// parentheses. It's the first in its label, so the $120 in `Under $200: gate $120 + $5, delivery`.
fn listed_price(text: Str, found: [Phrase]) -> Phrase? {
  var price: Phrase? = none, label_has_price = false, depth = 0
  for phrase in found {
    match phrase.meaning {
      :open => depth += 1
      :close if depth > 0 => depth -= 1
      _ if depth > 0 => {}
      _ if phrase.has_currency and not label_has_price => (price, label_has_price) = (phrase, true)
      _ if phrase.text(text) == ":" => label_has_price = false
      _ if price is not none and phrase.text(text) is "," | ";" => return price
      else => {}
    }
  }

  none
}
