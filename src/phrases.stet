// Groups a line's tokens into phrases, and says what each would mean to the arithmetic.
part literals, named_numbers, rounding, suffixes

import ./decimals
import ./line { Line }
import ./names { Found, Names }
import ./origin { Reach }
import ./problems { Problem }
import ./quantity { Quantity }
import ./ratio { Direction, Ratio }
import ./tokens { Token }
import ./units { Unit, Units }
import ./wording { is_joiner_token }

pub table Operator | precedence: Int {
  add              | 1
  subtract         | 1
  multiply         | 2
  divide           | 2
  of               | 2
  off              | 2
  power            | 4
}

pub type Total = block | cost | grand

pub type Operand =
  | number(Quantity)
  | invalid(Problem)
  | name(line: Size)
  | total(Total)
  // It has that line's answer. Later totals treat it as the word for `total`, if there is one.
  | previous(line: Size, total: Total?)

// The line whose answer it has.
pub fn Operand.line(self) -> Size? {
  if self is :name(line) | :previous(line, _) { line } else { none }
}

// The total that it counts as.
pub fn Operand.counts_as(self) -> Total? {
  if self is :total(total) | :previous(_, some(total)) { total } else { none }
}

pub type Meaning =
  | prose
  | filler  // Prose that may stand between a connective and its value, such as "the".
  | operand(Operand)
  | operator(Operator)
  | connective(Operator)  // An everyday word, which is an operator only between two values.
  | sign                  // A word that may negate the line's first value.
  | suffix(Suffix)
  | refused(Problem)  // Words that make their line an error.
  | open
  | close

pub fn Meaning.is_prose(self) -> Bool { self is :prose | :filler }

// Whether it's a price that's written out, and not a name for one. A rate such as `$90 a week` is
// one, though it isn't money to a total.
fn Meaning.has_currency(self) -> Bool {
  self is :operand(:number(amount)) and amount.units.currency() is not none
    or self is :operand(:invalid(problem)) and problem.is_bad_money()
}

// `start` and `end` are byte offsets in the line.
pub data Phrase {
  meaning: Meaning,
  start: Size,
  end: Size,
  has_currency: Bool,                // $5, $90 a week, or $n even if n is broken
  is_measurement: Bool,              // 5 kg, or n kg even if n is broken
  has_named_number: Bool,            // n or n kg, where n holds a plain number
  reach: Reach,                      // that of the names in it
  begins_priced_item: Bool = false,  // the slash in $80/night, once it's read as "per"
}

pub fn Phrase.text(self, line: Str) -> Str { line[@start..@end] }

pub fn Phrase.touches(self, next: Phrase) -> Bool { @end == next.start }

// As opposed to punctuation. A date or an address is a word too.
pub fn Phrase.is_word(self, line: Str) -> Bool {
  tokens.split(@text(line)).any(token => token.kind is :word | :address)
}

pub fn starts_value(phrases: [Phrase], at: Size) -> Bool {
  phrases.get(at) is some(phrase) and phrase.meaning is :operand(_) | :open
}

// In `$12 per post for 5 posts`, "per" doesn't lead to the 5.
pub fn leads_to_value(phrases: [Phrase], connective: Size) -> Bool {
  var at = connective + 1
  while phrases.get(at)?.meaning is some(:filler) { at += 1 }
  if phrases.get(at)?.meaning is some(:operator(:subtract)) { at += 1 }
  starts_value(phrases, at)
}

table fixed_meaning(text: Str) -> Meaning {
  "+" or "plus"                  => :operator(:add)
  "-" or "−" or "–" or "minus"   => :operator(:subtract)
  "*" or "×" or "times"          => :operator(:multiply)
  "/" or "÷"                     => :operator(:divide)
  "^"                            => :operator(:power)
  "and"                          => :connective(:add)
  "less"                         => :connective(:subtract)
  "x" or "at" or "@"             => :connective(:multiply)
  "of"                           => :connective(:of)
  "off"                          => :connective(:off)
  "per"                          => :connective(:divide)
  "a" or "an" or "the" or "my" or "our" or "about" or "another" => :filler
  "total" or "subtotal" or "sum" => :operand(:total(:block))
  "("                            => :open
  ")"                            => :close
  else                           => :prose
}

table two_word_meaning(first: Str, second: Str) -> Meaning? {
  "multiplied" | "by"           => :operator(:multiply)
  "divided"    | "by" or "into" => :operator(:divide)
  "out"        | "of"           => :connective(:divide)
  "off"        | "of"           => :connective(:off)
  "multiple"   | "of"           => :prose  // `23 to the next multiple of 5` isn't a product.
  _            | _              => none
}

// The total that these tokens begin with, if it has two words.
pub fn two_word_total(tokens: [Token]) -> Total? {
  [first, second, ..] = tokens else return none
  match (first.text[..], second.text[..]) {
    ("total", "cost") => :cost
    ("grand", "total") => :grand
    else => none
  }
}

type Reader {
  line: Str,
  tokens: [Token],
  names: read Names,
  above: [Line],
  at: Size = 0,
  numbers: Numbers = :written,
  reach: Reach = :no_total,
}

// `above` is the lines that the names refer to.
pub fn read(line: Str, tokens: [Token], names: Names, above: [Line]) -> List<Phrase> {
  var reader = Reader { line, tokens, names, above }, phrases = List<Phrase>()
  while reader.at < tokens.size { phrases.push(reader.next_phrase()) }

  phrases
}

fn Reader.next_phrase(edit self) -> Phrase {
  // Words that begin with a broken name are read as that name, with or without a unit.
  claim every found: Found {
    if (old @names).is_longest(found, old @tokens[@at..])
        and not yields_to_total(found, old @tokens[@at..])
        and (old @above)[found.line].outcome is :error(_) | :blocked(_) {
      result.meaning == :operand(:name(found.line))
    }
  }

  start = @tokens[@at].start
  (@numbers, @reach) = (:written, :no_total)
  meaning = @phrase()
  Phrase {
    meaning: if @numbers is :broken(name) { :operand(:name(name)) } else { meaning },
    start,
    end: @tokens[@at - 1].end,
    has_currency: meaning.has_currency(),
    is_measurement: meaning is :operand(:number(amount)) and amount.units.is_measurement(),
    has_named_number: @has_named_number(),
    reach: @reach,
  }
}

// The text of the token that's `ahead` places on, or "" past the end.
fn Reader.peek(self, ahead: Size = 0) -> Str {
  if @tokens.get(@at + ahead) is some(token) { token.text } else { "" }
}

fn Reader.is_kind(self, kind: tokens.Kind, ahead: Size = 0) -> Bool {
  @tokens.get(@at + ahead)?.kind == kind
}

// Whether there's no space before the token that's `ahead` places on.
fn Reader.touches(self, ahead: Size = 0) -> Bool {
  at = @at + ahead
  0 < at < @tokens.size and @tokens[at - 1].end == @tokens[at].start
}

// Whether that token is an address, or a word that couldn't carry the arithmetic on.
fn Reader.is_only_prose(self, ahead: Size) -> Bool {
  (@is_kind(:word, ahead) or @is_kind(:address, ahead))
    and fixed_meaning(@peek(ahead)).is_prose()
    and two_word_meaning(@peek(ahead), @peek(ahead + 1)) is none
    and not is_conversion_word(@peek(ahead))
    and @peek(ahead) is not "round" | "rounded"
}

// `a 10% write-off of $500` has no "off of".
fn Reader.is_hyphenated_off(self) -> Bool {
  @peek() == "off" and @touches() and @tokens[@at - 1].text == "-"
}

fn Reader.name(self, ahead: Size = 0) -> Found? {
  rest = @tokens[@at + ahead..]
  found = try @names.find(rest)
  if yields_to_total(found, rest) { none } else { found }
}

// `total cost` and `grand total` win over a name for just one of their words.
fn yields_to_total(name: Found, tokens: [Token]) -> Bool {
  name.token_count == 1 and two_word_total(tokens) is not none
}

// A name comes before any other meaning that its words have.
fn Reader.phrase(edit self) -> Meaning {
  spec rest = old @tokens[@at..]
  claim if result is :operand(:name(line)) {
    any found: Found {
      (old @names).is_longest(found, rest)
        and found.line == line
        and @at == old @at + found.token_count
    }
  } else {
    (old @names).is_longest(none, rest)
      or result is :operand(:number(_) | :invalid(_)) and any found: Found {
        (old @names).is_longest(found, rest) and may_be_plain_number(old @above[found.line])
      }
      or result is :operand(:total(_)) and any found: Found {
        (old @names).is_longest(found, rest) and yields_to_total(found, rest)
      }
  }

  claim every found: Found {
    if (old @names).is_longest(found, rest)
        and not yields_to_total(found, rest)
        and (old @above)[found.line].outcome is :error(_) | :blocked(_) {
      @numbers == :broken(found.line)
        or @numbers is :named and result == :operand(:name(found.line))
    }
  }

  if @name() is some(found) {
    if @name_takes_unit() { return :operand(@named_quantity(found)) }
    if may_be_plain_number(@above[found.line]) { @numbers = :named }
    @reach = @above[found.line].origin.reach
    @at += found.token_count
    return :operand(:name(found.line))
  }

  if two_word_total(@tokens[@at..]) is some(total) {
    @at += 2
    return :operand(:total(total))
  }

  if @starts_literal() { return @literal() }
  suffix = @suffix() catch problem { return :refused(problem) }
  if suffix is some(found) { return :suffix(found) }
  if two_word_meaning(@peek(), @peek(1)) is some(meaning) and not @is_hyphenated_off() {
    @at += 2
    return meaning
  }

  @at += 1
  fixed_meaning(@tokens[@at - 1].text)
}
