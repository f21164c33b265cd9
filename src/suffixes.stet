// Reads what can follow a value, such as `in cm` or `rounded up`.
part of phrases

// Something that's done to the value on its left.
pub type Suffix =
  | attach(Units)    // (3 + 4) m
  | raise(Int)       // 5²
  | per(Units)       // 3 posts per m
  | convert(Units)   // in cm
  | round(Rounding)  // rounded up

// A suffix applies after the operators on its left that have at least this precedence.
pub table Suffix.precedence(self) -> Int {
  :attach(_) or :raise(_)  => 5
  :per(_)                  => 2
  :convert(_) or :round(_) => 0
}

fn Reader.suffix(edit self) -> Suffix? {
  if @starts_rounding() { return :round(@rounding()) }
  if @eat_as_percentage() { return :convert(Units.of(:percent)) }
  if is_conversion_word(@peek()) and @unit_after_word() is some(unit) {
    return :convert(@rate(unit))
  }

  if @peek() is "per" | "/" and @divisor() is some(unit) { return :per(unit) }
  if @is_kind(:superscript) {
    power = @superscript()
    @at += 1
    return :raise(power else fail Problem.bad_exponent)
  }

  follows_parenthesis = @at > 0 and @tokens[@at - 1].text == ")"
  if follows_parenthesis or @peek() == "%" { :attach(try @units()) } else { none }
}

fn is_conversion_word(word: Str) -> Bool { word is "in" | "into" | "to" | "as" }

// Reads the ways to ask for a percentage that no other unit has, such as `as a %`.
fn Reader.eat_as_percentage(edit self) -> Bool {
  if not is_conversion_word(@peek()) { return false }
  var ahead = Reader { ..self, at: @at + 1 }
  has_article = ahead.eat(["a"])
  is_found =
    ahead.eat(["percentage"]) or has_article and ahead.unit() is some(unit) and unit.is_percent()
  if is_found { self = ahead }
  is_found
}

// Reads all of these words, or else nothing.
fn Reader.eat(edit self, words: [Str]) -> Bool {
  for ahead, word in words {
    if @peek(ahead) != word { return false }
  }

  @at += words.size
  true
}
