// Reads what can follow a value, such as `in cm` or `rounded up`.
part of phrases

// What a value is rounded to a multiple of. A plain step counts in the value's own units.
pub data Rounding { direction: Direction, step: Quantity }

// Something that's done to the value on its left.
pub type Suffix =
  | attach(Units)    // (3 + 4) m
  | raise(Int)       // 5²
  | per(Units)       // 3 posts per m
  | convert(Units)   // in cm
  | round(Rounding)  // rounded up

// A suffix applies after the operators on its left that have at least this precedence.
pub table Suffix.precedence(self) -> Int {
  :attach(_) or :raise(_)  => 5
  :per(_)                  => 2
  :convert(_) or :round(_) => 0
}

fn Reader.suffix(edit self) -> Suffix? {
  if @starts_rounding() { return :round(@rounding()) }
  if @eat_as_percentage() { return :convert(Units.of(:percent)) }
  if is_conversion_word(@peek()) and @unit_after_word() is some(unit) {
    return :convert(@rate(unit))
  }

  if @peek() is "per" | "/" and @divisor() is some(unit) { return :per(unit) }
  if @is_kind(:superscript) {
    power = @superscript()
    @at += 1
    return :raise(power else fail Problem.bad_exponent)
  }

  follows_parenthesis = @at > 0 and @tokens[@at - 1].text == ")"
  if follows_parenthesis or @peek() == "%" { :attach(try @units()) } else { none }
}

fn is_conversion_word(word: Str) -> Bool { word is "in" | "into" | "to" | "as" }

// Reads the ways to ask for a percentage that no other unit has, such as `as a %`.
fn Reader.eat_as_percentage(edit self) -> Bool {
  if not is_conversion_word(@peek()) { return false }
  var ahead = Reader { ..self, at: @at + 1 }
  has_article = ahead.eat(["a"])
  is_found =
    ahead.eat(["percentage"]) or has_article and ahead.unit() is some(unit) and unit.is_percent()
  if is_found { self = ahead }
  is_found
}

// Reads all of these words, or else nothing.
fn Reader.eat(edit self, words: [Str]) -> Bool {
  for ahead, word in words {
    if @peek(ahead) != word { return false }
  }

  @at += words.size
  true
}

// `3 round posts` and `a rounded rail` don't ask for any rounding.
fn Reader.starts_rounding(self) -> Bool {
  says_how = @peek(1) is "up" | "down" | "to"
  match @peek() {
    "round" => says_how
    "rounded" => says_how or not @is_plain_word(1)
    else => false
  }
}

fn Reader.rounding(edit self) -> Rounding {
  @at += 1
  direction: Direction = if @eat(["up"]) { :up } else if @eat(["down"]) { :down } else { :nearest }

  before_step = @at
  if @eat(["to"]) and @rounding_step() is some(step) { return Rounding { direction, step } }
  @at = before_step
  Rounding { direction, step: Quantity.of(Ratio.from_int(1)) }
}

// Reads what follows `rounded to`, as in `2 places`, `the nearest 10 cm` or `the next hundred`.
fn Reader.rounding_step(edit self) -> Quantity? {
  if (@peek().to_int() else count_word(@peek())) is some(places)
      and @peek(1) is "place" | "places" | "decimal" | "decimals" | "dp" {
    @at += 2
    _ = @eat(["places"]) or @eat(["place"])
    return Quantity.of(Ratio.fraction(1, 10)).raised(Quantity.of(Ratio.from_int(places)))
  }

  _ = @eat(["the"]) or @eat(["a"])
  _ = @eat(["nearest"]) or @eat(["next"])
  _ = @eat(["whole"])
  if @eat_significant_figures() { fail Problem.significant_figures }
  if @starts_literal() { return @written_step() }
  if @units() is some(units) { return Quantity.of(Ratio.from_int(1), units) }

  step = try named_step(@peek())
  @at += 1
  amount = @multiplied(step)
  Quantity.of(amount, @units() else Units {})
}

fn count_word(word: Str) -> Int? {
  ["zero", "one", "two", "three", "four", "five", "six", "seven", "eight", "nine", "ten"].find(word)
}

// As in `3 sig figs`, whose 3 would otherwise be a step.
fn Reader.eat_significant_figures(edit self) -> Bool {
  is_count = @is_kind(:number) or count_word(@peek()) is not none
  if not is_count or @peek(1) is not "significant" | "sig" | "sf" | "figures" | "digits" {
    return false
  }

  @at += 2
  if @peek() is "fig" | "figs" | "figure" | "figures" | "digit" | "digits" { @at += 1 }
  true
}

// Unlike other quantities, a step may be `1/8` or `5 cents`.
fn Reader.written_step(edit self) -> Quantity {
  step = @quantity()
  if not step.units.is_plain() { return step }
  if @is_fraction_bar() and @is_kind(:number, 1) {
    @at += 1
    return step.over(@quantity())
  }

  if @eat(["cents"]) or @eat(["pence"]) {
    step.over(Quantity.of(Ratio.from_int(100)))
  } else {
    step
  }
}

fn named_step(word: Str) -> Ratio? {
  match word {
    "cent" | "penny" | "hundredth" => Ratio.fraction(1, 100)
    "tenth" => Ratio.fraction(1, 10)
    "half" => Ratio.fraction(1, 2)
    "ten" => Ratio.from_int(10)
    else => Ratio.from_int(try multiplier(word))
  }
}
