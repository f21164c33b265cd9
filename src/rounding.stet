// Reads a rounding, such as `rounded up to the nearest quarter hour`. A step that's written with a
// number, a fraction or a unit is followed or else refused, and never skipped.
part of phrases

// What a value is rounded to a multiple of. A plain step counts in the value's own units.
// `counts_things` is for one with an unknown word after it, as in `the nearest 10 screws`.
pub data Rounding { direction: Direction, step: Quantity, counts_things: Bool = false }

// If the value has units, that word may be one too, as in
// `$7.33 rounded to the nearest 5 centimes`.
pub fn Rounding.check_suits(self, value: Quantity) {
  if @counts_things and not value.units.is_plain() { fail Problem.unclear_step }
}

table direction_word(word: Str) -> Direction? {
  "up" or "upward" or "upwards" or "higher" or "highest" => :up
  "down" or "downward" or "downwards" or "lower" or "lowest" => :down
  else => none
}

// `3 round posts` and `a rounded rail` don't ask for any rounding.
fn Reader.starts_rounding(self) -> Bool {
  says_how = @peek(1) is "up" | "upward" | "upwards" | "down" | "downward" | "downwards" | "to"
      | "nearest"
    or @peek(1) == "off" and @peek(2) == "to"
    or @peek() == "rounded" and (@starts_places(1) or @peek(1) == "with" and @starts_places(2))
  match @peek() {
    "round" => says_how
    "rounded" => says_how or not @is_only_prose(1)
    else => false
  }
}

fn Reader.rounding(edit self) -> Rounding {
  @at += 1
  stated = direction_word(@peek())
  if stated is not none { @at += 1 }

  before_step = @at
  is_aside = @peek() == "("
  if @eat_opening() {
    lead = @lead()
    direction = stated else lead.direction else :nearest
    if @rounding_to_step(direction, lead.is_firm) is some(rounding) {
      if is_aside and not @eat([")"]) { fail Problem.unclear_step }
      return rounding
    }

    if lead.needs_step { fail Problem.unclear_step }

    // The words are skipped, unless they say which way to go, as `to the next panel` does.
    if stated is none and lead.direction is not none {
      if is_aside { fail Problem.unclear_step }
      return to_whole(direction)
    }

    @at = before_step
  }

  to_whole(stated else :nearest)
}

fn to_whole(direction: Direction) -> Rounding {
  Rounding { direction, step: Quantity.of(Ratio.from_int(1)) }
}

// Reads the "to" that a step may follow, or what stands in for it. In `rounded up, to cm` and
// `rounded up in cm`, what follows is a conversion.
fn Reader.eat_opening(edit self) -> Bool {
  if @peek() == "nearest" or @starts_places(0) { return true }
  if @eat(["to"]) or @eat(["off", "to"]) { return true }
  var ahead = copy self
  if @peek() is "," | "(" { ahead.at += 1 }
  is_conversion = is_conversion_word(ahead.peek()) and ahead.is_unit(1)
  is_opening = match ahead.peek() {
    _ if is_conversion => false
    "to" | "nearest" => true
    "at" | "with" | "in" | "by" if ahead.starts_places(1) => true
    "in" | "into" | "by" => ahead.peek(2) == "of"
      or ahead.peek(1) is "whole" | "full" | "half" | "quarter"
      or ahead.peek() == "by" and ahead.is_unit(if ahead.peek(1) == "the" { 2 } else { 1 })
    else => false
  }

  if is_opening {
    @at = ahead.at + if ahead.peek() == "nearest" { 0 } else { 1 }
  }

  is_opening
}

fn Reader.is_unit(self, ahead: Size) -> Bool {
  var reader = Reader { ..self, at: @at + ahead }
  reader.unit() is not none
}

// The words in front of a step. They're firm if a number after them can only be a step, as it can't
// in `to 2 decimls`.
data Lead { direction: Direction? = none, is_firm: Bool = false, needs_step: Bool = false }

fn Reader.lead(edit self) -> Lead {
  var lead = Lead {}
  loop {
    match @peek() {
      "the" | "a" | "an" | "whole" | "full" => {}
      "nearest" | "closest" => lead.is_firm = true
      "next" => lead = Lead { ..lead, direction: lead.direction else :up, is_firm: true }
      "higher" | "highest" | "lower" | "lowest" if lead.is_firm =>
        lead.direction = direction_word(@peek())
      word if singular(word) is "multiple" | "step" | "increment" and @peek(1) == "of" => {
        @at += 1
        lead = Lead { ..lead, is_firm: true, needs_step: true }
      }
      else => return lead
    }

    @at += 1
  }
}

// This is none if the words hold no step, as in `whole panels`.
fn Reader.rounding_to_step(edit self, direction: Direction, is_firm: Bool) -> Rounding? {
  if @places() is some(step) { return Rounding { direction, step } }
  if @eat_significant_figures() { fail Problem.significant_figures }

  amount = if @starts_literal() { @written_step() } else { @spelled_step() }
  if amount is some(step) and step.units.is_percent() { return Rounding { direction, step } }
  measured = if amount is some(step) and not step.units.is_plain() {
    step
  } else {
    @step_in_units(amount?.base)
  }

  @refuse_unread_step(has_step: amount is not none or measured is not none)
  if measured is some(step) { return Rounding { direction, step } }

  step = try amount
  counts_things = @is_kind(:word) and @is_only_prose(0) and not @starts_remark()
  if counts_things and (@touches() or not is_firm) { @refuse_step() }
  Rounding { direction, step, counts_things }
}

// As in `2 places`, `two decimal places` and `2 d.p.`
fn Reader.places(edit self) -> Quantity? {
  count = try (@peek().to_int() else if @peek() == "no" { 0 } else { count_word(@peek()) })
  if @peek(1) is "place" | "places" | "decimal" | "decimals" | "dp" | "dps" | "pl" {
    @at += 2
    _ = @eat(["places"]) or @eat(["place"])
  } else if not @eat_abbreviation("d", "p") {
    return none
  }

  Quantity.of(Ratio.fraction(1, 10)).raised(Quantity.of(Ratio.from_int(count)))
}

fn Reader.starts_places(self, ahead: Size) -> Bool {
  var reader = Reader { ..self, at: @at + ahead }
  (reader.places() catch _ { return true }) is not none
}

// Reads a count and these letters with their points, or else nothing.
fn Reader.eat_abbreviation(edit self, first: Str, second: Str) -> Bool {
  if (@peek(1), @peek(2), @peek(3)) != (first, ".", second) { return false }
  @at += 4
  _ = @eat(["."])
  true
}

// As in `3 sig figs`, whose 3 would otherwise be a step.
fn Reader.eat_significant_figures(edit self) -> Bool {
  if not @is_kind(:number) and count_word(@peek()) is none { return false }
  if @peek(1) is not "significant" | "sig" | "sf" and not is_figures(@peek(1)) {
    return @eat_abbreviation("s", "f")
  }

  @at += 2
  if is_figures(@peek()) { @at += 1 }
  true
}

fn is_figures(word: Str) -> Bool { singular(word) is "fig" | "figure" | "digit" }

fn singular(word: Str) -> Str { word.trim_suffix("s") }

// Unlike other quantities, a step may be `1/8`, `1/16th` or `16th`.
fn Reader.written_step(edit self) -> Quantity {
  step = @quantity()
  if not step.units.is_plain() { return step }
  if @eat_ordinal_ending() { return Quantity.of(Ratio.from_int(1)).over(step) }
  if not (@is_fraction_bar() and @is_kind(:number, 1)) { return step }

  @at += 1
  parts = @quantity()
  _ = @eat_ordinal_ending()
  step.over(parts)
}

fn Reader.eat_ordinal_ending(edit self) -> Bool {
  is_ending = @touches() and singular(@peek()) is "nd" | "rd" | "th"
  if is_ending { @at += 1 }
  is_ending
}

// As in `five`, `hundreds`, `one tenth` and `half million`.
fn Reader.spelled_step(edit self) -> Quantity? {
  if @name() is not none { return none }
  after_one = if @is_hyphen(1) { 2 } else { 1 }
  if @peek() == "one" and fraction_word(singular(@peek(after_one))) is not none { @at += after_one }

  word = singular(@peek())
  amount = fraction_word(word) else Ratio.from_int(try (count_word(word) else multiplier(word)))
  @at += 1
  Quantity.of(@multiplied(amount))
}

// Reads a step's unit if it has one, as in `hour`, `5 cent`, `half an hour` and `15-minute`.
fn Reader.step_in_units(edit self, amount: Ratio?) -> Quantity? {
  var ahead = copy self
  if amount is some(number) {
    // In `$23 a day, rounded to the nearest 5 a day`, the step isn't five days.
    is_part = ahead.eat_in_step("of") or number.is_less(Ratio.from_int(1))
    _ = is_part and (ahead.eat_in_step("a") or ahead.eat_in_step("an"))
    if ahead.is_hyphen(0) { ahead.at += 1 }
  }

  count = amount else Ratio.from_int(1)
  step = if is_coin(ahead.peek()) {
    ahead.at += 1
    Quantity.of(count.times(Ratio.fraction(1, 100)))
  } else {
    Quantity.of(count, try ahead.units())
  }

  self = ahead
  step
}

// Reads this word and any hyphen before it, or else nothing.
fn Reader.eat_in_step(edit self, word: Str) -> Bool {
  @eat([word]) or @is_hyphen(0) and @eat(["-", word])
}

// A slash in a step is a fraction bar or "per", so only a hyphen joins its words.
fn Reader.is_hyphen(self, ahead: Size) -> Bool {
  @peek(ahead) == "-" and is_joiner_token(@tokens, @at + ahead)
}

// Looks through the words that still describe the step for any that would change its size, as in
// `whole packs of 6`, `the next billable hour` and `an hour and a half`.
fn Reader.refuse_unread_step(edit self, has_step: Bool) {
  // As in `10^2`, `1/n`, `2nd place` and `-2 places`.
  is_unfinished = if has_step {
    @touches()
        and (@peek() == "^" or @is_kind(:superscript) or @peek() == "/" and @name(1) is not none)
      or singular(@peek()) == "place"
  } else {
    @peek() is "-" | "−" | "+" and @touches(1) and @starts_number(1)
  }

  if is_unfinished { @refuse_step() }

  var ahead = copy self, follows_of = false
  loop {
    if ahead.starts_other_value() and not follows_of { return }
    if ahead.starts_other_value() or ahead.is_size() {
      @at = ahead.at
      @refuse_step()
    }

    if not ahead.describes_step(follows_of) { return }
    follows_of = follows_of or ahead.peek() == "of"
    ahead.at += 1
  }
}

// One that isn't written out. After "of" it would multiply.
fn Reader.starts_other_value(self) -> Bool {
  @name() is not none
    or @peek() == "previous"
    or fixed_meaning(@peek()) is :operand(_) | :open
    or @peek() == "-" and not @is_hyphen(0)
}

// `to fill the yard` ends at "the", but `a bit of a yard` and `half a dozen` go on.
fn Reader.describes_step(self, follows_of: Bool) -> Bool {
  match @peek() {
    "of" | "about" => true
    _ if @is_kind(:word) and @is_hyphen(1) => true
    "and" => @peek(1) == "a" and is_number_word(@peek(2))
    word if fixed_meaning(word) is :filler => follows_of or is_number_word(@peek(1))
    else => @is_hyphen(0) or @is_only_prose(0) and not @starts_remark()
  }
}

// Reads the word that can't be followed, so that it isn't dimmed. A value is left to be read whole.
fn Reader.refuse_step(edit self) {
  if not (@starts_literal() or @starts_other_value()) { @at += 1 }
  fail Problem.unclear_step
}

fn Reader.is_size(self) -> Bool {
  @starts_literal()
    or @is_unit(0) and @peek() != "in"
    or is_number_word(@peek())
    or is_coin(@peek())
    or singular(@peek()) is "decimal" | "dec" | "dp" | "digit" | "significant" | "multiple"
}

fn is_coin(word: Str) -> Bool {
  word is "cent" | "cents" | "¢" | "penny" | "pennies" | "pence"
}

// As in `rounded up to 5 for safety`.
fn Reader.starts_remark(self) -> Bool {
  fixed_meaning(@peek()) is :filler or remark_words.has(@peek())
}

const remark_words = [
  "for", "so", "or", "if", "on", "with", "from", "by", "because", "since", "when", "then", "but",
  "each", "please",
]

fn count_word(word: Str) -> Int? {
  ["zero", "one", "two", "three", "four", "five", "six", "seven", "eight", "nine", "ten"].find(word)
}

table fraction_word(word: Str) -> Ratio? {
  "half"       => Ratio.fraction(1, 2)
  "quarter"    => Ratio.fraction(1, 4)
  "eighth"     => Ratio.fraction(1, 8)
  "tenth"      => Ratio.fraction(1, 10)
  "sixteenth"  => Ratio.fraction(1, 16)
  "hundredth"  => Ratio.fraction(1, 100)
  "thousandth" => Ratio.fraction(1, 1000)
  else         => none
}

// The pad can't work with these, but they're still numbers.
const other_number_words = [
  "eleven", "twelve", "dozen", "thirteen", "fourteen", "fifteen", "sixteen", "seventeen",
  "eighteen", "nineteen", "twenty", "thirty", "forty", "fifty", "sixty", "seventy", "eighty",
  "ninety", "third", "fifth", "ninth", "twelfth",
]

// That includes plurals and fractions, such as "twenties" and "millionths".
fn is_number_word(written: Str) -> Bool {
  word = singular(written)
  stem = word.trim_suffix("th")
  root = if stem.strip_suffix("ie") is some(start) { "{start}y" } else { "{stem}" }
  fraction_word(word) is not none
    or written is "halves" | "sixes"
    or other_number_words.has(word)
    or other_number_words.has(root)
    or (count_word(root) else multiplier(root)) is not none
}
