// Reads the word "off", which may follow money, trail a percentage, join two values or be prose.
part of formula

// Returns whether the word is used. For money off, that's decided later.
fn Parser.read_off(edit self, at: Size) -> Bool {
  if @says_something_comes_off(at) { @follows_off = true }
  if @is_money_off(at) { return @read_money_off(at) }
  @trails_percentage(at) and @read_trailing_off(at) or @read_connective(at, :off)
}

// Unlike the "off" in `off-peak`, `write-off` and `paid off`.
fn Parser.says_something_comes_off(self, off: Size) -> Bool {
  @has_value
    and not is_joined_to_next(@line, @phrases, off)
    and not is_joined_to_last(@line, @phrases, off)
    and not @phrases[off - 1].text(@line).equals_no_case_ascii("paid")
}

// The value on this operator's left may be a discount. Its minus mustn't raise the price in
// `-10% off $120`, and it mustn't be multiplied in `15% off the price of $120`.
fn Parser.guard_discount_before(edit self, operator: Operator) {
  if operator is :off { @formula.undo_discount_minus() }
  if operator is :multiply | :of and @follows_off { @formula.steps.push(:refuse_percentage) }
  @follows_off = false
}

// An "off" straight after an amount of money. It's left to money_off.stet to use or skip.
pub data MoneyOff { word: Mark, follows_plus: Bool, next: AfterOff }
pub type AfterOff = prose | minus | other

// As in `$10 off` and `$10/night off`, but not `$5 off $20`.
fn Parser.is_money_off(self, off: Size) -> Bool {
  off > 0
    and @ends_price(off - 1)
    and not is_joined_to_next(@line, @phrases, off)
    and not starts_value(@phrases, off + 1)
}

// Whether it's money, or the last part of the item that some money is for, as in `$10/half-day`.
fn Parser.ends_price(self, last: Size) -> Bool {
  var at = last
  while at > 0 and @phrases[at].meaning.is_prose() and @phrases[at - 1].touches(@phrases[at]) {
    at -= 1
  }

  @phrases[last].has_currency or @phrases[at].begins_priced_item
}

// It's an operator too in `$10 off the total`, but not in `$10 off - $3`.
fn Parser.read_money_off(edit self, at: Size) -> Bool {
  (phrase, next) = (@phrases[at], @after_off(at + 1))
  follows_plus =
    @pending.last_where(held => held is not :sign(_) | :parenthesis) is some(:operator(:add))
  word = Mark { role: :operator, start: phrase.start, end: phrase.end }
  @formula.money_off[@formula.steps.size - 1] = MoneyOff { word, follows_plus, next }
  next is not :minus and @read_connective(at, :off)
}

fn Parser.after_off(self, next: Size) -> AfterOff {
  match @phrases.get(next)?.meaning {
    some(:operator(:subtract)) if starts_value(@phrases, next + 1) => :minus
    some(:connective(_)) if leads_to_value(@phrases, next) => :other
    some(:prose | :filler | :connective(_)) if @phrases[next].is_word(@line) => :prose
    else => :other
  }
}

// An "off" whose price came before its percentage, by the operator that's between them.
type TrailingOff =
  | multiplied  // $120 at 10% off
  | added       // $120 + 10% off
  | subtracted  // $120 - 10% off

// The first stands in for its multiplication, and the others act as the percentage's sign.
fn TrailingOff.precedence(self) -> Int {
  if self is :multiplied { Operator.multiply.precedence } else { sign_precedence }
}

// Whether this "off" has no value of its own, and follows what may be a percentage. In
// `25% off - $5`, what follows is a subtraction.
fn Parser.trails_percentage(self, off: Size) -> Bool {
  has_own_value =
    leads_to_value(@phrases, off) and @phrases[off + 1].meaning is not :operator(:subtract)
  if has_own_value or not @has_value or is_joined_to_next(@line, @phrases, off) { return false }
  match @phrases[off - 1].meaning {
    :operand(:number(quantity)) => quantity.units.is_percent()
    :operand(:name(_) | :total(_) | :previous(_, _)) | :close | :suffix(_) => true
    else => false
  }
}

// Returns whether there's a pending product or sum for it to apply to.
fn Parser.read_trailing_off(edit self, at: Size) -> Bool {
  word = @phrases[at].start
  last = @pending.find_last_where(held => held is not :sign(_) | :parenthesis) else return false
  if @pending[last] is :operator(:multiply) {
    @pending[last] = :trailing_off(:multiplied, word)
    return true
  }

  // The percentage may be a share of another, as in `$120 and 50% of 10% off`.
  sum = @pending[..last + 1].find_last_where(
    held => held is not :sign(_) | :parenthesis | :operator(:of)
  ) else return false
  off: TrailingOff = match @pending[sum] {
    :operator(:add) => :added
    :operator(:subtract) => :subtracted
    else => return false
  }

  @pending.insert(sum + 1, :trailing_off(off, word))
  true
}

// Adds its steps, once those of its percentage are complete.
fn Formula.finish_trailing_off(edit self, off: TrailingOff, word: Size) {
  match off {
    :multiplied => {
      @undo_discount_minus()
      @steps.push(:discount(word))
    }
    :added => {
      @undo_discount_minus()
      @steps.push(:negate_discount(word))
    }
    // The minus takes it off already, so this one is only used to skip a second minus.
    :subtracted => if @latest_sign() is none { @unmark(word) } else { @undo_discount_minus(word) }
  }
}

// The latest value has an "off" after it, so a minus sign on it, or on a factor, may be skipped.
fn Formula.undo_discount_minus(edit self, off: Size? = none) {
  minus = @latest_sign() else return

  // A written percentage's is dimmed even if the line turns out to have no answer.
  if @steps.last_items(2) is [:push(:number(share)), :negate(_)] and share.is_discount() {
    @unmark(minus)
  }

  @steps.push(:undo_discount_minus(minus, off))
}

// A minus inside a sum or a power isn't the sign of the whole, so their steps are passed over.
fn Formula.latest_sign(self) -> Size? {
  var factors_left = 1, to_pass = 0
  for step in reverse @steps {
    match step {
      _ if to_pass > 0 => to_pass += step.arity() - 1
      _ if factors_left == 0 => break
      :negate(word) => return word
      :apply(:multiply | :divide | :of | :off) | :discount(_) => factors_left += 1
      :finish(:attach(_) | :convert(_) | :round(_)) | :refuse_percentage => {}
      else => (factors_left, to_pass) = (factors_left - 1, step.arity())
    }
  }

  none
}

fn Formula.unmark(edit self, word: Size) {
  at = @marks.find_last_where(mark => mark.start == word) else panic("a pending word is marked")
  _ = @marks.remove(at)
}
