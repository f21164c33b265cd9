// Picks the arithmetic out of a line's phrases, and puts it in the order that it's worked in.
//
// Words are skipped, but a value never is. A line whose values don't join up is an error.
part off

import ./origin { Reach }
import ./phrases { Operand, Operator, Phrase, Suffix, Total, leads_to_value, starts_value }
import ./problems { Problem }
import ./tokens { Token }
import ./units { Units }
import ./wording { is_joined_to_last, is_joined_to_next }

// Steps are in postfix order, so that neither parsing nor working them out has to recurse.
// Only the values can show whether some words are used, so a step says where such a `word` starts.
pub type Step =
  | push(Operand)
  | negate(word: Size)
  | apply(Operator)
  | finish(Suffix)
  // Less deposit: $100. It negates, unless the total is carried forward, which it never is by a
  // line that uses both the grand total and its block's.
  | deduct(word: Size, may_carry: Bool)
  // The rest are for "off", and keep it from raising a price.
  // $120 at 25% off. With no percentage, it just multiplies.
  | discount(word: Size)
  // $120 + 10% off. It negates a percentage that isn't negative, so that adding it takes it off.
  | negate_discount(word: Size)
  // -10% off $120. It undoes the minus, if that has left a negative percentage. `off` is given if
  // that word has no other use.
  | undo_discount_minus(minus: Size, off: Size?)
  // less n x $5 off. It refuses money off that works out negative.
  | refuse_negative_saving(is_subtracted: Bool)
  // 15% off the price of $120. It refuses a percentage as a factor, since the saving would pass for
  // the price.
  | refuse_percentage

// How many values it works on.
pub table Step.arity(self) -> Int {
  :push(_)                  => 0
  :apply(_) or :discount(_) => 2
  else                      => 1
}

pub type Role = number | name | operator

// A part of the line that the arithmetic uses. Everything else is prose.
pub data Mark { role: Role, start: Size, end: Size }

// A line of prose has no steps. If there's a problem, the steps may be incomplete. `reach` is that
// of its names, even those inside a quantity such as `$n`.
pub data Formula {
  steps: List<Step> = [],
  marks: List<Mark> = [],
  problem: Problem? = none,
  reach: Reach = :no_total,
  money_off: Map<Size, MoneyOff> = Map(),  // by the step that pushes the amount, as it was parsed
}

pub fn Formula.uses(self, total: Total) -> Bool {
  @steps.any(step => step is :push(operand) and operand.counts_as() == total)
}

pub fn Formula.uses_block_total(self) -> Bool { @uses(:block) or @uses(:cost) }
pub fn Formula.uses_any_total(self) -> Bool { @uses_block_total() or @uses(:grand) }
pub fn Formula.uses_both_totals(self) -> Bool { @uses_block_total() and @uses(:grand) }

// The widest total that it uses, if it uses any.
pub fn Formula.total_word(self) -> Total {
  if @uses(:grand) { :grand } else if @uses(:cost) { :cost } else { :block }
}

// What `previous` stands for, if it's used.
pub fn Formula.previous(self) -> read Operand? {
  :push(operand) = try @steps.first_where(step => step is :push(:previous(_, _))) else return none
  operand
}

// The same formula, with `previous` counted as an ordinary line and not as a total.
pub fn Formula.with_previous_as_line(self) -> Formula {
  steps: List<Step> = @steps.map(step => match step {
    :push(:previous(line, _)) => Step.push(:previous(line, none))
    else => step
  })

  Formula { ..self, steps }
}

// The one value that it only shows, perhaps converted or rounded.
pub fn Formula.shown(self) -> read Operand? {
  [:push(operand), ..] = @steps else return none
  is_shown = @problem is none and @steps[1..].all(step => step is :finish(:convert(_) | :round(_)))
  if is_shown { operand } else { none }
}

// Later totals treat such a line the same even if it's broken, so that a total of different kinds
// is an error each time it's shown.
pub fn Formula.is_subtotal(self) -> Bool { @shown()?.counts_as() is not none }

// Takes off the whole answer, for the "less" that begins a label.
pub fn Formula.deduct(edit self, word: Token) {
  if @marks.is_empty() or @takes_off() { return }
  @steps.push(:deduct(word.start, not @uses_both_totals()))
  @marks.insert(0, Mark { role: :operator, start: word.start, end: word.end })
}

// Whether its first value has a minus sign, or is a percentage off something.
fn Formula.takes_off(self) -> Bool {
  var depth = 0  // It's 1 just after the steps that work on the first value.
  for step in @steps {
    if step is :push(_) { depth += 1 } else if step is :apply(_) | :discount(_) { depth -= 1 }
    is_percentage_off = step is :apply(:off) and not @money_off.has(0)
    if depth == 1 and (step is :negate(_) or is_percentage_off) { return true }
  }

  false
}

type Pending =
  | parenthesis
  | sign(word: Size)
  | operator(Operator)
  | trailing_off(TrailingOff, word: Size)
  | proportion  // 20 as % of 50

const sign_precedence = 3  // -2^2 is -4.

type Parser {
  line: Str,
  phrases: [Phrase],
  sign: Size?,  // The one `:sign` phrase that isn't skipped.
  formula: Formula = Formula {},
  pending: List<Pending> = [],
  has_value: Bool = false,  // Whether an operator has something on its left to work on.
  // Whether an "off" that might be a discount's has come since the last operator.
  follows_off: Bool = false,
}

pub fn parse(line: Str, phrases: [Phrase]) -> Formula {
  if not phrases.any(phrase => phrase.meaning is :operand(_)) { return Formula {} }

  // A leading "less" is skipped if the line takes something off without it.
  unsigned = parse_with_sign(line, phrases, none)
  sign = phrases.find_last_where(phrase => phrase.meaning is :sign) else return unsigned
  if unsigned.takes_off() { unsigned } else { parse_with_sign(line, phrases, sign) }
}

fn parse_with_sign(line: Str, phrases: [Phrase], sign: Size?) -> Formula {
  var parser = Parser { line, phrases, sign }
  for at in 0..phrases.size { parser.read(at) }
  parser.expect_value()
  parser.flush(0)
  if not parser.pending.is_empty() { parser.report(:unclosed_parenthesis) }
  parser.formula
}

fn Parser.read(edit self, at: Size) {
  phrase = @phrases[at]
  match phrase.meaning {
    :prose | :filler => return
    :operand(operand) => {
      // This is reported ahead of the gaps that it may leave in the rest of the line.
      if operand is :invalid(problem) and problem.is_bad_money() { @report(problem) }
      @expect_operator(phrase)
      @formula.steps.push(:push(operand))
      @has_value = true
    }
    :operator(:power) if @touches_prose(at) => @report(:nothing_before("^"))
    :operator(operator) => if @has_value { @infix(operator) } else { @prefix(at, operator) }
    :connective(:off) => if not @read_off(at) { return }
    :connective(:of)
        if @has_value and @follows_as_percentage(at) and leads_to_value(@phrases, at) => {
      _ = @formula.steps.pop()  // The conversion waits for the division.
      @pending.push(:proportion)
      @has_value = false
    }
    :connective(operator) => if not @read_connective(at, operator) { return }
    :sign => if @sign == at { @pending.push(:sign(phrase.start)) } else { return }
    :suffix(suffix) => {
      if not @has_value { return }
      @flush(suffix.precedence())
      @formula.steps.push(:finish(suffix))
    }
    :refused(problem) => @report(problem)
    :open => {
      @expect_operator(phrase)
      @pending.push(:parenthesis)
      @has_value = false
    }
    :close => {
      @flush(0)
      if @pending.pop() is none { @report(:unopened_parenthesis) }
      @expect_value()
    }
  }

  role: Role = match phrase.meaning {
    :operand(:name(_) | :total(_) | :previous(_, _) | :invalid(:no_previous)) => :name
    :operand(_) => if phrase.has_named_number { :name } else { :number }
    else => :operator
  }

  @formula.marks.push(Mark { role, start: phrase.start, end: phrase.end })
  @formula.reach = @formula.reach.joined(phrase.reach)
}

// Only a line's first problem is kept.
fn Parser.report(edit self, take problem: Problem) {
  if @formula.problem is none { @formula.problem = problem }
}

fn Parser.last_used(self) -> Text {
  mark = @formula.marks.last() else return ""
  copy @line[mark.start..mark.end]
}

fn Parser.expect_operator(edit self, next: Phrase) {
  if @has_value { @report(:no_operator(@last_used(), next.text(@line))) }
}

fn Parser.expect_value(edit self) {
  if not @has_value { @report(:nothing_after(@last_used())) }
}

// Returns whether the word is used, which it is only between two values.
fn Parser.read_connective(edit self, at: Size, operator: Operator) -> Bool {
  is_used = @has_value and leads_to_value(@phrases, at)
  if is_used { @infix(operator) }
  is_used
}

fn Parser.infix(edit self, operator: Operator) {
  // Only powers group from the right.
  @flush(operator.precedence + if operator is :power { 1 } else { 0 })
  @guard_discount_before(operator)
  @pending.push(:operator(operator))
  @has_value = false
}

// After a skipped word, a minus has to look like a sign, as in `low was -3`. Otherwise the
// misspelled name in `lenght - 3` would leave an answer of -3.
fn Parser.prefix(edit self, at: Size, operator: Operator) {
  phrase = @phrases[at]
  follows_prose = at > 0 and @phrases[at - 1].meaning.is_prose()
  looks_like_sign = starts_value(@phrases, at + 1)
    and phrase.end == @phrases[at + 1].start
    and (at == 0 or @phrases[at - 1].end < phrase.start)
  match operator {
    :subtract if looks_like_sign or not follows_prose => @pending.push(:sign(phrase.start))
    :add if at == 0 => {}
    else => @report(:nothing_before(phrase.text(@line)))
  }
}

// In `area m^2`, the power is the skipped word's.
fn Parser.touches_prose(self, at: Size) -> Bool {
  at > 0 and @phrases[at - 1].meaning.is_prose() and @phrases[at - 1].end == @phrases[at].start
}

fn Parser.follows_as_percentage(self, at: Size) -> Bool {
  at > 0 and @phrases[at - 1].meaning is :suffix(:convert(units)) and units.is_percent()
}

// Emits the pending operators that bind at least this tightly, back to the nearest parenthesis.
fn Parser.flush(edit self, precedence: Int) {
  loop {
    match @pending.last() {
      some(:sign(word)) if sign_precedence >= precedence => @formula.steps.push(:negate(word))
      some(:operator(held)) if held.precedence >= precedence => @formula.steps.push(:apply(held))
      some(:trailing_off(off, word)) if off.precedence() >= precedence =>
        @formula.finish_trailing_off(off, word)
      some(:proportion) if precedence == 0 =>
        @formula.steps.append([:apply(:divide), :finish(:convert(Units.of(:percent)))])
      else => return
    }

    _ = @pending.pop()
  }
}
