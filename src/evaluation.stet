// Works a formula out.
part proofs/evaluation

import ./basis { Basis, Treatment }
import ./block
import ./formula { Formula, Step }
import ./grand_total
import ./line { Line, Outcome }
import ./phrases { Operand, Operator, Suffix, Total }
import ./problems { Problem }
import ./quantity { Quantity }
import ./ratio { Ratio }
import ./tally
import ./working { Working, is_applied, is_change, is_finished, is_value_of }

// Those that a formula doesn't use needn't be filled in.
pub data Totals { block: Outcome = :prose, cost: Outcome = :prose, grand: Outcome = :prose }

pub fn Totals.of(self, total: Total) -> read Outcome {
  match total {
    :block => @block
    :cost => @cost
    :grand => @grand
  }
}

// Whether each one that the formula uses is the total of these lines.
pub spec fn Totals.are_right(self, formula: Formula, above: [Line]) -> Bool {
  items = block.counted(above)
  (if formula.uses(:block) {
    tally.is_total(@block, tally.amounts(items)) or tally.is_refused(@block, items)
  })
    and (if formula.uses(:cost) {
      tally.is_total_cost(@cost, items) or tally.is_refused(@cost, items)
    })
    and (if formula.uses(:grand) { grand_total.is_grand_total(@grand, above) })
}

// What a formula can refer to: the lines above it, and their totals.
pub data Context { above: [Line], totals: read Totals }

// Where a block's total and its total cost both have answers, they're the same.
pub fn Context.total_used_by(self, formula: Formula) -> read Outcome {
  if formula.previous() is some(:previous(line, some(_)))
      and @above[line].origin.stands_for is some(total) {
    return total.exact
  }

  @totals.of(formula.total_word())
}

spec fn Context.is_broken(self, step: Step) -> Bool {
  step is :push(:name(line) | :previous(line, _))
      and line < @above.size
      and @above[line].outcome is :error(_) | :blocked(_)
    or step is :push(:total(total)) and @totals.of(total) is :blocked(_)
}

spec fn is_total(step: Step) -> Bool { step is :push(:total(_) | :previous(_, some(_))) }

// `treatment` is what a later total does with the line. `skipped` has the start of each word that
// the formula marked, and that its values then turned out not to need.
pub data Evaluation { outcome: Outcome, treatment: Treatment = :added, skipped: Set<Size> = Set() }

pub fn evaluate(formula: Formula, context: Context) -> Evaluation {
  proved require context.totals.are_right(formula, context.above)

  // A line is blocked just when it can be read and uses something broken.
  claim (result.outcome is :blocked(_))
    == (formula.problem is none and any step in formula.steps { context.is_broken(step) })

  // A line that can't be worked out never passes for prose, which a total would go on without.
  claim (result.outcome is :prose) == (formula.problem is none and formula.steps.is_empty())

  // An answer rests only on other answers.
  claim if result.outcome is :answer(_) {
    formula.problem is none and every step in formula.steps { not context.is_broken(step) }
  }

  // An answer is exactly what the whole formula comes to, and is treated as its shape says.
  claim if result.outcome is :answer(answer) {
    any shown: Working {
      shown.steps() == formula.steps
        and shown.is_right(context.above, context.totals)
        and shown.value() == answer
        and shown.treatment() == result.treatment
    }
  }

  // A line that's broken, or that doesn't use the total, is never left out or taken for the total.
  claim if result.treatment is not :added {
    result.outcome is :answer(_) and any step in formula.steps { is_total(step) }
  }

  if formula.problem is some(problem) { return Evaluation { outcome: :error(problem) } }
  if formula.steps.is_empty() { return Evaluation { outcome: :prose } }
  for step in formula.steps {
    if context.broken_line(step) is some(line) { return Evaluation { outcome: :blocked(line) } }
  }

  var skipped = Set<Size>()
  value = run(formula.steps, context, edit skipped) catch problem {
    return Evaluation { outcome: :error(problem), skipped }
  }

  Evaluation {
    outcome: :answer(value.quantity),
    treatment: treatment_of(formula, value.basis),
    skipped,
  }
}

fn treatment_of(formula: Formula, basis: Basis) -> Treatment {
  if formula.uses_both_totals() { return :left_out }
  if basis is :total and formula.uses(:grand) { :carried } else { basis.treatment }
}

// The shape of a formula that has an answer, and uses no total, if this name were the total.
pub fn shape_around(name: Operand, formula: Formula, above: [Line]) -> Basis {
  line = name.line() else panic("a name has a line")
  steps: List<Step> = formula.steps.map(step => match step {
    :push(operand) if operand == name => Step.push(:total(:block))
    :deduct(word, _) => Step.negate(word)  // Only a real total is carried forward.
    else => step
  })

  totals = Totals { block: above[line].outcome }
  var skipped = Set<Size>()
  value = run(steps, Context { above, totals }, edit skipped) catch _ { return :other }
  value.basis
}

// The percentage that these steps come to, if they do, with no total and no broken name.
pub fn percentage_in(steps: [Step], above: [Line]) -> Quantity? {
  context = Context { above, totals: Totals {} }
  if steps.any(step => context.broken_line(step) is not none) { return none }
  var skipped = Set<Size>()
  value = run(steps, context, edit skipped) catch _ { return none }
  if value.basis is :percentage { value.quantity } else { none }
}

// The line with an error that this step depends on, however indirectly.
fn Context.broken_line(self, step: Step) -> Size? {
  match step {
    :push(:name(line) | :previous(line, _)) => match @above[line].outcome {
      :error(_) => line
      :blocked(cause) => cause
      :prose | :answer(_) => none
    }
    :push(:total(total)) if @totals.of(total) is :blocked(cause) => cause
    else => none
  }
}

// `has_reduction` is for a percentage that a discount has come off, such as `10% + 15% off`.
data Value { quantity: Quantity, basis: Basis, has_reduction: Bool }

// Only the quantity can show that a name, or a sum in parentheses, is a percentage.
fn Value.new(take quantity: Quantity, basis: Basis, has_reduction: Bool = false) -> Value {
  is_percentage = basis is :independent and quantity.units.is_percent()
  Value {
    quantity,
    basis: if is_percentage { :percentage } else { basis },
    has_reduction: has_reduction and quantity.units.is_percent(),
  }
}

// Taking that off in turn would put the discount on the price, as in `$120 - (10% + 15% off)`.
fn Value.check_can_come_off(self) {
  if @has_reduction { fail Problem.nested_discount }
}

fn Value.negated(self) -> Value { Value(@quantity.negated(), @basis.negated(), @has_reduction) }

fn Value.applied(self, operator: Operator, right: Value) -> Value {
  if operator is :off { @check_can_come_off() }
  if operator is :subtract { right.check_can_come_off() }
  Value(
    apply(operator, @quantity, right.quantity),
    @basis.applied(operator, right.basis),
    @has_reduction or right.has_reduction,
  )
}

// Whether that's how it was worked out.
spec fn Value.follows(self, shown: Working, context: Context) -> Bool {
  shown.is_right(context.above, context.totals)
    and shown.value() == @quantity
    and (@basis is :independent | :percentage) == not shown.uses_total()
    and (@basis is :percentage) == shown.is_percentage()
    and (@basis is :total) == shown.is_total()
    and (@basis is :negated_total) == shown.is_negated_total()
    and (@basis is :share) == shown.is_share_of_total()
    and (@basis is :adjusted) == shown.carries_total()
}

fn run(steps: [Step], context: Context, edit skipped: Set<Size>) -> Value {
  spec uses_total = any step in steps { is_total(step) }
  claim if succeeds and not uses_total { result.basis is :independent | :percentage }
  claim if succeeds {
    any shown: Working { shown.steps() == steps and result.follows(shown, context) }
  }

  var stack = List<Value>()
  spec var workings: List<Working> = []
  for done, step in steps {
    invariant uses_total or every held in stack { held.basis is :independent | :percentage }
    invariant workings.size == stack.size and all_steps(workings) == steps[..done]
    invariant every at, held in stack { held.follows(workings[at], context) }

    value = next_value(step, edit stack, context, edit skipped)
    spec shown = next_working(step, workings, value.quantity)

    // These kinds of step are too much for the prover to take at once.
    prove if step is :negate_discount(_) { value.follows(shown, context) }
    prove if step is :undo_discount_minus(_, _) { value.follows(shown, context) }
    prove if step is :negate(_) | :deduct(_, _) | :finish(_) { value.follows(shown, context) }
    prove if step is :discount(_) { value.follows(shown, context) }
    proof step_is_kept(step, workings, value.quantity)
    spec workings = workings[..stack.size] + [shown]
    stack.push(value)
  }

  if stack.size > 1 {
    panic("a formula with no problem joins up all of its values")
  }

  pop(edit stack)
}

// Takes the step's inputs off the stack, and returns what it makes of them.
fn next_value(
  step: Step,
  edit stack: List<Value>,
  context: Context,
  edit skipped: Set<Size>,
) -> Value {
  match step {
    :push(operand) => Value(context.value_of(operand), Basis.of(operand))
    :negate(_) => {
      last = pop(edit stack)
      last.check_can_come_off()
      last.negated()
    }
    :negate_discount(word) => {
      share = pop(edit stack)
      share.check_can_come_off()
      if share.quantity.is_discount() {
        Value { ..share.negated(), has_reduction: true }
      } else {
        skipped.add(word)
        share
      }
    }
    :undo_discount_minus(minus, off) => {
      share = pop(edit stack)
      if share.quantity.negated().is_discount() {
        skipped.add(minus)
        share.negated()
      } else {
        if off is some(word) { skipped.add(word) }
        share
      }
    }
    :deduct(word, may_carry) => {
      whole = pop(edit stack)
      if may_carry and whole.basis.treatment is :carried {
        skipped.add(word)
        whole
      } else {
        whole.negated()
      }
    }
    :refuse_negative_saving(is_subtracted) => {
      last = pop(edit stack)
      saving = if is_subtracted { last.quantity.base } else { last.quantity.base.negated() }
      if saving.is_negative() { fail Problem.negative_discount }
      last
    }
    :refuse_percentage => {
      last = pop(edit stack)
      if last.quantity.units.is_percent() { fail Problem.unclear_percentage_off }
      last
    }
    :finish(suffix) => {
      last = pop(edit stack)
      Value(finish(suffix, last.quantity), last.basis.finished(suffix), last.has_reduction)
    }
    :apply(operator) => {
      right = pop(edit stack)
      pop(edit stack).applied(operator, right)
    }
    :discount(word) => {
      share = pop(edit stack)
      price = pop(edit stack)
      if share.quantity.units.is_percent() {
        share.applied(:off, price)
      } else {
        skipped.add(word)
        price.applied(:multiply, share)
      }
    }
  }
}

fn pop(edit stack: List<Value>) -> Value {
  stack.pop() else panic("a formula with no problem has a value for each operator")
}

fn Context.value_of(self, operand: Operand) -> Quantity {
  claim if succeeds { is_value_of(result, operand, @above, @totals) }

  match operand {
    :number(quantity) => quantity
    :invalid(problem) => fail problem
    :name(line) | :previous(line, _) => {
      :answer(quantity) = @above[line].outcome else panic("a name that isn't broken has an answer")
      quantity
    }
    :total(total) => match @totals.of(total) {
      :answer(quantity) => quantity
      :error(problem) => fail problem
      :prose => fail Problem.nothing_to_total
      :blocked(_) => panic("a blocked formula isn't run")
    }
  }
}

fn apply(operator: Operator, left: Quantity, right: Quantity) -> Quantity {
  claim if succeeds { is_applied(result, operator, left, right) }

  // A price never goes up by a percentage that comes off it.
  claim if succeeds and left.base.top() >= 0 and right.base.top() >= 0 {
    (if operator is :off { result.base.is_at_most(right.base) })
      and (if operator is :subtract { result.base.is_at_most(left.base) })
  }

  claim if succeeds and operator is :add and left.base.top() >= 0 and right.base.top() <= 0 {
    result.base.is_at_most(left.base)
  }

  match operator {
    :add => left.plus(as_change(left, right))
    :subtract => left.minus(as_change(left, right))
    :multiply => left.times(right)
    :divide => left.over(right)
    :power => left.raised(right)
    // `5 m of 3 mm wire` isn't a product.
    :of if not left.units.is_plain() and not left.units.is_percent() => fail Problem.bad_share
    :of => left.times(right)
    :off if not left.units.is_percent() => fail Problem.bad_discount
    :off => right.minus(left.times(right))
  }
}

// In `$50 + 10%`, what's added is a tenth of the $50. In `5% + 10%` it's just the 10%.
fn as_change(start: Quantity, change: Quantity) -> Quantity {
  claim if succeeds { is_change(result, start, change) }
  claim if succeeds and start.base.top() >= 0 {
    (if change.base.top() >= 0 { result.base.top() >= 0 })
      and (if change.base.top() <= 0 { result.base.top() <= 0 })
  }

  if change.units.is_percent() and not start.units.is_percent() {
    start.times(change)
  } else {
    change
  }
}

fn finish(suffix: Suffix, value: Quantity) -> Quantity {
  claim if succeeds { is_finished(result, suffix, value) }

  match suffix {
    :attach(units) if value.units.is_plain() => Quantity.of(value.base, units)
    :raise(power) => value.raised(Quantity.of(Ratio.from_int(power)))
    :attach(units) | :convert(units) => value.converted(units)
    :round(rounding) => {
      rounding.check_suits(value)
      value.rounded(rounding.direction, rounding.step)
    }
    :per(units) => value.per(units)
  }
}
