// What a line adds to a grand total, and whether that might repeat a total.
import ./evaluation { Context, shape_around }
import ./formula { Formula }
import ./line { Effect, Line, Outcome }
import ./origin { Reach, shows_total }
import ./quantity { Quantity }

pub data Contribution { part: Part = :nothing, might_repeat_total: Bool = false }

// How much of its answer it adds.
pub type Part =
  | nothing
  | whole
  | share_of_name  // 10% of net. It reaches a total, but is a new cost.
  | if_totaled     // It counts once a later line has used its block's total.
  // It carries this total forward, which has been counted already.
  | difference(from: Frozen<Quantity>)

// `may_wait` is for a named line, unless it takes the place of one that's counted already.
pub fn part_of(
  formula: Formula,
  outcome: Outcome,
  effect: Effect,
  may_wait: Bool,
  context: Context,
) -> Part {
  // A total that's shown, or carried forward, is never added whole to the lines that it came from.
  claim if effect is :heading | :blank | :entry(:left_out) { result is :nothing }
  claim if effect is :entry(:carried)
      and outcome is :answer(after)
      and context.total_used_by(formula) is :answer(before)
      and after.units.is_like(before.units) {
    if result is :difference(from) {
      from.value == before
    } else {
      result is :nothing and after.base == before.base
    }
  }

  // Only a named line waits for its block's total, and an unnamed cost, even a broken one, counts.
  claim if result is :if_totaled { may_wait and not formula.uses_any_total() }
  claim if effect is :entry(:added) and outcome is not :prose and not may_wait {
    result is :whole | :share_of_name or shows_total(formula, context.above)
  }

  if effect is :entry(:carried) { return change_made(outcome, context.total_used_by(formula)) }
  if effect is not :entry(:added) or outcome is :prose or shows_total(formula, context.above) {
    return :nothing
  }

  if formula.uses_any_total() { return :whole }
  if may_be_share_of_name(formula, outcome, context.above) { return :share_of_name }
  if may_wait { :if_totaled } else { :whole }
}

// A broken line is carried only if it just shows the grand total.
fn change_made(outcome: Outcome, total: Outcome) -> Part {
  (:answer(after), :answer(before)) = (outcome, total) else return :nothing
  if not after.units.is_same_kind(before.units) { return :whole }
  if after.base == before.base { :nothing } else { :difference(Frozen.of(before)) }
}

// There's no telling what a broken line would be, so the grand total mustn't go on without it.
fn may_be_share_of_name(formula: Formula, outcome: Outcome, above: [Line]) -> Bool {
  for step in formula.steps {
    :push(operand) = step else continue
    name = operand.line() else continue
    if not above[name].origin.shows_total { continue }
    (:answer(answer), :answer(total)) = (outcome, above[name].outcome) else return true
    if answer.units.is_same_kind(total.units) {
      return shape_around(operand, formula, above) is :share
    }
  }

  false
}

// `indirect` is the totals that the line reaches without using their words.
pub fn Contribution.new(take part: Part, outcome: Outcome, indirect: Reach) -> Contribution {
  Contribution { might_repeat_total: might_repeat_total(indirect, outcome, part), part }
}

fn might_repeat_total(indirect: Reach, outcome: Outcome, part: Part) -> Bool {
  if indirect is :no_total or part is :nothing | :share_of_name { return false }
  outcome is :answer(answer) and (indirect is :money_total or not answer.units.is_money())
}
