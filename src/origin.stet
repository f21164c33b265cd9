// Which totals a line's answer came from. Later lines ask that when they use it, by its name or as
// `previous`, so that a grand total doesn't count those totals again.
import ./evaluation { Context }
import ./follow_on
import ./formula { Formula }
import ./line { Effect, Line, Outcome }
import ./phrases { Total }

pub data Origin {
  uses_block_total: Bool = false,
  uses_grand_total: Bool = false,
  shows_total: Bool = false,               // It just shows one, or a name for one.
  stands_for: Frozen<KnownTotal>? = none,  // What `previous` counts as below it.
  reach: Reach = :no_total,
}

// A total that a line shows or carries forward. One that's only shown may be rounded in the margin.
pub data KnownTotal { word: Total, exact: Outcome }

pub fn Origin.of(formula: Formula, outcome: Outcome, effect: Effect, context: Context) -> Origin {
  Origin {
    uses_block_total: formula.uses_block_total(),
    uses_grand_total: formula.uses(:grand),
    shows_total: shows_total(formula, context.above),
    stands_for: known_total(formula, outcome, effect, context),
    reach: reach_of(formula, context),
  }
}

// A tax or discount line uses the total cost, so a name for its share might repeat that.
pub fn Origin.of_adjustment() -> Origin { Origin { uses_block_total: true, reach: :money_total } }

// Whether it just shows a total, or a name for one.
pub fn shows_total(formula: Formula, above: [Line]) -> Bool {
  formula.is_subtotal() or formula.shown()?.line() is some(line) and above[line].origin.shows_total
}

fn known_total(
  formula: Formula,
  outcome: Outcome,
  effect: Effect,
  context: Context,
) -> Frozen<KnownTotal>? {
  is_carried = effect is :entry(:carried)
  if not (is_carried or formula.is_subtotal()) { return none }
  exact = if is_carried { outcome } else { context.total_used_by(formula) }
  Frozen.of(KnownTotal { word: formula.total_word(), exact })
}

// The totals that a value was worked out from. Their exact kinds don't matter. A grand total counts
// the lines of every total above it, so if it has an answer, either all of those totals that are
// money are of its kind, or none is money and they all are.
pub type Reach = no_total | other_total | money_total

pub table Reach.joined(self, other: Reach) -> Reach {
  :money_total | _            => :money_total
  _            | :money_total => :money_total
  :no_total    | :no_total    => :no_total
  _            | _            => :other_total
}

// Those that it uses itself, and those that it reaches through names and `previous`.
fn reach_of(formula: Formula, context: Context) -> Reach {
  var reach = formula.reach
  if formula.previous() is some(:previous(line, _)) {
    reach = reach.joined(context.above[line].origin.reach)
  }

  for step in formula.steps {
    if step is :push(:total(total)) and context.totals.of(total) is :answer(sum) {
      reach = reach.joined(if sum.units.is_money() { :money_total } else { :other_total })
    }
  }

  reach
}

// Those that it might repeat, since it reaches them only through names and `previous`.
pub fn indirect_reach(formula: Formula, above: [Line]) -> Reach {
  formula.reach.joined(follow_on.reach_through_previous(formula, above))
}
