// A line that has been worked out.
import ./adjustment { CostChange }
import ./basis { Treatment }
import ./contribution { Contribution }
import ./follow_on { FollowOn }
import ./formula { Mark }
import ./origin { Origin }
import ./problems { Problem }
import ./quantity { Quantity }

// Lines are counted from 0.
pub type Outcome =
  | prose
  | answer(Quantity)
  | error(Problem)
  | blocked(broken_line: Size)  // It depends on a line that has an error.

pub fn Outcome.is_money(self) -> Bool { self is :answer(answer) and answer.units.is_money() }

// What a line does to the totals below it.
pub type Effect = heading | blank | entry(Treatment)

// The fields from `effect` on are what it tells later totals. The quantities that few lines have
// are frozen, to keep the rest small.
pub data Line {
  text: Text,
  marks: List<Mark>,
  outcome: Outcome,
  name: Text? = none,  // The one that it defines, as it was typed.
  effect: Effect,
  cost_change: Frozen<CostChange>? = none,       // That of a tax or discount line.
  follow_on: FollowOn = FollowOn {},             // What its use of `previous` does.
  contribution: Contribution = Contribution {},  // What it adds to a grand total.
  origin: Origin = Origin {},                    // The totals that it came from.
}

pub fn Line.is_named(self) -> Bool { @name is not none }

// What a later total counts it as.
pub fn Line.amount(self) -> Outcome {
  if @cost_change is some(change) { :answer(change.after) } else { @outcome }
}

// Whether totals leave out the last answer above it. `from_below` is the same of the next line.
pub spec fn Line.replaces_above(self, from_below: Bool) -> Bool {
  if @outcome is :prose { from_below } else { @follow_on.link is :takes_place }
}

pub spec fn texts(lines: [Line]) -> List<List<u8>> { lines.map(line => line.text.bytes) }

// What the margin says beside this line.
pub fn Line.margin(self) -> Text {
  match @outcome {
    :prose | :blocked(_) => ""
    :answer(quantity) => quantity.shown()
    :error(problem) => "error: {problem.message()}"
  }
}
