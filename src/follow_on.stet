// What later totals do with a line that uses `previous`. README.md has the table.
import ./formula { Formula }
import ./line { Line, Outcome }

// Whether it's money that's worked out from something that isn't, as `previous at $5 per m` is.
pub fn is_priced(outcome: Outcome, earlier: Line) -> Bool {
  outcome.is_money() and not earlier.outcome.is_money()
}

// A broken line isn't left out, since there's no telling what it would be.
pub fn is_left_out(parsed: Formula, outcome: Outcome, above: [Line]) -> Bool {
  some(:previous(line, none)) = parsed.previous() else return false
  above[line].effect is :entry(:left_out)
    and outcome is :answer(_)
    and not is_priced(outcome, above[line])
}
