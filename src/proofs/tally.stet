// Shows that a running sum keeps up with its lines, one at a time.
part of tally

spec fn is_next_total(next: Outcome, total: Outcome, line: Outcome) -> Bool {
  (next is :blocked(_)) == (total is :blocked(_) or line is :error(_) | :blocked(_))
    and match (total, line) {
      (_, :prose) | (:error(_), :answer(_)) => next == total
      (:prose, :answer(_)) => next == line
      (:answer(sum), :answer(more)) => next is :answer(after) and after.is_sum(sum, more)
        or next is :error(problem) and (problem is :too_large or not sum.units.is_like(more.units))
      else => true
    }
}

proof fn one_more_outcome(outcomes: [Outcome], total: Outcome, line: Outcome, next: Outcome) {
  require is_total(total, outcomes), is_next_total(next, total, line)
  claim is_total(next, outcomes + [line])

  if total is :prose { prose_adds_nothing(outcomes) }
  if total is :answer(sum) and line is :answer(more) and next is :answer(after) {
    sums_agree(sum.base, more.base, after.base, exact_sum(outcomes))
  }
}

proof fn prose_adds_nothing(outcomes: [Outcome]) {
  require every outcome in outcomes { outcome is :prose }
  claim exact_sum(outcomes) == Fraction { top: 0, bottom: 1 }
}

proof fn sums_agree(sum: Ratio, more: Ratio, after: Ratio, exact: Fraction) {
  require sum.equals(exact.top, exact.bottom), after.is_sum(sum, more)
  claim after.equals(
    exact.top * more.bottom() + more.top() * exact.bottom,
    exact.bottom * more.bottom(),
  )
}
