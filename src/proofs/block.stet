// Shows that a running total keeps up with its block, one line at a time.
part of block

spec fn is_next_total(next: Outcome, total: Outcome, line: Outcome) -> Bool {
  (next is :blocked(_)) == (total is :blocked(_) or line is :error(_) | :blocked(_))
    and match (total, line) {
      (_, :prose) | (:error(_), :answer(_)) => next == total
      (:prose, :answer(_)) => next == line
      (:answer(sum), :answer(more)) => next is :answer(after) and after.is_sum(sum, more)
        or next is :error(problem) and (problem is :too_large or not sum.units.is_like(more.units))
      else => true
    }
}

proof fn one_more_line(above: [Line], line: Line) {
  spec lines = above + [line]
  claim ends_with_gap(lines)
    == (line.effect is :blank or line.effect is :entry(:left_out) and ends_with_gap(above))
  claim counted(lines)
    == (if begins_block(line, above) { [] } else { counted(above) })
      + (if line.effect is :entry(:added | :carried) { [line.outcome] } else { [] })
}

proof fn starts_afresh(above: [Line], carrier: Line, below: [Line]) {
  require carrier.effect is :entry(:carried)
  claim counted(above + [carrier] + below) == counted([carrier] + below)
  claim ends_with_gap(above + [carrier] + below) == ends_with_gap([carrier] + below)

  if below.last() is some(last) {
    rest = below[..below.size - 1]
    starts_afresh(above, carrier, rest)

    // The last line does the same to both pages.
    one_more_line(above + [carrier] + rest, last)

    // This is the one without the lines above.
    one_more_line([carrier] + rest, last)
  }
}

proof fn one_more_outcome(outcomes: [Outcome], total: Outcome, line: Outcome, next: Outcome) {
  require is_total(total, outcomes), is_next_total(next, total, line)
  claim is_total(next, outcomes + [line])

  if total is :prose { prose_adds_nothing(outcomes) }
  if total is :answer(sum) and line is :answer(more) and next is :answer(after) {
    sums_agree(sum.base, more.base, after.base, exact_sum(outcomes))
  }
}

proof fn prose_adds_nothing(outcomes: [Outcome]) {
  require every outcome in outcomes { outcome is :prose }
  claim exact_sum(outcomes) == Fraction { top: 0, bottom: 1 }
}

proof fn sums_agree(sum: Ratio, more: Ratio, after: Ratio, exact: Fraction) {
  require sum.equals(exact.top, exact.bottom), after.is_sum(sum, more)
  claim after.equals(
    exact.top * more.bottom() + more.top() * exact.bottom,
    exact.bottom * more.bottom(),
  )
}
