// The running total of a block of lines.
import ./line { Outcome }
import ./quantity

// What `total` comes to after one more line, which is at `position` on the page. It's `:prose`
// until there's something to add up.
pub fn add(total: Outcome, line: Outcome, position: Size) -> Outcome {
  // One broken line blocks the total for the rest of the block.
  claim (result is :blocked(_)) == (total is :blocked(_) or line is :error(_) | :blocked(_))
  claim if total is :error(_) { result is not :answer(_) }

  // No answer is left out, and only those of one kind are added.
  claim if line is :prose { result == total }
  claim if total is :prose and line is :answer(_) { result == line }
  claim if total is :answer(before) and line is :answer(more) and result is :answer(after) {
    after.base.is_sum(before.base, more.base) and before.units.is_like(more.units)
  }

  // Two answers of one kind do add, unless they're too long.
  claim if total is :answer(before) and line is :answer(more) {
    if before.units.is_like(more.units) and quantity.is_short_sum(before, more) {
      result is :answer(_)
    }
  }

  match (total, line) {
    (:blocked(_), _) | (_, :prose) => total
    (_, :error(_)) => :blocked(position)
    (_, :blocked(_)) | (:prose, _) => line
    (:error(_), _) => total
    (:answer(sum), :answer(more)) =>
      :answer(sum.plus(more) catch problem { return :error(problem) })
  }
}
