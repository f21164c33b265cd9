// The running total of a block of lines.
import ./line { Outcome }

// What `total` comes to after one more line, which is at `position` on the page. It's `:prose`
// until there's something to add up.
pub fn add(total: Outcome, line: Outcome, position: Size) -> Outcome {
  match (total, line) {
    (:blocked(_), _) | (_, :prose) => total
    (_, :error(_)) => :blocked(position)
    (_, :blocked(_)) | (:prose, _) => line
    (:error(_), _) => total
    (:answer(sum), :answer(more)) =>
      :answer(sum.plus(more) catch problem { return :error(problem) })
  }
}
