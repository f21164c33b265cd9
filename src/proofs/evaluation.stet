// Keeps a working for each value on the stack, as `run` goes through a formula.
part of evaluation

spec fn input_count(step: Step) -> Int {
  match step {
    :push(_) => 0
    :negate(_)
      | :deduct(_, _)
      | :negate_discount(_)
      | :undo_discount_minus(_, _)
      | :refuse_negative_saving(_)
      | :refuse_percentage
      | :finish(_) => 1
    :apply(_) | :discount(_) => 2
  }
}

spec fn next_working(step: Step, stack: [Working], value: Quantity) -> Working {
  require input_count(step) <= stack.size

  if step is :push(operand) { return :operand(operand, value) }
  last = stack[stack.size - 1]
  if input_count(step) == 1 {
    :unary(step, last, value)
  } else {
    :binary(step, stack[stack.size - 2], last, value)
  }
}

spec fn all_steps(stack: [Working]) -> [Step] {
  last = stack.last() else return []
  all_steps(stack[..stack.size - 1]) + last.steps()
}

proof fn step_is_kept(step: Step, stack: [Working], value: Quantity) {
  require input_count(step) <= stack.size
  claim all_steps(stack[..stack.size - input_count(step)] + [next_working(step, stack, value)])
    == all_steps(stack) + [step]
}
