// What it means for an answer, and its treatment in a later total, to be right. Only claims use
// this, so none of it is built.
import ./basis { Treatment }
import ./evaluation { Totals }
import ./formula { Step }
import ./line { Line }
import ./phrases { Operand, Operator, Suffix }
import ./quantity { Quantity }
import ./units { Units }

// A formula as a tree, with the value of each part, like a sum with its working shown.
pub spec type Working =
  | operand(Operand, value: Quantity)
  | unary(Step, Working, value: Quantity)
  | binary(Step, Working, Working, value: Quantity)

pub spec fn Working.value(self) -> Quantity {
  match self {
    :operand(_, value) | :unary(_, _, value) | :binary(_, _, _, value) => value
  }
}

// The formula that it's the working of.
pub spec fn Working.steps(self) -> [Step] {
  match self {
    :operand(operand, _) => [Step.push(operand)]
    :unary(step, inner, _) => inner.steps() + [step]
    :binary(step, left, right, _) => left.steps() + right.steps() + [step]
  }
}

// Whether each value follows exactly from its parts, the lines above and their totals.
pub spec fn Working.is_right(self, above: [Line], totals: Totals) -> Bool {
  match self {
    :operand(operand, value) => is_value_of(value, operand, above, totals)
    :unary(step, inner, value) => inner.is_right(above, totals) and match step {
      :deduct(_, true) if inner.carries_total() => value == inner.value()
      :negate(_) | :deduct(_, _) => value.is_negation(inner.value())
      :negate_discount(_) | :undo_discount_minus(_, _) if not negates(step, inner) =>
        value == inner.value()
      :negate_discount(_) | :undo_discount_minus(_, _) => value.is_negation(inner.value())
      :refuse_negative_saving(_) => value == inner.value()
      :refuse_percentage => value == inner.value() and not value.units.is_percentage()
      :finish(suffix) => is_finished(value, suffix, inner.value())
      else => false
    }
    :binary(step, left, right, value) => left.is_right(above, totals)
      and right.is_right(above, totals)
      and match step {
        :apply(operator) => is_applied(value, operator, left.value(), right.value())
        :discount(_) if right.value().units.is_percentage() =>
          is_applied(value, :off, right.value(), left.value())
        :discount(_) => is_applied(value, :multiply, left.value(), right.value())
        else => false
      }
  }
}

// A percentage off that's added never ends up above zero, and one with a sign never below.
spec fn negates(step: Step, inner: Working) -> Bool {
  match step {
    :negate(_) | :deduct(_, _) => true
    :negate_discount(_) => inner.value().units.is_percentage() and inner.value().base.top() >= 0
    :undo_discount_minus(_, _) =>
      inner.value().units.is_percentage() and inner.value().base.top() <= 0
    else => false
  }
}

pub spec fn is_value_of(value: Quantity, operand: Operand, above: [Line], totals: Totals) -> Bool {
  match operand {
    :number(written) => value == written
    :name(line) | :previous(line, _) => line < above.size and above[line].outcome == :answer(value)
    :total(total) => totals.of(total) == :answer(value)
    :invalid(_) => false
  }
}

pub spec fn is_applied(
  value: Quantity,
  operator: Operator,
  left: Quantity,
  right: Quantity,
) -> Bool {
  match operator {
    :add => any change: Quantity {
      is_change(change, left, right) and value.is_sum(left, change)
    }
    :subtract => any change: Quantity {
      is_change(change, left, right) and value.is_difference(left, change)
    }
    :multiply | :of => value.is_product(left, right)
    :divide => value.is_quotient(left, right)
    :power => value.is_power(left, right)
    :off => left.units.is_percentage() and any saving: Quantity {
      saving.is_product(left, right) and value.is_difference(right, saving)
    }
  }
}

// A percentage that's added to anything else, or taken from it, means that share of it.
pub spec fn is_change(change: Quantity, start: Quantity, written: Quantity) -> Bool {
  if written.units.is_percentage() and not start.units.is_percentage() {
    change.is_product(start, written)
  } else {
    change == written
  }
}

pub spec fn is_finished(value: Quantity, suffix: Suffix, inner: Quantity) -> Bool {
  match suffix {
    :attach(units) if inner.units.factors.is_empty() => value.is_amount(inner.base, units)
    :per(units) => any one: Quantity { one.is_count(1, units) and value.is_quotient(inner, one) }
    :raise(power) => any exponent: Quantity {
      exponent.is_count(power, Units {}) and value.is_power(inner, exponent)
    }
    :attach(units) | :convert(units) =>
      inner.units.converts_to(units) and value.base == inner.base and value.units == units
    :round(rounding) => value.is_rounding(inner, rounding.step, rounding.direction)
  }
}

// The rest is README.md's table of lines that use the total. It's kept apart from basis.stet, which
// it checks.
pub spec fn Working.treatment(self) -> Treatment {
  if @steps().any(step => step is :push(:total(:grand) | :previous(_, some(:grand)))) {
    if @steps()
        .any(step => step is :push(:total(:block | :cost) | :previous(_, some(:block | :cost)))) {
      return :left_out
    }

    if @is_total() { return :carried }
  }

  if not @uses_total() or @is_share_of_total() { return :added }
  if @carries_total() { :carried } else { :left_out }
}

pub spec fn Working.uses_total(self) -> Bool {
  match self {
    :operand(operand, _) => operand is :total(_) | :previous(_, some(_))
    :unary(_, inner, _) => inner.uses_total()
    :binary(_, left, right, _) => left.uses_total() or right.uses_total()
  }
}

// Naming a unit, converting, rounding, a check and a skipped "off" make no difference to any of
// these shapes.
spec fn only_shows(step: Step, inner: Working) -> Bool {
  step is :finish(:attach(_) | :convert(_) | :round(_))
      | :refuse_negative_saving(_)
      | :refuse_percentage
    or step is :negate_discount(_) | :undo_discount_minus(_, _) and not negates(step, inner)
}

pub spec fn Working.is_total(self) -> Bool {
  match self {
    :operand(operand, _) => operand is :total(_) | :previous(_, some(_))
    :unary(step, inner, _) => only_shows(step, inner) and inner.is_total()
    :binary(_, _, _, _) => false
  }
}

pub spec fn Working.is_negated_total(self) -> Bool {
  :unary(step, inner, _) = self else return false
  if negates(step, inner) {
    inner.is_total()
  } else {
    only_shows(step, inner) and inner.is_negated_total()
  }
}

pub spec fn Working.is_percentage(self) -> Bool {
  not @uses_total() and @value().units.is_percentage()
}

// It begins with the total and then adds or subtracts, or takes a percentage off the total.
pub spec fn Working.carries_total(self) -> Bool {
  match self {
    :unary(step, inner, _) =>
      (only_shows(step, inner) or step is :deduct(_, true)) and inner.carries_total()
    :binary(:apply(:add | :subtract), left, _, _) => left.is_total() or left.carries_total()
    :binary(:apply(:off), _, right, _) => right.is_total() or right.carries_total()
    :binary(:discount(_), left, right, _) =>
      right.value().units.is_percentage() and (left.is_total() or left.carries_total())
    else => false
  }
}

// It's just a percentage of the total, with or without a minus.
pub spec fn Working.is_share_of_total(self) -> Bool {
  match self {
    :unary(step, inner, _) =>
      (only_shows(step, inner) or negates(step, inner)) and inner.is_share_of_total()
    :binary(step, left, right, _) => multiplies(step, right)
      and (left.is_percentage() and (right.is_total() or right.is_negated_total())
        or right.is_percentage() and (left.is_total() or left.is_negated_total()))
    :operand(_, _) => false
  }
}

spec fn multiplies(step: Step, right: Working) -> Bool {
  step is :apply(:multiply | :of)
    or step is :discount(_) and not right.value().units.is_percentage()
}
