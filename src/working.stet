// What it means for an answer to be right. Only claims use this, so none of it is built.
import ./formula { Step }
import ./line { Line, Outcome }
import ./phrases { Operand, Operator, Suffix }
import ./quantity { Quantity }
import ./units { Units }

// A formula as a tree, with the value of each part, like a sum with its working shown.
pub spec type Working =
  | operand(Operand, value: Quantity)
  | unary(Step, Working, value: Quantity)
  | binary(Step, Working, Working, value: Quantity)

pub spec fn Working.value(self) -> Quantity {
  match self {
    :operand(_, value) | :unary(_, _, value) | :binary(_, _, _, value) => value
  }
}

// The formula that it's the working of.
pub spec fn Working.steps(self) -> [Step] {
  match self {
    :operand(operand, _) => [Step.push(operand)]
    :unary(step, inner, _) => inner.steps() + [step]
    :binary(step, left, right, _) => left.steps() + right.steps() + [step]
  }
}

// Whether each value follows exactly from its parts, the lines above and their total.
pub spec fn Working.is_right(self, above: [Line], total: Outcome) -> Bool {
  match self {
    :operand(operand, value) => is_value_of(value, operand, above, total)
    :unary(step, inner, value) => inner.is_right(above, total) and match step {
      :negate => value.is_negation(inner.value())
      :deduct(_) => value == inner.value() or value.is_negation(inner.value())
      :finish(suffix) => is_finished(value, suffix, inner.value())
      else => false
    }
    :binary(step, left, right, value) => left.is_right(above, total)
      and right.is_right(above, total)
      and match step {
        :apply(operator) => is_applied(value, operator, left.value(), right.value())
        :discount(_) if right.value().units.is_percentage() =>
          is_applied(value, :off, right.value(), left.value())
        :discount(_) => is_applied(value, :multiply, left.value(), right.value())
        else => false
      }
  }
}

pub spec fn is_value_of(value: Quantity, operand: Operand, above: [Line], total: Outcome) -> Bool {
  match operand {
    :number(written) => value == written
    :name(line) => line < above.size and above[line].outcome == :answer(value)
    :total => total == :answer(value)
    :invalid(_) => false
  }
}

pub spec fn is_applied(
  value: Quantity,
  operator: Operator,
  left: Quantity,
  right: Quantity,
) -> Bool {
  match operator {
    :add => any change: Quantity {
      is_change(change, left, right) and value.is_sum(left, change)
    }
    :subtract => any change: Quantity {
      is_change(change, left, right) and value.is_difference(left, change)
    }
    :multiply | :of => value.is_product(left, right)
    :divide => value.is_quotient(left, right)
    :power => value.is_power(left, right)
    :off => left.units.is_percentage() and any saving: Quantity {
      saving.is_product(left, right) and value.is_difference(right, saving)
    }
  }
}

// A percentage that's added to anything else, or taken from it, means that share of it.
pub spec fn is_change(change: Quantity, start: Quantity, written: Quantity) -> Bool {
  if written.units.is_percentage() and not start.units.is_percentage() {
    change.is_product(start, written)
  } else {
    change == written
  }
}

pub spec fn is_finished(value: Quantity, suffix: Suffix, inner: Quantity) -> Bool {
  match suffix {
    :attach(units) if inner.units.factors.is_empty() => value.is_amount(inner.base, units)
    :attach(units) => any one: Quantity { one.is_count(1, units) and value.is_product(inner, one) }
    :per(units) => any one: Quantity { one.is_count(1, units) and value.is_quotient(inner, one) }
    :raise(power) => any exponent: Quantity {
      exponent.is_count(power, Units {}) and value.is_power(inner, exponent)
    }
    :convert(units) =>
      inner.units.converts_to(units) and value.base == inner.base and value.units == units
    :round(rounding) => value.is_rounding(inner, rounding.step, rounding.direction)
  }
}
