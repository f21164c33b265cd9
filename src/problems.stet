// What can be wrong with a line.
import ./units { Units }

pub type Problem =
  | cannot_add(Units, Units)
  | cannot_subtract(Units, Units)
  | cannot_convert(Units, Units)
  | divided_by_zero
  | bad_exponent
  | too_large

pub fn Problem.message(self) -> Text {
  match self {
    :cannot_add(left, right) => "can't add {left.describe()} and {right.describe()}"
    :cannot_subtract(left, right) => "can't take {right.describe()} from {left.describe()}"
    :cannot_convert(from, to) => "can't turn {from.describe()} into {to.describe()}"
    :divided_by_zero => "can't divide by zero"
    :bad_exponent => "a power has to be a whole number"
    :too_large => "too many digits to work out exactly"
  }
}
