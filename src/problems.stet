// What can be wrong with a line.
import ./units { Units }

pub type Problem =
  | cannot_add(Units, Units)
  | cannot_subtract(Units, Units)
  | cannot_convert(Units, Units)
  | divided_by_zero
  | bad_exponent
  | bad_share
  | bad_discount
  | nested_discount
  | might_be_price
  | unclear_discount
  | unclear_percentage_off
  | negative_discount
  | significant_figures
  | unclear_step
  | nothing_to_total
  | no_previous
  | mixed_with_money(Units, Units)
  | might_be_cost(line: Size)
  | might_repeat_total(line: Size)
  | might_repeat_previous(line: Size)
  | too_large
  | unreadable_money(Text)
  | unknown_currency(Text)
  | lost_price(Text)
  | no_operator(Text, Text)
  | nothing_before(Text)
  | nothing_after(Text)
  | unclosed_parenthesis
  | unopened_parenthesis

pub fn Problem.is_bad_money(self) -> Bool { self is :unreadable_money(_) | :unknown_currency(_) }

pub fn Problem.message(self) -> Text {
  match self {
    :cannot_add(left, right) => "can't add {left.describe()} and {right.describe()}"
    :cannot_subtract(left, right) => "can't take {right.describe()} from {left.describe()}"
    :cannot_convert(from, to) => "can't turn {from.describe()} into {to.describe()}"
    :divided_by_zero => "can't divide by zero"
    :bad_exponent => "a power has to be a whole number"
    :bad_share => "\"of\" needs a number or a percentage before it"
    :bad_discount => "\"off\" needs a percentage before it"
    :nested_discount => "can't take off a sum of percentages with \"off\" in it"
    :might_be_price => "try \"less\" for a discount, or a comma before \"off\" for a price"
    :unclear_discount => "can't tell what the money comes off; try \"less\""
    :unclear_percentage_off => "can't tell what the percentage comes off"
    :negative_discount => "money off can't work out negative"
    :significant_figures => "round to places, not significant figures"
    :unclear_step => "can't tell what to round to"
    :nothing_to_total => "nothing above to total"
    :no_previous => "no previous answer"
    :mixed_with_money(left, right) =>
      "can't add {left.describe()} and {right.describe()}; try \"total cost\""
    :might_be_cost(line) => "line {line + 1} might be a cost, but isn't money"
    :might_repeat_total(line) => "line {line + 1} might repeat a total"
    :might_repeat_previous(line) => "line {line + 1} might repeat the answer before it"
    :too_large => "too many digits to work out exactly"
    :unreadable_money(amount) => "can't read {amount}"
    :unknown_currency(sign) => "unknown currency {sign}"
    :lost_price(amount) => "{amount} would be left out"
    :no_operator(left, right) => "no operator between {left} and {right}"
    :nothing_before(operator) => "no value before {operator}"
    :nothing_after(operator) => "no value after {operator}"
    :unclosed_parenthesis => "( is never closed"
    :unopened_parenthesis => ") closes nothing"
  }
}
