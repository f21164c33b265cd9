// Tax and discount lines, such as `plus 20% VAT` and `10% off`.
import ./evaluation { Context, Totals, evaluate }
import ./formula { Formula, Mark }
import ./line { Line, Outcome }
import ./origin { Reach, indirect_reach }
import ./outline { leading_addition, leading_deduction }
import ./phrases { Rounding }
import ./quantity { Quantity }
import ./tokens { Token }
import ./wording { is_joiner_token }

// `rounding` is for the share, and `marks` and `reach` are the whole line's.
pub type Adjustment {
  percentage: Quantity,
  pub readonly is_discount: Bool,
  rounding: Rounding?,
  pub readonly marks: List<Mark>,
  pub readonly reach: Reach,
}
  claim @percentage.units.is_percentage()
  claim @is_discount or @percentage.base.top() >= 0

// `starts` is where each of the line's labels begins, and lastly where its body does. This is none
// unless the line's only value is a percentage, and it says which way that goes.
pub fn read(line_tokens: [Token], starts: [Size], parsed: Formula, above: [Line]) -> Adjustment? {
  if not has_lone_percentage(parsed, above) { return none }
  var unrounded = copy parsed
  rounding = take_rounding(edit unrounded)
  :answer(percentage) =
    evaluate(unrounded, Context { above, totals: Totals {} }).outcome else return none
  if not percentage.units.is_percent() { return none }

  reach = indirect_reach(parsed, above)
  var marks = copy parsed.marks
  if percentage.base.is_negative() {
    return Adjustment { percentage, is_discount: true, rounding, marks, reach }
  }

  discount = leading_word(line_tokens, starts, marks, words => leading_deduction(words))
    else off_after_value(line_tokens, marks)
  word =
    discount else try leading_word(line_tokens, starts, marks, words => leading_addition(words))
  if not marks.any(mark => mark.start == word.start) {
    marks.push(Mark { role: :operator, start: word.start, end: word.end })
    marks.sort_by_int(mark => mark.start)
  }

  Adjustment { percentage, is_discount: discount is not none, rounding, marks, reach }
}

fn has_lone_percentage(parsed: Formula, above: [Line]) -> Bool {
  if parsed.problem is not none or parsed.steps.count(step => step is :push(_)) != 1 {
    return false
  }

  match parsed.steps[0] {
    :push(:number(value)) => value.units.is_percent()
    :push(:name(line) | :previous(line, none)) =>
      above[line].outcome is :answer(value) and value.units.is_percent()
    else => false
  }
}

// `plus 17.5%, rounded up` is for a round amount of money, and not for 18%.
fn take_rounding(edit parsed: Formula) -> Rounding? {
  last = try parsed.steps.find_last_where(step => step is not :deduct(_, _))
  :finish(:round(rounding)) = copy parsed.steps[last] else return none
  if rounding.step.units.is_percent() { return none }
  _ = parsed.steps.remove(last)
  rounding
}

// Looks at the start of each label, and of the body, where a word may be part of a name instead.
fn leading_word(
  line_tokens: [Token],
  starts: [Size],
  marks: [Mark],
  find: fn([Token]) -> Size?,
) -> Token? {
  for part, start in starts {
    at = find(line_tokens[start..starts.get(part + 1) else line_tokens.size]) else continue
    word = line_tokens[start + at]
    if not marks.any(mark => mark.role is :name and mark.start == word.start) { return word }
  }

  none
}

// As in `10% off` and `(vat %) off`, but not `10% off-peak` or `10%, to be paid off`.
fn off_after_value(line_tokens: [Token], marks: [Mark]) -> Token? {
  value = try marks.find_where(mark => mark.role is not :operator)
  var at = line_tokens.count(token => token.end <= marks[value].end), next_mark = value + 1
  while line_tokens.get(at) is some(token) {
    if token.text == "off" {
      return if is_joiner_token(line_tokens, at + 1) { none } else { token }
    }

    // Only what the arithmetic uses may come between them.
    mark = try marks.get(next_mark)
    if token.start < mark.start { break }
    if token.end == mark.end { next_mark += 1 }
    at += 1
  }

  none
}

// The total cost that a tax or discount line takes its share of, and that total with the share in
// it.
pub data CostChange { before: Quantity, after: Quantity }

// `share` is what the margin shows.
pub data Adjusted { share: Outcome, change: Frozen<CostChange>? = none }

pub fn Adjustment.apply(self, cost: Outcome) -> Adjusted {
  // It has an answer only if the total cost has one, and never passes for prose.
  claim if cost is :answer(_) {
    result.share is :answer(_) | :error(_)
  } else {
    result.share == cost
  }

  claim (result.change is not none) == (result.share is :answer(_))

  // Later totals go on from the total cost plus just what the margin shows.
  claim if cost is :answer(before)
      and result.share is :answer(share)
      and result.change is some(change) {
    change.before == before and @is_share(share, before) and change.after.is_sum(before, share)
  }

  // A discount never raises a positive total, however it's signed or rounded.
  claim if @is_discount and cost is :answer(before) and result.change is some(change) {
    before.base.top() < 0 or change.after.base.is_at_most(before.base)
  }

  :answer(before) = cost else return Adjusted { share: cost }
  share = @share_of(before) catch problem { return Adjusted { share: :error(problem) } }
  after = before.plus(share) catch problem { return Adjusted { share: :error(problem) } }
  Adjusted { share: :answer(share), change: Frozen.of(CostChange { before, after }) }
}

// A discount's percentage counts as negative, whichever sign it has.
spec fn Adjustment.is_share(self, share: Quantity, cost: Quantity) -> Bool {
  any rate: Quantity {
    (if @is_discount and @percentage.base.top() >= 0 {
      rate.is_negation(@percentage)
    } else {
      rate == @percentage
    })
      and any exact: Quantity {
        exact.is_product(cost, rate)
          and if @rounding is some(rounding) {
            share.is_rounding(exact, rounding.step, rounding.direction)
          } else {
            share == exact
          }
      }
  }
}

fn Adjustment.share_of(self, cost: Quantity) -> Quantity {
  claim if succeeds { @is_share(result, cost) }
  claim if succeeds and @is_discount and cost.base.top() >= 0 { result.base.top() <= 0 }

  needs_sign = @is_discount and @percentage.is_discount()
  share = cost.times(if needs_sign { @percentage.negated() } else { @percentage })
  rounding = @rounding else return share
  rounding.check_suits(share)
  share.rounded(rounding.direction, rounding.step)
}
