// What later totals do with a line that uses `previous`. README.md has the table.
import ./basis { Basis, Treatment }
import ./evaluation { Context, Evaluation, evaluate, percentage_in, shape_around }
import ./formula { Formula, Step }
import ./line { Line, Outcome }
import ./origin { Reach }
import ./outline { first_word }
import ./phrases { Operand }
import ./tokens

// Which row of the table applies, in the table's order.
pub type Link = unused | as_total | left_out | new_cost | takes_place | unclear

pub data FollowOn { link: Link = :unused, overlap: Overlap? = none }

// Whether totals count its line in place of the last answer above.
pub fn FollowOn.takes_place(self) -> Bool { @link is :takes_place }

// What `previous` stands for when the last answer is on this line. The first row is part of the
// operand, since a total's word changes how a line is read, as in `Less voucher: previous - $50`.
pub fn operand_for(line: Size, above: [Line]) -> Operand {
  :previous(line, above[line].origin.stands_for?.word)
}

// Takes the first row back from a line that prices its total, as `previous at $5 per m` does.
pub fn settled(take parsed: Formula, context: Context) -> Formula {
  proved require context.totals.are_right(parsed, context.above)
  claim context.totals.are_right(result, context.above)

  if prices_total(parsed, context) { parsed.with_previous_as_line() } else { parsed }
}

// No word shows that, but only the units of the answer, so this takes a trial.
fn prices_total(parsed: Formula, context: Context) -> Bool {
  proved require context.totals.are_right(parsed, context.above)

  some(:previous(line, some(_))) = parsed.previous() else return false
  earlier = context.above[line]
  not earlier.outcome.is_money() and is_priced(evaluate(parsed, context).outcome, earlier)
}

// The first two rows don't apply to money that's worked out from something that isn't.
fn is_priced(outcome: Outcome, earlier: Line) -> Bool {
  outcome.is_money() and not earlier.outcome.is_money()
}

// The formula has to be settled.
pub fn FollowOn.of(text: Str, parsed: Formula, worked: Evaluation, context: Context) -> FollowOn {
  link = link_of(text, parsed, worked.outcome, worked.treatment, context.above)
  FollowOn { link, overlap: overlap_of(link, parsed, worked.treatment, context) }
}

// `treatment` is what the line's own use of a total asks for. There's no telling what a broken line
// would be, so it has no link.
pub fn link_of(
  text: Str,
  parsed: Formula,
  outcome: Outcome,
  treatment: Treatment,
  above: [Line],
) -> Link {
  some(:previous(line, total)) = parsed.previous() else return :unused
  if total is not none { return :as_total }
  if outcome is not :answer(_) { return :unused }
  if above[line].effect is :entry(:left_out) and not is_priced(outcome, above[line]) {
    return :left_out
  }

  if treatment is :left_out { return :left_out }
  if treatment is :carried { return :unclear }
  shape = if parsed.uses_any_total() {
    Basis.other
  } else {
    shape_around(:previous(line, none), parsed, above)
  }

  if shape is :share { return :new_cost }
  is_sale = shape is :adjusted and first_takes_percentage_off(parsed.steps, above)
  if is_sale or begins_with_previous(text, parsed) { :takes_place } else { :unclear }
}

// A parenthesis or a list marker may come first, but not a sign, a label or a name.
fn begins_with_previous(text: Str, parsed: Formula) -> Bool {
  [:push(:previous(_, _)), ..] = parsed.steps else return false
  used = parsed.marks.filter(mark => text[mark.start] != '(')
  is_defined = used.any(mark => text[mark.start] == '=')
  used[0].role is :name
    and not is_defined
    and first_word(tokens.split(text[..used[0].end]))?.start == used[0].start
}

// Whether that's the first thing that's done to `previous`, in steps that adjust it.
fn first_takes_percentage_off(steps: [Step], above: [Line]) -> Bool {
  start = steps.find_where(step => step is :push(:previous(_, _))) else panic("it's used")
  var right = start + 1, depth = 0  // That's of the values after it.
  for at in start + 1..steps.size {
    step = steps[at]
    if step.arity() == 2 and depth <= 1 {
      if step is not :apply(:add | :subtract) { return step is :apply(:off) | :discount(_) }
      if depth == 0 { return false }
      rate = percentage_in(steps[right..at], above) else return false
      return (if step is :apply(:add) { rate.negated() } else { rate }).is_discount()
    }

    depth += 1 - step.arity()
    if depth == 0 { right = at + 1 }
  }

  false
}

// A named line that takes the place of one that the grand total counts is counted at once.
pub fn replaces_cost(link: Link, parsed: Formula, above: [Line]) -> Bool {
  link is :takes_place
    and parsed.previous() is some(:previous(line, _))
    and above[line].contribution.part is not :nothing | :if_totaled
}

// A line whose use of `previous` is unclear may overlap the answers above it, back to the line
// `from`, so a total mustn't count both. `from` is none for a line such as `total + previous`,
// which has both in it. `unclear` is the line to mend.
pub data Overlap { unclear: Size, from: Size? }

pub fn Overlap.clashes_with(self, last_counted: Size?) -> Bool {
  @from is not some(first) or last_counted is some(last) and first <= last
}

fn overlap_of(link: Link, parsed: Formula, treatment: Treatment, context: Context) -> Overlap? {
  some(:previous(line, _)) = parsed.previous() else return none
  (earlier, unclear) = (context.above[line], context.above.size)
  match (link, treatment) {
    // It's no clearer than what it stands in for.
    (:as_total | :takes_place, _) => earlier.follow_on.overlap
    (:unclear, :added) => Overlap { unclear, from: earlier.follow_on.overlap?.from else line }
    (:unclear, :carried) if is_in_total(earlier, parsed, context) => Overlap { unclear, from: none }
    else => none
  }
}

// Whether the total that a formula uses has counted the last answer.
fn is_in_total(last: Line, parsed: Formula, context: Context) -> Bool {
  is_skipped = last.effect is :entry(:left_out)
    or parsed.uses(:grand) and last.contribution.part is :nothing | :if_totaled
  not is_skipped
    and last.outcome is :answer(answer)
    and context.total_used_by(parsed) is :answer(total)
    and answer.units.is_same_kind(total.units)
}

// The totals that a line might repeat by going on from `previous`. A cost that has been accepted,
// such as `10% of total`, repeats none, though money can still be turned back into what it's the
// price of.
pub fn reach_through_previous(parsed: Formula, above: [Line]) -> Reach {
  some(:previous(line, none)) = parsed.previous() else return :no_total
  earlier = above[line]
  if earlier.origin.stands_for is not none { return earlier.origin.reach }  // It prices that total.
  is_accepted = earlier.contribution.part is :whole | :share_of_name | :if_totaled
    and not earlier.contribution.might_repeat_total
  is_price = earlier.origin.reach is :other_total and earlier.outcome.is_money()
  if is_accepted and not is_price { :no_total } else { earlier.origin.reach }
}
