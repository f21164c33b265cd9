// Adds up the lines that a total counts, both as `total` does and as `total cost` does.
part proofs/tally

import ./follow_on { Overlap }
import ./line { Outcome }
import ./quantity
import ./ratio { Ratio }

// `doubt` is the first line that isn't money but might be a cost. `overlap` is the first whose use
// of `previous` is unclear, and that's counted along with the answer before it. `money_overlap` is
// the first where both are money.
pub type Tally {
  all: Outcome = :prose,
  money: Outcome = :prose,
  doubt: Size? = none,
  has_non_money: Bool = false,
  last_counted: Size? = none,
  last_money: Size? = none,
  overlap: Size? = none,
  money_overlap: Size? = none,
  pub readonly items: ProofOnly<List<Item>> = proof_only([]),
}
  claim is_total(@all, amounts(@items))
  claim is_total(@money, money_in(@items)) and (@money is :prose) == money_in(@items).is_empty()
  claim (@doubt is not none) == @items.any(item => item.might_be_cost())
  claim if @overlap is not none or @money_overlap is not none {
    @items.any(item => item.is_unclear)
  }

// A line that's counted.
pub spec data Item { amount: Outcome, is_named: Bool, is_unclear: Bool = false }

// Only a line whose use of `previous` is unclear can make a total this error.
pub spec fn is_refused(total: Outcome, items: [Item]) -> Bool {
  total is :error(:might_repeat_previous(_))
    and items.any(item => item.is_unclear)
    and not amounts(items).any(amount => amount is :error(_) | :blocked(_))
}

pub spec fn amounts(items: [Item]) -> List<Outcome> { items.map(item => item.amount) }

spec fn money_in(items: [Item]) -> List<Outcome> {
  amounts(items).filter(amount => amount is :answer(answer) and answer.units.is_currency())
}

spec fn Item.might_be_cost(self) -> Bool {
  @amount is :answer(answer)
    and not (answer.units.is_currency() or answer.units.is_physical() or @is_named)
}

// With no money, or with a broken line, it's just the total.
pub spec fn is_total_cost(cost: Outcome, items: [Item]) -> Bool {
  if money_in(items).is_empty() or amounts(items).any(amount => amount is :error(_) | :blocked(_)) {
    is_total(cost, amounts(items))
  } else if items.any(item => item.might_be_cost()) {
    cost is :error(:might_be_cost(_))
  } else {
    is_total(cost, money_in(items))
  }
}

// One broken line hides a total. Otherwise it's the exact sum of all the answers, which have to be
// of one kind.
pub spec fn is_total(total: Outcome, outcomes: [Outcome]) -> Bool {
  (total is :blocked(_)) == outcomes.any(outcome => outcome is :error(_) | :blocked(_))
    and match total {
      :blocked(_) => true
      :prose => outcomes.all(outcome => outcome is :prose)
      :answer(sum) => sum.base.equals(exact_sum(outcomes).top, exact_sum(outcomes).bottom)
        and outcomes.any(outcome => outcome is :answer(first) and first.units == sum.units)
        and outcomes.all(outcome => if outcome is :answer(each) {
          each.units.is_like(sum.units)
        } else {
          true
        })
      :error(problem) => problem is :too_large or has_two_kinds(outcomes)
    }
}

pub spec fn has_two_kinds(outcomes: [Outcome]) -> Bool {
  any a in outcomes {
    any b in outcomes {
      a is :answer(one) and b is :answer(other) and not one.units.is_like(other.units)
    }
  }
}

pub spec data Fraction { top: Int, bottom: Int }

pub spec fn exact_sum(outcomes: [Outcome]) -> Fraction {
  claim result.bottom > 0

  last = outcomes.last() else return Fraction { top: 0, bottom: 1 }
  rest = exact_sum(outcomes[..outcomes.size - 1])
  :answer(more) = last else return rest
  Fraction {
    top: rest.top * more.base.bottom() + more.base.top() * rest.bottom,
    bottom: rest.bottom * more.base.bottom(),
  }
}

pub fn Tally.new() -> Tally {
  claim result.items.is_empty()

  Tally {}
}

// Counts the line that's at `position` on the page.
pub fn Tally.count(
  edit self,
  amount: Outcome,
  is_named: Bool,
  position: Size,
  overlap: Overlap? = none,
) {
  spec item = Item { amount, is_named, is_unclear: overlap is not none }
  claim @items == old @items + [item]

  if overlap is some(found) {
    if @overlap is none and found.clashes_with(@last_counted) { @overlap = found.unclear }
    if @money_overlap is none and amount.is_money() and found.clashes_with(@last_money) {
      @money_overlap = found.unclear
    }
  }

  @last_counted = position
  spec (all_before, money_before) = (@all, @money)
  is_all_money = @all == @money  // The same sum then needn't be worked out twice.
  @all = add(@all, amount, position)
  proof one_more_outcome(amounts(@items), all_before, amount, @all)
  if amount is :answer(answer) {
    if answer.units.is_money() {
      @last_money = position
      @money = if is_all_money { @all } else { add(@money, amount, position) }
      proof one_more_outcome(money_in(@items), money_before, amount, @money)
    } else {
      @has_non_money = true
      if @doubt is none and not (is_named or answer.units.is_measurement()) { @doubt = position }
    }
  }

  @items = proof_only(@items + [item])
}

// Whether a percentage below these lines can be a tax or a discount.
pub fn Tally.may_have_money(self) -> Bool { @money is not :prose or @all is :blocked(_) }

pub fn Tally.total(self) -> Outcome {
  claim is_total(result, amounts(@items)) or is_refused(result, @items)

  if @all is not :blocked(_) and @overlap is some(line) {
    return :error(:might_repeat_previous(line))
  }

  if @all is :error(:cannot_add(left, right)) and @money is not :prose and @has_non_money {
    return :error(:mixed_with_money(left, right))
  }

  @all
}

pub fn Tally.cost(self) -> Outcome {
  claim is_total_cost(result, @items) or is_refused(result, @items)

  if @money is :prose or @all is :blocked(_) { return @total() }
  if @money_overlap is some(line) { return :error(:might_repeat_previous(line)) }
  if @doubt is some(line) { :error(:might_be_cost(line)) } else { @money }
}

// What `total` comes to after one more line, which is at `position` on the page. It's `:prose`
// until there's something to add up.
fn add(total: Outcome, line: Outcome, position: Size) -> Outcome {
  // One broken line blocks the total for the rest of the block.
  claim (result is :blocked(_)) == (total is :blocked(_) or line is :error(_) | :blocked(_))
  claim if total is :error(_) { result is not :answer(_) }

  // No answer is left out, and only those of one kind are added.
  claim if line is :prose { result == total }
  claim if total is :prose and line is :answer(_) { result == line }
  claim if total is :answer(before) and line is :answer(more) and result is :answer(after) {
    after.is_sum(before, more)
  }

  // Two answers of one kind do add, unless they're too long.
  claim if total is :answer(before) and line is :answer(more) {
    if before.units.is_like(more.units) and quantity.is_short_sum(before, more) {
      result is :answer(_)
    }
  }

  match (total, line) {
    (:blocked(_), _) | (_, :prose) => total
    (_, :error(_)) => :blocked(position)
    (_, :blocked(_)) | (:prose, _) => line
    (:error(_), _) => total
    (:answer(sum), :answer(more)) =>
      :answer(sum.plus(more) catch problem { return :error(problem) })
  }
}
