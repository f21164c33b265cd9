// Adds up a whole page, across its blocks.
part proofs/grand_total

import ./block
import ./line { Line, Outcome }
import ./tally { Item, Tally }

// Whether a later line has used the total of this line's block.
pub spec fn is_totaled(lines: [Line], at: Int) -> Bool {
  any later in 0..lines.size {
    lines[later].origin.uses_block_total and block.start(lines[..later]) <= at < later
  }
}

// What a grand total below these lines has to add up.
pub spec fn counted(lines: [Line]) -> List<Item> { gathered(lines, lines.size, lines.size, false) }

pub spec fn is_grand_total(total: Outcome, lines: [Line]) -> Bool {
  tally.is_total_cost(total, counted(lines))
    or tally.is_refused(total, counted(lines))
    or total is :error(:might_repeat_total(_))
}

// What the first `count` lines add, supposing that those from `from` on have been totaled.
// `is_replaced` says that a later line has taken the place of their last answer.
spec fn gathered(lines: [Line], count: Int, from: Int, is_replaced: Bool) -> List<Item> {
  if not (0 < count <= lines.size) { return [] }
  at = count - 1
  is_waiting =
    lines[at].contribution.part is :if_totaled and at < from and not is_totaled(lines, at)
  gathered(lines, at, from, lines[at].replaces_above(is_replaced))
    + if is_waiting or is_replaced { [] } else { items_of(lines[at]) }
}

spec fn items_of(line: Line) -> List<Item> {
  item = Item {
    amount: line.outcome,
    is_named: line.is_named(),
    is_unclear: line.follow_on.overlap is not none,
  }

  match line.contribution.part {
    _ if line.outcome is :prose => []
    :nothing => []
    :whole | :share_of_name | :if_totaled => [item]
    :difference(total) => [Item { ..item, amount: :answer(total.negated()) }, item]
  }
}

// Where no named line waits for a total, a heading, a blank line or a subtotal changes nothing. The
// exception is a subtotal just above a line that goes on from `previous`.
pub proof fn layout_makes_no_difference(above: [Line], line: Line, below: [Line]) {
  require line.contribution.part is :nothing,
    every other in above + below { other.contribution.part is not :if_totaled }
  require line.outcome is :prose
    or not (line.follow_on.link is :takes_place or replaces_above(below, false))
  claim counted(above + [line] + below) == counted(above + below) by {
    none_waits(above + [line] + below, above.size + 1 + below.size, false)
    none_waits(above + below, above.size + below.size, false)
    nothing_is_added(above, line, below, false)
  }
}

// `settled` has the lines that count, among the first `seen`. `if_totaled` is what it becomes if
// the last block's total is used. Keeping both means that lines are always added in page order, so
// the answer is in the first one's units.
pub type GrandTotal {
  settled: Running = Running {},
  if_totaled: Running = Running {},
  pub readonly seen: Size = 0,
}

pub spec fn GrandTotal.follows(self, lines: [Line]) -> Bool {
  @seen <= lines.size
    and @settled.follows(lines[..@seen], @seen)
    and @if_totaled.follows(lines[..@seen], block.start(lines[..@seen]))
}

pub fn GrandTotal.new() -> GrandTotal {
  claim result.follows([])

  GrandTotal {}
}

// Lines are only added up once something asks, so a page with no grand total pays nothing for it.
pub fn GrandTotal.below(edit self, lines: [Line]) -> Outcome {
  proved require @follows(lines)
  claim @follows(lines) and is_grand_total(result, lines)

  while @seen < lines.size { @take_in(lines[@seen], lines[..@seen]) }
  @settled.sum.outcome()
}

fn GrandTotal.take_in(edit self, line: Line, above: [Line]) {
  proved require @seen == above.size and @follows(above)
  claim @seen == above.size + 1 and @follows(above + [line])

  proof one_more_line(above, line, false)
  proof one_more_line(above, line, true)
  if line.origin.uses_block_total { @settled = @if_totaled }
  if block.is_first(line, above) { @if_totaled = @settled }
  if line.outcome is not :prose {
    @if_totaled.make_way_for(line)
    @settled.make_way_for(line)
    @if_totaled.sum.count(line, above.size)
    if line.contribution.part is not :if_totaled { @settled.sum.count(line, above.size) }
  }

  @seen += 1
}

// The names of the money that a grand total below these lines doesn't count, in page order. A name
// for a total isn't among them, since its lines were counted, and nor is one whose place was taken.
pub fn names_left_out(lines: [Line]) -> List<Str> {
  var names = List<Str>(), is_block_totaled = false, is_replaced = false
  for at, line in reverse lines {
    is_left_out = line.contribution.part is :if_totaled and not is_block_totaled
      or line.effect is :entry(:left_out) and not line.origin.shows_total
    if is_left_out and not is_replaced and line.outcome.is_money() and line.name is some(name) {
      names.push(name)
    }

    if line.outcome is not :prose { is_replaced = line.follow_on.takes_place() }
    if block.is_first(line, lines[..at]) { is_block_totaled = false }
    if line.origin.uses_block_total { is_block_totaled = true }
  }

  names.reversed()
}

// `if_replaced` is the sum to go on from if the next answer takes the place of the last one.
type Running { sum: Sum = Sum {}, if_replaced: Sum = Sum {} }

spec fn Running.follows(self, lines: [Line], from: Int) -> Bool {
  @sum.tally.items == gathered(lines, lines.size, from, false)
    and @if_replaced.tally.items == gathered(lines, lines.size, from, true)
}

fn Running.make_way_for(edit self, line: Line) {
  if line.follow_on.takes_place() { @sum = @if_replaced } else { @if_replaced = @sum }
}

// It has the first line of money that might repeat a total, and the first such line of any other
// kind, which only matters if there's no money.
type Sum { tally: Tally = Tally.new(), money_repeat: Size? = none, other_repeat: Size? = none }

fn Sum.count(edit self, line: Line, position: Size) {
  proved require line.outcome is not :prose
  claim @tally.items == old @tally.items + items_of(line)

  if line.contribution.part is :nothing { return }
  if line.contribution.part is :difference(total) {
    @tally.count(:answer(total.negated()), line.is_named(), position, line.follow_on.overlap)
  }

  @tally.count(line.outcome, line.is_named(), position, line.follow_on.overlap)
  if line.contribution.might_repeat_total {
    edit first = if line.outcome.is_money() { @money_repeat } else { @other_repeat }
    if first is none { first = position }
  }
}

fn Sum.outcome(self) -> Outcome {
  cost = @tally.cost()
  repeat = if cost.is_money() { @money_repeat } else { @other_repeat }
  if cost is :answer(_) and repeat is some(line) { :error(:might_repeat_total(line)) } else { cost }
}
