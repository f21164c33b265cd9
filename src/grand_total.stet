// Adds up a whole page, across its blocks.
import ./block
import ./evaluation { Totals }
import ./formula { Formula }
import ./line { Effect, Line, Outcome }
import ./quantity { Quantity }
import ./tally { Item, Tally }

// What a line adds to a grand total.
pub type Part =
  | nothing
  | whole
  | if_totaled                  // It counts once a later line has used its block's total.
  | difference(from: Quantity)  // It carries this total forward, which has been counted already.

pub fn part_of(
  formula: Formula,
  outcome: Outcome,
  effect: Effect,
  is_named: Bool,
  totals: Totals,
) -> Part {
  match effect {
    :entry(:carried) => change_made(outcome, totals.used_by(formula))
    :entry(:added) if is_named and not formula.uses_any_total() => :if_totaled
    :entry(:added) if outcome is not :prose => :whole
    else => :nothing
  }
}

// A broken line is carried only if it just shows the grand total.
fn change_made(outcome: Outcome, total: Outcome) -> Part {
  (:answer(after), :answer(before)) = (outcome, total) else return :nothing
  if not after.units.is_same_kind(before.units) { return :whole }
  if after.base == before.base { :nothing } else { :difference(before) }
}

// Whether a later line has used the total of this line's block.
pub spec fn is_totaled(lines: [Line], at: Int) -> Bool {
  any later in 0..lines.size {
    lines[later].uses_block_total and block.start(lines[..later]) <= at < later
  }
}

// What a grand total below these lines has to add up.
pub spec fn counted(lines: [Line]) -> List<Item> { gathered(lines, lines.size, lines.size) }

// What the first `count` lines add, supposing that those from `from` on have been totaled.
spec fn gathered(lines: [Line], count: Int, from: Int) -> List<Item> {
  if not (0 < count <= lines.size) { return [] }
  at = count - 1
  is_waiting = lines[at].part is :if_totaled and at < from and not is_totaled(lines, at)
  gathered(lines, at, from) + if is_waiting { [] } else { items_of(lines[at]) }
}

spec fn items_of(line: Line) -> List<Item> {
  item = Item { amount: line.outcome, is_named: line.is_named() }
  match line.part {
    :nothing => []
    :whole | :if_totaled => [item]
    :difference(total) => [Item { ..item, amount: :answer(total.negated()) }, item]
  }
}

// `settled` has the lines that count, among the first `seen`. `if_totaled` is what it becomes if
// the last block's total is used. Keeping both means that lines are always added in page order, so
// the answer is in the first one's units.
pub type GrandTotal {
  settled: Tally = Tally.new(),
  if_totaled: Tally = Tally.new(),
  pub readonly seen: Size = 0,
}

pub spec fn GrandTotal.follows(self, lines: [Line]) -> Bool {
  @seen <= lines.size
    and @settled.follows(counted(lines[..@seen]))
    and @if_totaled.follows(gathered(lines[..@seen], @seen, block.start(lines[..@seen])))
}

pub fn GrandTotal.new() -> GrandTotal {
  claim result.follows([])

  GrandTotal {}
}

// Lines are only added up once something asks, so a page with no grand total pays nothing for it.
pub fn GrandTotal.below(edit self, lines: [Line]) -> Outcome {
  proved require @follows(lines)
  claim @follows(lines) and tally.is_total_cost(result, counted(lines))

  while @seen < lines.size { @take_in(lines[@seen], lines[..@seen]) }
  @settled.cost()
}

fn GrandTotal.take_in(edit self, line: Line, above: [Line]) {
  proved require @seen == above.size and @follows(above)
  claim @seen == above.size + 1 and @follows(above + [line])

  if line.uses_block_total { @settled = @if_totaled }
  if block.is_first(line, above) { @if_totaled = @settled }
  count_in(edit @if_totaled, line, above.size)
  if line.part is not :if_totaled { count_in(edit @settled, line, above.size) }
  @seen += 1
}

fn count_in(edit sum: Tally, line: Line, position: Size) {
  claim every items: List<Item> {
    if (old sum).follows(items) { sum.follows(items + items_of(line)) }
  }

  if line.part is :difference(total) {
    sum.count(:answer(total.negated()), line.is_named(), position)
  }

  if line.part is not :nothing { sum.count(line.outcome, line.is_named(), position) }
}
