// The running total of a block of lines.
part proofs/block

import ./line { Line }
import ./tally { Item, Tally }

// A block ends at a heading or a blank line. After a blank line its total is kept until the next
// block begins, so that `total` can stand a little apart.
// `if_replaced` is the tally to go on from if the next answer takes the place of the last one.
pub type Block {
  pub readonly tally: Tally = Tally.new(),
  if_replaced: Tally = Tally.new(),
  has_ended: Bool = false,
}

// Whether this is the block that these lines end with.
pub spec fn Block.follows(self, lines: [Line]) -> Bool {
  @tally.items == counted(lines)
    and @if_replaced.items == gathered(lines, true)
    and @has_ended == ends_with_gap(lines)
}

// What a total below these lines has to add up.
pub spec fn counted(lines: [Line]) -> List<Item> { gathered(lines, false) }

// `is_replaced` says that a line below these has taken the place of their last answer.
spec fn gathered(lines: [Line], is_replaced: Bool) -> List<Item> {
  last = lines.last() else return []
  above = lines[..lines.size - 1]
  (if begins_block(last, above) { [] } else { gathered(above, last.replaces_above(is_replaced)) })
    + items_of(last, is_replaced)
}

// A line that's replaced isn't counted. A tax line then leaves the total that it was a share of.
spec fn items_of(line: Line, is_replaced: Bool) -> List<Item> {
  if line.outcome is :prose or line.effect is not :entry(:added | :carried) { return [] }
  if not is_replaced {
    return [
      Item {
        amount: line.amount(),
        is_named: line.is_named(),
        is_unclear: line.follow_on.overlap is not none,
      },
    ]
  }

  if line.cost_change is some(change) {
    [Item { amount: :answer(change.before), is_named: false }]
  } else {
    []
  }
}

// The last line that begins a block, or else the first line.
pub spec fn start(lines: [Line]) -> Int {
  claim 0 <= result <= lines.size
  claim every at, line in lines {
    if begins_block(line, lines[..at]) { at <= result }
  }

  last = lines.last() else return 0
  above = lines[..lines.size - 1]
  if begins_block(last, above) { above.size } else { start(above) }
}

// A line that carries the total forward already includes the lines above it.
pub spec fn begins_block(line: Line, above: [Line]) -> Bool {
  line.effect is :heading | :entry(:carried)
    or line.effect is :entry(:added) and ends_with_gap(above)
}

// A line that's left out doesn't close a gap.
pub spec fn ends_with_gap(lines: [Line]) -> Bool {
  lines.last_where(line => line.effect is not :entry(:left_out))?.effect is some(:blank)
}

// Whatever is above a line that carries the total forward, no later total of the block counts it
// again. A line below can still repeat a cost through a name.
pub proof fn totals_start_from_a_carried_line(above: [Line], carrier: Line, below: [Line]) {
  require carrier.effect is :entry(:carried)
  claim counted(above + [carrier] + below) == counted([carrier] + below) by {
    starts_afresh(above, carrier, below, false)
  }
}

pub fn is_first(line: Line, above: [Line]) -> Bool {
  claim result == begins_block(line, above)

  match line.effect {
    :heading | :entry(:carried) => true
    :blank | :entry(:left_out) => false
    :entry(:added) =>
      above.last_where(other => other.effect is not :entry(:left_out))?.effect is some(:blank)
  }
}

pub fn Block.new() -> Block {
  claim result.follows([])

  Block {}
}

// Takes in the line that comes after those `above`.
pub fn Block.push(edit self, line: Line, above: [Line]) {
  proved require @follows(above)
  claim @follows(above + [line])

  proof one_more_line(above, line, false)
  match line.effect {
    :heading => self = Block {}
    :blank => @has_ended = true
    :entry(:left_out) => {}
    :entry(treatment) => if @has_ended or treatment is :carried { self = Block {} }
  }

  if line.outcome is :prose { return }
  if line.follow_on.takes_place() { @tally = @if_replaced } else { @if_replaced = @tally }
  if line.effect is not :entry(:added | :carried) { return }
  @tally.count(line.amount(), line.is_named(), above.size, line.follow_on.overlap)
  if line.cost_change is some(change) {
    @if_replaced.count(:answer(change.before), false, above.size)
  }
}
