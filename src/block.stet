// The running total of a block of lines.
part proofs/block

import ./line { Line, Outcome }
import ./quantity
import ./ratio { Ratio }

// A block ends at a heading or a blank line. After a blank line its total is kept until the next
// block begins, so that `total` can stand a little apart.
pub type Block { pub readonly total: Outcome = :prose, has_ended: Bool = false }

// Whether this is the block that these lines end with.
pub spec fn Block.follows(self, lines: [Line]) -> Bool {
  is_total(@total, counted(lines)) and @has_ended == ends_with_gap(lines)
}

// What a total below these lines has to add up.
pub spec fn counted(lines: [Line]) -> List<Outcome> {
  lines[start(lines)..]
    .filter(line => line.effect is :entry(:added | :carried))
    .map(line => line.outcome)
}

// The last line that begins a block, or else the first line.
pub spec fn start(lines: [Line]) -> Int {
  claim 0 <= result <= lines.size
  claim every at, line in lines {
    if begins_block(line, lines[..at]) { at <= result }
  }

  last = lines.last() else return 0
  above = lines[..lines.size - 1]
  if begins_block(last, above) { above.size } else { start(above) }
}

// A line that carries the total forward already includes the lines above it.
pub spec fn begins_block(line: Line, above: [Line]) -> Bool {
  line.effect is :heading | :entry(:carried)
    or line.effect is :entry(:added) and ends_with_gap(above)
}

// A line that's left out doesn't close a gap.
pub spec fn ends_with_gap(lines: [Line]) -> Bool {
  lines.last_where(line => line.effect is not :entry(:left_out))?.effect is some(:blank)
}

// One broken line hides a total. Otherwise it's the exact sum of all the answers, which have to be
// of one kind.
pub spec fn is_total(total: Outcome, outcomes: [Outcome]) -> Bool {
  (total is :blocked(_)) == outcomes.any(outcome => outcome is :error(_) | :blocked(_))
    and match total {
      :blocked(_) => true
      :prose => outcomes.all(outcome => outcome is :prose)
      :answer(sum) => sum.base.equals(exact_sum(outcomes).top, exact_sum(outcomes).bottom)
        and outcomes.any(outcome => outcome is :answer(first) and first.units == sum.units)
        and outcomes.all(outcome => if outcome is :answer(each) {
          each.units.is_like(sum.units)
        } else {
          true
        })
      :error(problem) => problem is :too_large or has_two_kinds(outcomes)
    }
}

pub spec fn has_two_kinds(outcomes: [Outcome]) -> Bool {
  any a in outcomes {
    any b in outcomes {
      a is :answer(one) and b is :answer(other) and not one.units.is_like(other.units)
    }
  }
}

pub spec data Fraction { top: Int, bottom: Int }

pub spec fn exact_sum(outcomes: [Outcome]) -> Fraction {
  claim result.bottom > 0

  last = outcomes.last() else return Fraction { top: 0, bottom: 1 }
  rest = exact_sum(outcomes[..outcomes.size - 1])
  :answer(more) = last else return rest
  Fraction {
    top: rest.top * more.base.bottom() + more.base.top() * rest.bottom,
    bottom: rest.bottom * more.base.bottom(),
  }
}

// Whatever is above a line that carries the total forward, no later total counts it again.
pub proof fn nothing_is_counted_twice(above: [Line], carrier: Line, below: [Line]) {
  require carrier.effect is :entry(:carried)
  claim counted(above + [carrier] + below) == counted([carrier] + below) by {
    starts_afresh(above, carrier, below)
  }
}

pub fn Block.new() -> Block {
  claim result.follows([])

  Block {}
}

// Takes in the line that comes after those `above`.
pub fn Block.push(edit self, line: Line, above: [Line]) {
  proved require @follows(above)
  claim @follows(above + [line])

  proof one_more_line(above, line)
  match line.effect {
    :heading => self = Block {}
    :blank => @has_ended = true
    :entry(:left_out) => {}
    :entry(treatment) => {
      if @has_ended or treatment is :carried { self = Block {} }
      spec before = @total
      @total = add(@total, line.outcome, above.size)
      proof one_more_outcome(
        if begins_block(line, above) { [] } else { counted(above) },
        before,
        line.outcome,
        @total,
      )
    }
  }
}

// What `total` comes to after one more line, which is at `position` on the page. It's `:prose`
// until there's something to add up.
fn add(total: Outcome, line: Outcome, position: Size) -> Outcome {
  // One broken line blocks the total for the rest of the block.
  claim (result is :blocked(_)) == (total is :blocked(_) or line is :error(_) | :blocked(_))
  claim if total is :error(_) { result is not :answer(_) }

  // No answer is left out, and only those of one kind are added.
  claim if line is :prose { result == total }
  claim if total is :prose and line is :answer(_) { result == line }
  claim if total is :answer(before) and line is :answer(more) and result is :answer(after) {
    after.is_sum(before, more)
  }

  // Two answers of one kind do add, unless they're too long.
  claim if total is :answer(before) and line is :answer(more) {
    if before.units.is_like(more.units) and quantity.is_short_sum(before, more) {
      result is :answer(_)
    }
  }

  match (total, line) {
    (:blocked(_), _) | (_, :prose) => total
    (_, :error(_)) => :blocked(position)
    (_, :blocked(_)) | (:prose, _) => line
    (:error(_), _) => total
    (:answer(sum), :answer(more)) =>
      :answer(sum.plus(more) catch problem { return :error(problem) })
  }
}
