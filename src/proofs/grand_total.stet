// Shows that the two running sums keep up with the page, one line at a time.
part of grand_total

proof fn one_more_line(above: [Line], line: Line, is_replaced: Bool) {
  spec lines = above + [line]
  spec replaces = line.replaces_above(is_replaced)
  spec hoped_for = gathered(above, above.size, block.start(above), replaces)
  spec settled = if line.origin.uses_block_total {
    hoped_for
  } else {
    gathered(above, above.size, above.size, replaces)
  }

  claim gathered(lines, lines.size, lines.size, is_replaced)
    == settled
      + if line.contribution.part is :if_totaled or is_replaced { [] } else { items_of(line) }
  claim gathered(lines, lines.size, block.start(lines), is_replaced)
    == (if block.begins_block(line, above) { settled } else { hoped_for })
      + if is_replaced { [] } else { items_of(line) }

  same_above(above, line, above.size, lines.size, replaces)
}

// To the lines above it, using their block's total is like supposing that they've been totaled.
proof fn same_above(above: [Line], line: Line, count: Int, from: Int, is_replaced: Bool) {
  require 0 <= count <= above.size
  claim gathered(above + [line], count, from, is_replaced) == gathered(
    above,
    count,
    min(from, if line.origin.uses_block_total { block.start(above) } else { above.size }),
    is_replaced,
  )

  if count > 0 {
    same_above(above, line, count - 1, from, above[count - 1].replaces_above(is_replaced))
  }
}

// What these lines add if none of them waits.
spec fn at_once(lines: [Line], is_replaced: Bool) -> List<Item> {
  last = lines.last() else return []
  at_once(lines[..lines.size - 1], last.replaces_above(is_replaced))
    + if is_replaced { [] } else { items_of(last) }
}

proof fn none_waits(lines: [Line], count: Int, is_replaced: Bool) {
  require 0 <= count <= lines.size,
    every line in lines { line.contribution.part is not :if_totaled }
  claim gathered(lines, count, lines.size, is_replaced) == at_once(lines[..count], is_replaced)

  if count > 0 {
    none_waits(lines, count - 1, lines[count - 1].replaces_above(is_replaced))
  }
}

// Whether one of these lines takes the place of the last answer above them all.
spec fn replaces_above(lines: [Line], from_below: Bool) -> Bool {
  last = lines.last() else return from_below
  replaces_above(lines[..lines.size - 1], last.replaces_above(from_below))
}

proof fn nothing_is_added(above: [Line], line: Line, below: [Line], is_replaced: Bool) {
  require line.contribution.part is :nothing
  require line.outcome is :prose
    or not (line.follow_on.link is :takes_place or replaces_above(below, is_replaced))
  claim at_once(above + [line] + below, is_replaced) == at_once(above + below, is_replaced)

  if below.last() is some(last) {
    nothing_is_added(above, line, below[..below.size - 1], last.replaces_above(is_replaced))
  }
}
