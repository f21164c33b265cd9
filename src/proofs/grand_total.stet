// Shows that the two running sums keep up with the page, one line at a time.
part of grand_total

// What would be counted if the last block's total were used.
spec fn hoped_for(lines: [Line]) -> List<Item> { gathered(lines, lines.size, block.start(lines)) }

proof fn one_more_line(above: [Line], line: Line) {
  spec lines = above + [line]
  spec settled = if line.uses_block_total { hoped_for(above) } else { counted(above) }
  claim counted(lines) == settled + if line.part is :if_totaled { [] } else { items_of(line) }
  claim hoped_for(lines)
    == (if block.begins_block(line, above) { settled } else { hoped_for(above) }) + items_of(line)

  same_above(above, line, above.size, lines.size)
}

// To the lines above it, using their block's total is like supposing that they've been totaled.
proof fn same_above(above: [Line], line: Line, count: Int, from: Int) {
  require 0 <= count <= above.size
  claim gathered(above + [line], count, from) == gathered(
    above,
    count,
    min(from, if line.uses_block_total { block.start(above) } else { above.size }),
  )

  if count > 0 { same_above(above, line, count - 1, from) }
}

proof fn none_waits(lines: [Line], count: Int) {
  require 0 <= count <= lines.size, every line in lines { line.part is not :if_totaled }
  claim gathered(lines, count, lines.size) == lines[..count].flat_map(line => items_of(line))

  if count > 0 { none_waits(lines, count - 1) }
}
