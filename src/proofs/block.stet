// Shows that a running total keeps up with its block, one line at a time.
part of block

proof fn one_more_line(above: [Line], line: Line, is_replaced: Bool) {
  spec lines = above + [line]
  claim ends_with_gap(lines)
    == (line.effect is :blank or line.effect is :entry(:left_out) and ends_with_gap(above))
  claim gathered(lines, is_replaced)
    == (if begins_block(line, above) {
      []
    } else {
      gathered(above, line.replaces_above(is_replaced))
    }) + items_of(line, is_replaced)
}

proof fn starts_afresh(above: [Line], carrier: Line, below: [Line], is_replaced: Bool) {
  require carrier.effect is :entry(:carried)
  claim gathered(above + [carrier] + below, is_replaced) == gathered([carrier] + below, is_replaced)
  claim ends_with_gap(above + [carrier] + below) == ends_with_gap([carrier] + below)

  if below.last() is some(last) {
    rest = below[..below.size - 1]
    starts_afresh(above, carrier, rest, last.replaces_above(is_replaced))

    // The last line does the same to both pages.
    one_more_line(above + [carrier] + rest, last, is_replaced)

    // This is the one without the lines above.
    one_more_line([carrier] + rest, last, is_replaced)
  }
}
