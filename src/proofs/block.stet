// Shows that a running total keeps up with its block, one line at a time.
part of block

proof fn one_more_line(above: [Line], line: Line) {
  spec lines = above + [line]
  claim ends_with_gap(lines)
    == (line.effect is :blank or line.effect is :entry(:left_out) and ends_with_gap(above))
  claim counted(lines)
    == (if begins_block(line, above) { [] } else { counted(above) })
      + (if line.effect is :entry(:added | :carried) { [item_of(line)] } else { [] })
}

proof fn starts_afresh(above: [Line], carrier: Line, below: [Line]) {
  require carrier.effect is :entry(:carried)
  claim counted(above + [carrier] + below) == counted([carrier] + below)
  claim ends_with_gap(above + [carrier] + below) == ends_with_gap([carrier] + below)

  if below.last() is some(last) {
    rest = below[..below.size - 1]
    starts_afresh(above, carrier, rest)

    // The last line does the same to both pages.
    one_more_line(above + [carrier] + rest, last)

    // This is the one without the lines above.
    one_more_line([carrier] + rest, last)
  }
}
