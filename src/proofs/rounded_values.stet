// Lemmas for rounded_values.stet. None of this is compiled.
part of rounded_values

proof fn splits_at(blocks: [Block], start: Int, position: Int) {
  require 0 <= start <= blocks.size

  spec has_block = start < blocks.size and blocks[start].position == position
  claim value_of(blocks)
    == value_of(blocks[..start])
      + (if has_block { blocks[start].digits * weight(position) } else { 0 })
      + value_of(blocks[start + Int(has_block)..])
}

// Blocks are an odd number of their lowest position's units just if the digits there are odd.
proof fn parity_above(blocks: [Block], position: Int) {
  require is_canonical(blocks),
    position >= Int.min_value(),
    blocks.size == 0 or blocks[0].position >= position

  spec count = exact_quotient(value_of(blocks), weight(position))
  spec has_block = blocks.size > 0 and blocks[0].position == position
  claim count * weight(position) == value_of(blocks)
  claim (count % 2 != 0) == (has_block and blocks[0].digits % 2 != 0)

  start = Int(has_block)
  divisibility.upper_blocks_are_whole(blocks, 0, position)
  divisibility.upper_blocks_are_whole(blocks, start, position + 1)
  next_weight(position)
  here = if has_block { blocks[0].digits } else { 0 }
  prove value_of(blocks[..start]) == here * weight(position)
  prove count == here + base * exact_quotient(value_of(blocks[start..]), weight(position + 1))
}
