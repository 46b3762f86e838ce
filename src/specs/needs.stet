// Which blocks a number needs, and so when it has to be refused. This is worked out from the number
// alone, with no limit on its size. None of it is compiled.
import ../blocks {
  Block, base, half, is_canonical, max_position, may_follow, next_weight, value_of, weight,
}
import ../lemmas { fits_on }
import ../refusal { Refusal }
import ./divisibility { divides, exact_quotient, is_whole_at }

// Whether a refusal tells the truth about the value that a call would have given.
pub spec fn is_due(refusal: Refusal, value: Int, budget: Int) -> Bool {
  opaque

  match refusal {
    :over_budget(named) => named == budget and positions_of(value).size > budget
    :out_of_range => any position in positions_of(value) { position.abs() > max_position }
    :malformed(_) | :long_divisor(_) | :division_by_zero => false
  }
}

// The positions where a value needs a block.
pub spec fn positions_of(value: Int) -> [Int] { positions_from(value, Int.min_value()) }

// The same for `amount * weight(position)`.
spec fn positions_from(amount: Int, position: Int) -> [Int] {
  opaque

  decreases amount.abs()

  if amount == 0 { return [] }
  higher = positions_from(nearest_bases(amount), position + 1)
  if amount % base == 0 { higher } else { [position] + higher }
}

// Divides by the base, and rounds half to even.
spec fn nearest_bases(amount: Int) -> Int {
  nearest = (amount + half).floor_div(base)
  if amount + half == nearest * base and nearest % 2 != 0 { nearest - 1 } else { nearest }
}

pub spec fn positions_in(blocks: [Block]) -> [Int] { blocks.map(block => Int(block.position)) }

// Canonical blocks are just the ones that their value needs, whatever is above them.
proof fn lower_positions(blocks: [Block], amount: Int, position: Int) {
  require fits_on(blocks, position, amount), position >= Int.min_value()
  decreases position - Int.min_value()
  claim positions_of(value_of(blocks) + amount * weight(position))
    == positions_in(blocks) + positions_from(amount, position)

  if position == Int.min_value() { return }

  if blocks.last() is some(top) and top.position == position - 1 {
    column = amount * base + top.digits
    lower_positions(blocks[..blocks.size - 1], column, position - 1)
    prove nearest_bases(column) == amount
  } else {
    lower_positions(blocks, amount * base, position - 1)
    unfold positions_from(amount * base, position - 1)
  }
}

pub proof fn needs_its_blocks(blocks: [Block]) {
  require is_canonical(blocks)
  claim positions_of(value_of(blocks)) == positions_in(blocks)

  lower_positions(blocks, 0, max_position + 2)
}

// A refusal is due if a value that's been worked out is over its budget, and at no other time.
pub proof fn due_if_over(blocks: [Block], budget: Int) {
  require is_canonical(blocks)
  claim every refusal: Refusal {
    is_due(refusal, value_of(blocks), budget)
      == (refusal is :over_budget(named) and named == budget and blocks.size > budget)
  }

  needs_its_blocks(blocks)
}

// If a column leaves digits at its position, nothing that's added higher up can take them away.
pub proof fn needs_next_block(
  blocks: [Block],
  column: Int,
  position: Int,
  value: Int,
  budget: Size,
) {
  require fits_on(blocks, position, column), position >= Int.min_value(), column % base != 0
  require is_whole_at(value - value_of(blocks) - column * weight(position), position + 1)
  claim if blocks.size >= budget { is_due(:over_budget(budget), value, budget) }
  claim if position.abs() > max_position { is_due(:out_of_range, value, budget) }

  higher =
    exact_quotient(value - value_of(blocks) - column * weight(position), weight(position + 1))
  amount = column + higher * base
  lower_positions(blocks, amount, position)
}

// How many blocks a value needs at a position or above it.
pub spec fn needed_from(value: Int, position: Int) -> Int {
  opaque

  positions_from(amount_from(value, position), position).size
}

// What those blocks add up to, in that position's units.
spec fn amount_from(value: Int, position: Int) -> Int {
  opaque

  decreases position - Int.min_value()

  if position <= Int.min_value() { value } else { nearest_bases(amount_from(value, position - 1)) }
}

proof fn amount_is_close(value: Int, position: Int) {
  require position >= Int.min_value()
  decreases position - Int.min_value()
  claim (value - amount_from(value, position) * weight(position)).abs() < weight(position)

  if position > Int.min_value() { amount_is_close(value, position - 1) }
}

proof fn needed_at(value: Int, position: Int) {
  require position >= Int.min_value()

  spec is_empty = amount_from(value, position) == amount_from(value, position + 1) * base
  claim needed_from(value, position) == needed_from(value, position + 1) + Int(not is_empty)
}

pub proof fn needs_more_from_lower(value: Int, low: Int, high: Int) {
  require Int.min_value() <= low <= high
  decreases high - low
  claim needed_from(value, low) >= needed_from(value, high) >= 0

  if low < high { needs_more_from_lower(value, low, high - 1) }
}

pub proof fn due_if_more_from(value: Int, position: Int, budget: Size) {
  require position >= Int.min_value()
  claim if needed_from(value, position) > budget { is_due(:over_budget(budget), value, budget) }

  needs_more_from_lower(value, Int.min_value(), position)
}

// With no block at a position or the one below, a value would be very near a whole number of the
// next position's units.
pub proof fn needs_block_near(value: Int, whole: Int, position: Int) {
  require position > Int.min_value(), is_whole_at(whole, position + 1)
  require weight(position - 1)
    <= (value - whole).abs()
    <= weight(position + 1) - weight(position - 1)
  claim needed_from(value, position - 1) > needed_from(value, position + 1)

  needed_at(value, position - 1)
  needed_at(value, position)
  amount_is_close(value, position - 1)
  next_weight(position - 1)
  apart = amount_from(value, position + 1) - exact_quotient(whole, weight(position + 1))
  prove apart == 0 or (apart * weight(position + 1)).abs() >= weight(position + 1)
}

// What's above a block has to be a multiple of this, or else the block would change.
pub spec fn step_above(block: Block) -> Int {
  weight(block.position + 1) * if block.digits.abs() == half { 2 } else { 1 }
}

pub proof fn sits_on_blocks(lower: Block, blocks: [Block]) {
  require every block in blocks { may_follow(lower, block) }
  decreases blocks.size
  claim divides(step_above(lower), value_of(blocks))

  if blocks.last() is some(top) {
    rest = blocks[..blocks.size - 1]
    sits_on_blocks(lower, rest)
    divisibility.weights_apart(lower.position + 1, top.position)
    count = top.digits * base.power(top.position - lower.position - 1)
    if lower.digits.abs() == half { prove count % 2 == 0 }

    divisibility.divides_sum(step_above(lower), value_of(rest), top.digits * weight(top.position))
  }
}

pub proof fn needs_lower_blocks(blocks: [Block], above: Int) {
  require is_canonical(blocks), blocks.size > 0, divides(step_above(blocks[blocks.size - 1]), above)
  claim positions_of(value_of(blocks) + above) == positions_in(blocks) + positions_of(above)

  top = blocks[blocks.size - 1]
  amount = exact_quotient(above, step_above(top)) * if top.digits.abs() == half { 2 } else { 1 }
  lower_positions(blocks, amount, top.position + 1)
  lower_positions([], amount, top.position + 1)
}
