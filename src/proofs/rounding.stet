// Lemmas for rounding.stet. None of this is compiled.
part of rounding

proof fn nothing_to_round(value: Int, digits: Int, rounding: Round) {
  require significant_digits(value) <= digits
  claim rounded(value, digits, rounding) == value

  exponent = first_exponent(value) - digits + 1
  if value != 0 and exponent >= tens.unit_exponent() { tens.last_exponent_reaches(value, exponent) }
}

proof fn fits_one_block(leading: Leading) {
  require leading.describes(leading.value())
  claim significant_digits(leading.value()) <= digits_per_block

  coefficient = if leading.is_negative { -leading.digits } else { leading.digits }
  tens.has_few_digits(coefficient, leading.exponent - digits_per_block + 1, digits_per_block)
}

// The magnitude is `kept * unit + dropped` steps, and `later` is less than one more. Half a step
// can stand in for that, since a tie is always at a whole step.
proof fn rounds_by_parts(
  value: Int,
  digits: Int,
  rounding: Round,
  kept: Int,
  dropped: Int,
  unit: Int,
  later: Int,
  step: Int,
) {
  require value != 0, 0 <= dropped < unit, 0 <= later < step, unit % 2 == 0 or later == 0
  require value.abs() == (kept * unit + dropped) * step + later
  require ten_to(first_exponent(value) - digits + 1) == unit * step

  spec is_raised = goes_up(rounding, value < 0, kept, 2 * dropped + Int(later > 0), 2 * unit)
  claim rounded(value, digits, rounding) == value.sign() * (kept + Int(is_raised)) * unit * step

  rest = dropped * step + later
  prove 0 <= rest < unit * step and value.abs() == kept * (unit * step) + rest
  prove value.abs() / (unit * step) == kept and value.abs() % (unit * step) == rest
  prove (2 * rest - unit * step).sign() == (2 * dropped + Int(later > 0) - unit).sign()
}

proof fn drops_something(
  value: Int,
  digits: Int,
  kept: Int,
  dropped: Int,
  unit: Int,
  later: Int,
  step: Int,
) {
  require significant_digits(value) > digits >= 1
  require value.abs() == (kept * unit + dropped) * step + later
  require ten_to(first_exponent(value) - digits + 1) == unit * step
  claim dropped != 0 or later != 0

  tens.last_exponent_reaches(value, first_exponent(value) - digits + 1)
}

spec fn rounded_column(
  column: Int,
  places: Int,
  is_under_odd: Bool,
  has_later: Bool,
  is_negative: Bool,
  rounding: Round,
) -> Int {
  opaque

  unit = pow10(places)
  dropped = column.floor_mod(unit)
  count = (column - dropped) / unit + Int(unit == base and is_under_odd)
  is_raised = goes_up(rounding, is_negative, count, 2 * dropped + Int(has_later), 2 * unit)
  column - dropped + if is_raised { unit } else { 0 }
}

// The first digit that's dropped is in `column`, which is at this position.
proof fn rounds_column(
  value: Int,
  digits: Int,
  rounding: Round,
  position: Position,
  higher: Int,
  column: Int,
  later: Int,
) {
  spec places = first_exponent(value) - digits + 1 - position * digits_per_block

  require significant_digits(value) > digits >= 1, 1 <= places <= digits_per_block
  require column.abs() < base, 0 <= later < weight(position)
  require value.abs() == (higher * base + column) * weight(position) + later

  spec kept = rounded_column(column, places, higher % 2 != 0, later > 0, value < 0, rounding)
  claim later > 0 or column.floor_mod(pow10(places)) > 0
  claim rounded(value, digits, rounding) == value.sign() * (higher * base + kept) * weight(position)

  unit = pow10(places)
  dropped = column.floor_mod(unit)
  count = higher * pow10(digits_per_block - places) + (column - dropped) / unit
  units_kept(higher, column, places)
  tens.weight_is_ten_to(position)
  tens.tens_apart(position * digits_per_block, position * digits_per_block + places)
  drops_something(value, digits, count, dropped, unit, later, weight(position))
  rounds_by_parts(value, digits, rounding, count, dropped, unit, later, weight(position))
  is_raised = goes_up(rounding, value < 0, count, 2 * dropped + Int(later > 0), 2 * unit)
  prove (count + Int(is_raised)) * unit == higher * base + kept
}

proof fn splits_at(blocks: [Block], start: Int, position: Int) {
  require 0 <= start <= blocks.size

  spec has_block = start < blocks.size and blocks[start].position == position
  claim value_of(blocks)
    == value_of(blocks[..start])
      + (if has_block { blocks[start].digits * weight(position) } else { 0 })
      + value_of(blocks[start + Int(has_block)..])
}

// Once they've borrowed if they need to, the blocks below a position add less than 1 to it.
proof fn lower_part(below: [Block], position: Int, here: Int, sign: Int) {
  require lemmas.fits_on(below, position, here), sign.abs() == 1

  spec later = sign * value_of(below) + Int(sign_of(below) == -sign) * weight(position)
  claim 0 <= later < weight(position) and (later == 0) == below.is_empty()

  lemmas.lower_blocks_are_small(below, position, here)
  lemmas.top_decides(below, [])
}

// Blocks are an odd number of their lowest position's units just if the digits there are odd.
proof fn parity_above(blocks: [Block], position: Int) {
  require is_canonical(blocks),
    position >= Int.min_value(),
    blocks.size == 0 or blocks[0].position >= position

  spec count = quotient(value_of(blocks), weight(position))
  spec has_block = blocks.size > 0 and blocks[0].position == position
  claim count * weight(position) == value_of(blocks)
  claim (count % 2 != 0) == (has_block and blocks[0].digits % 2 != 0)

  start = Int(has_block)
  divisibility.upper_blocks_are_whole(blocks, 0, position)
  divisibility.upper_blocks_are_whole(blocks, start, position + 1)
  next_weight(position)
  here = if has_block { blocks[0].digits } else { 0 }
  prove value_of(blocks[..start]) == here * weight(position)
  prove count == here + base * quotient(value_of(blocks[start..]), weight(position + 1))
}

proof fn units_kept(higher: Int, column: Int, places: Int) {
  require 1 <= places <= digits_per_block, column.abs() < base

  spec (unit, per_block) = (pow10(places), pow10(digits_per_block - places))
  spec kept = column - column.floor_mod(unit)
  claim (higher * per_block + kept / unit) * unit == higher * base + kept
  claim unit % 2 == 0 and if unit == base { per_block == 1 } else { (higher * per_block) % 2 == 0 }
  claim -base <= kept <= base - unit

  cases places
}
