// Lemmas for multiples.stet. None of this is compiled.
part of multiples

proof fn remainders_multiply(
  modulus: Int,
  first: Int,
  first_rest: Int,
  second: Int,
  second_rest: Int,
) {
  require is_remainder(first_rest, first, modulus), is_remainder(second_rest, second, modulus)
  claim (first * second).floor_mod(modulus) == (first_rest * second_rest).floor_mod(modulus)
}

proof fn short_units(value: Short, position: Int, units: Int, shift: Int) {
  spec above = value.position - position

  require position.abs() <= max_position, value.high > 0 or value.low == 0
  require value.high == 0 or above > 0 or (above == 0 and value.low == 0)
  require units == if above > 0 { value.high * base + value.low } else { value.high }
  require shift == max(above - 1, 0) * digits_per_block

  claim value.value() == value.sign * units * pow10(shift) * weight(position)

  if above > 0 {
    tens.weight_is_ten_to(position)
    tens.tens_apart(position * digits_per_block, (value.position - 1) * digits_per_block)
  }
}

proof fn has_fraction(value: Short, position: Int) {
  require 0 < value.high <= half,
    position > value.position or (position == value.position and value.low != 0)
  claim not divides(weight(position), value.value())

  units = value.sign * (value.high * base + value.low)
  if divides(weight(position), value.value()) {
    if position > value.position {
      divisibility.is_whole_lower(value.value(), position, value.position + 1)
      divisibility.divides_scaled(base * base, units, weight(value.position - 1))
    } else {
      divisibility.divides_scaled(base, units, weight(value.position - 1))
    }
  }
}

proof fn divides_in_units(modulus: Int, exponent: Exponent, blocks: [Block]) {
  require is_canonical(blocks), blocks.size > 0
  claim divides(modulus * ten_to(exponent), value_of(blocks))
    == (has_whole_units(blocks, exponent) and divides(modulus, units_from(blocks, exponent, 0)))

  whole_units_reach(blocks, exponent)
  if has_whole_units(blocks, exponent) {
    units_add_up(blocks, exponent, 0)
    divisibility.divides_scaled(modulus, units_from(blocks, exponent, 0), ten_to(exponent))
  } else {
    tens.last_exponent_reaches(value_of(blocks), exponent)
    divisibility.divides_product(ten_to(exponent), modulus)
  }
}

proof fn coefficient_is_small(value: Int, coefficient: Int) {
  require value != 0, significant_digits(value) <= digits_per_block
  require coefficient.abs() * ten_to(last_exponent(value)) == value.abs()
  claim coefficient.abs() < base

  last = last_exponent(value)
  tens.first_exponent_reaches(value, last + digits_per_block)
  tens.tens_apart(last, last + digits_per_block)
}

// A value of up to 18 digits has at most two blocks, and the lower one changes its total by little.
proof fn has_small_totals(blocks: [Block], exponent: Exponent) {
  require blocks.size > 0, is_canonical(blocks), units_from(blocks, exponent, 0).abs() < base
  require blocks[blocks.size - 1].position * digits_per_block - exponent <= digits_per_block
  require exponent < (blocks[0].position + 1) * digits_per_block
  claim blocks.size <= 2 and units_from(blocks, exponent, 1).abs() < 2 * base
  claim every block in blocks {
    block.position * digits_per_block - exponent <= digits_per_block
  }
}
