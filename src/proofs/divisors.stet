// Modular arithmetic, for the proofs in divisors.stet. None of this is compiled.
part of divisors

proof fn short_has_few_digits(value: Packed) {
  require value.is_short()
  claim significant_digits(value.value()) <= 2 * digits_per_block

  short = value.short()
  coefficient = short.sign * (short.high * base + short.low)
  packed.short_value(value)
  tens.weight_is_ten_to(short.position - 1)

  tens.has_few_digits(coefficient, (short.position - 1) * digits_per_block, 2 * digits_per_block)
}

pub spec fn is_remainder(remainder: Int, number: Int, modulus: Int) -> Bool {
  opaque

  claim result == (0 <= remainder < modulus and divides(modulus, number - remainder)) by {
    if modulus > 0 {
      divisibility.divides_product(modulus, number.floor_div(modulus))
      prove divides(modulus, number - remainder)
        == (exact_quotient(number - remainder, modulus) * modulus == number - remainder)
    }
  }

  modulus > 0 and remainder == number.floor_mod(modulus)
}

pub proof fn no_remainder(remainder: Int, number: Int, modulus: Int) {
  about is_remainder(remainder, number, modulus), divides(modulus, number)
  claim if is_remainder(remainder, number, modulus) { (remainder == 0) == divides(modulus, number) }
}

// Two numbers that differ by a multiple of the modulus still do when they're scaled.
pub proof fn same_remainder(modulus: Int, first: Int, second: Int, scale: Int) {
  require modulus > 0, divides(modulus, first - second)
  claim (first * scale).floor_mod(modulus) == (second * scale).floor_mod(modulus)
}

proof fn big_power_is_pow10(exponent: Int) {
  require exponent >= 0
  decreases exponent
  claim big.power(10, exponent) == pow10(exponent)

  if exponent > 0 { big_power_is_pow10(exponent - 1) }
}

pub spec fn has_whole_units(blocks: [Block], exponent: Int) -> Bool {
  bottom = blocks.first() else return true
  cut = exponent - bottom.position * digits_per_block
  cut <= 0 or (cut < digits_per_block and bottom.digits % pow10(cut) == 0)
}

// The total once `units_step` has been applied to each block from the highest down to `i`.
pub spec fn units_from(blocks: [Block], exponent: Int, i: Int) -> Int {
  opaque

  decreases blocks.size - i
  claim if i >= blocks.size { result == 0 }

  if not (0 <= i < blocks.size) { return 0 }
  (above, start) = (units_from(blocks, exponent, i + 1), blocks[i].position * digits_per_block)
  if start < exponent { return above + blocks[i].digits / pow10(exponent - start) }
  (above + blocks[i].digits) * pow10(start - unit_at(blocks, exponent, i))
}

// The exponent of the unit that `units_from` counts in.
spec fn unit_at(blocks: [Block], exponent: Int, i: Int) -> Int {
  if 0 < i <= blocks.size {
    max(blocks[i - 1].position * digits_per_block, exponent)
  } else {
    exponent
  }
}

pub proof fn units_add_up(blocks: [Block], exponent: Exponent, i: Int) {
  require is_canonical(blocks), has_whole_units(blocks, exponent), 0 <= i <= blocks.size
  decreases blocks.size - i
  claim units_from(blocks, exponent, i) * ten_to(unit_at(blocks, exponent, i))
    == value_of(blocks) - value_of(blocks[..i])

  if i < blocks.size {
    Block { position, digits } = blocks[i]
    start = position * digits_per_block
    units_add_up(blocks, exponent, i + 1)
    lemmas.each_follows_all_below(blocks)
    tens.weight_is_ten_to(position)
    if start < exponent {
      tens.tens_apart(start, exponent)
    } else {
      tens.tens_apart(unit_at(blocks, exponent, i), start)
    }
  }
}

pub proof fn whole_units_reach(blocks: [Block], exponent: Exponent) {
  require is_canonical(blocks), blocks.size > 0
  claim has_whole_units(blocks, exponent) == (last_exponent(value_of(blocks)) >= exponent)
  claim value_of(blocks) != 0

  cut = exponent - blocks[0].position * digits_per_block
  exponents.ends_with(blocks, min(max(cut, 0), digits_per_block))
}

pub proof fn is_whole_number_of_units(blocks: [Block], exponent: Exponent) {
  require is_canonical(blocks), blocks.size > 0, exponent == last_exponent(value_of(blocks))
  claim has_whole_units(blocks, exponent) and units_from(blocks, exponent, 0) != 0
  claim units_from(blocks, exponent, 0).abs() * ten_to(exponent) == value_of(blocks).abs()

  whole_units_reach(blocks, exponent)
  units_add_up(blocks, exponent, 0)
}
