// Tests divisibility with modular powers of ten, so that a gap costs only its logarithm.
//
// A divisor is taken as `modulus * 10^exponent`. The value is a multiple if it's a whole number of
// units of 10^exponent, and the modulus divides that number.
import ./blocks {
  Block, base, digits_per_block, half, is_canonical, max_position, next_weight, value_of, weight,
}
import ./divisors {
  Exponent, big_coefficient, big_remainder, checked_length, has_whole_units, is_remainder,
  is_whole_number_of_units, same_remainder, units_add_up, units_from, units_step, whole_units_reach,
}
import ./exponents { lowest_exponent }
import ./lemmas
import ./packed { Packed, Short }
import ./powers { divide, powers_of_ten }
import ./specs/divisibility { divides }
import ./specs/tens { last_exponent, significant_digits, ten_to }

part proofs/multiples

// With a larger `high`, two blocks might not fit in an Int.
const max_word_high = 8

pub fn is_multiple(value: Packed, divisor: Packed, max_digits: Size) -> Bool {
  claim if succeeds { result == divides(divisor.value(), value.value()) }
  claim fails == (significant_digits(divisor.value()) > max_digits)
  claim if fails refusal { refusal == :long_divisor(max_digits) }

  // An everyday step, such as 0.25 or 2.5, is one word as it stands.
  step = divisor.short()
  is_word =
    divisor.is_short() and not divisor.is_zero() and (step.low == 0 or step.high <= max_word_high)
  if is_word and max_digits > digits_per_block {
    (modulus, position) = if step.low == 0 {
      (step.high, step.position)
    } else {
      (step.high * base + step.low, step.position - 1)
    }

    proof {
      packed.short_value(divisor)
      next_weight(step.position - 1)
      tens.weight_is_ten_to(position)
      prove divisor.value() == step.sign * modulus * weight(position)
      prove pow10(digits_per_block + 1) == 10 * base
      tens.has_few_digits(step.sign * modulus, position * digits_per_block, digits_per_block + 1)
      divisibility.signs_dont_matter(divisor.value(), value.value())
      packed.is_well_listed(value)
      if value.is_short() { packed.short_value(value) }
    }

    if value.is_short() { return divides_short(modulus, position, value.short()) }
    return value.with_blocks(blocks => word_divides(modulus, position * digits_per_block, blocks))
  }

  value.with_blocks(ours => divisor.with_blocks(theirs => divides_any(theirs, ours, max_digits)))
}

inline fn divides_short(modulus: Int, position: Int, value: Short) -> Bool {
  require modulus > 0
  proved require position.abs() <= max_position
    and value.high <= half
    and (value.high > 0 or value.low == 0)

  claim result == divides(modulus * weight(position), value.value())

  // The value is `(high * base + low) * base^gap` units, unless it has digits below the unit.
  above = value.position - position
  has_no_fraction = (value.high == 0) | (above > 0) | ((above == 0) & (value.low == 0))
  (high, low) = if above > 0 { (value.high, value.low) } else { (0, value.high) }
  units = i128(high) * base + low
  remainder = wide_remainder(units, modulus)
  spec shift = max(above - 1, 0) * digits_per_block
  proof {
    if has_no_fraction {
      short_units(value, position, units, shift)
      same_remainder(modulus, units, remainder, pow10(shift))
      divisibility.divides_scaled(modulus, value.sign * units * pow10(shift), weight(position))
      divisibility.signs_dont_matter(modulus, units * pow10(shift))
      divisibility.divides_nothing_smaller(modulus, remainder)
    } else {
      has_fraction(value, position)
      divisibility.divides_product(weight(position), modulus)
      divisibility.divides_chain(weight(position), modulus * weight(position), value.value())
    }
  }

  if above <= 1 { return has_no_fraction & (remainder == 0) }
  word_shifted(remainder, (above - 1) * digits_per_block, modulus) == 0
}

inline fn wide_remainder(number: i128, modulus: Int) -> Int {
  proved require number >= 0 and modulus > 0

  claim is_remainder(result, number, modulus)

  var upper = u64(number >> 64)
  spec dropped = upper / modulus
  if upper >= modulus { upper %= u64(modulus) }
  (_times, remainder) = upper.div_wide(u64.wrap(number), u64(modulus))
  proof divisibility.divides_product(modulus, dropped * (1 << 64) + _times)
  Int(remainder)
}

fn divides_any(divisor: [Block], value: [Block], max_digits: Size) -> Bool {
  proved require is_canonical(divisor) and is_canonical(value)

  claim if succeeds { result == divides(value_of(divisor), value_of(value)) }
  claim fails == (significant_digits(value_of(divisor)) > max_digits)
  claim if fails refusal { refusal == :long_divisor(max_digits) }

  proof lemmas.top_decides(value, [])
  proof divisibility.divides_nothing_smaller(0, value_of(value))
  divisor_digits = checked_length(divisor, max_digits)
  if value.is_empty() { return true }
  if divisor.is_empty() { return false }

  exponent = lowest_exponent(divisor)
  proof is_whole_number_of_units(divisor, exponent)
  proof divisibility.signs_dont_matter(value_of(divisor), value_of(value))
  if divisor_digits <= digits_per_block {
    proof coefficient_is_small(value_of(divisor), units_from(divisor, exponent, 0))
    word_divides(word_coefficient(divisor, exponent), exponent, value)
  } else {
    proof divides_in_units(units_from(divisor, exponent, 0).abs(), exponent, value)
    is_whole(value, exponent)
      and big_remainder(big_coefficient(divisor, exponent), exponent, value).is_zero()
  }
}

// Whether a value that isn't 0 is a whole number of units of 10^exponent.
inline fn is_whole(blocks: [Block], exponent: Exponent) -> Bool {
  require not blocks.is_empty()

  claim result == has_whole_units(blocks, exponent)

  cut = exponent - blocks[0].position * digits_per_block
  cut <= 0 or (cut < digits_per_block and blocks[0].digits % powers_of_ten[cut] == 0)
}

// The magnitude of a value in units of 10^exponent, which has to have at most 18 digits.
fn word_coefficient(blocks: [Block], exponent: Exponent) -> Int {
  proved require blocks.size > 0 and is_canonical(blocks) and has_whole_units(blocks, exponent)
  proved require blocks[blocks.size - 1].position * digits_per_block - exponent <= digits_per_block
  proved require exponent < (blocks[0].position + 1) * digits_per_block
  proved require units_from(blocks, exponent, 0).abs() < base

  claim result == units_from(blocks, exponent, 0).abs()

  proof has_small_totals(blocks, exponent)
  var total = 0
  for i in reverse 0..blocks.size {
    invariant total == units_from(blocks, exponent, i)

    (digits, shift) = units_step(blocks, exponent, i)
    proof powers.table_is_right(shift)
    total = (total + digits) * powers_of_ten[shift]
  }

  total.abs()
}

// Whether `modulus * 10^exponent` divides a value that isn't 0.
fn word_divides(modulus: Int, exponent: Exponent, value: [Block]) -> Bool {
  proved require is_canonical(value) and value.size > 0
  proved require 0 < modulus <= max_word_high * base + half

  claim result == divides(modulus * ten_to(exponent), value_of(value))

  proof divides_in_units(modulus, exponent, value)
  if not is_whole(value, exponent) { return false }

  // A multiple of the modulus that's at least half the base keeps each total from being negative.
  offset = modulus * (half / modulus + 1)
  var remainder = 0
  for i in reverse 0..value.size {
    invariant is_remainder(remainder, units_from(value, exponent, i), modulus)

    (digits, shift) = units_step(value, exponent, i)
    (_, total) = divide(u64(remainder) + u64(offset + digits), u64(modulus))
    proof same_remainder(modulus, units_from(value, exponent, i + 1) + digits, total, pow10(shift))
    remainder = word_shifted(Int(total), shift, modulus)
  }

  remainder == 0
}

inline fn word_shifted(remainder: Int, shift: Int, modulus: Int) -> Int {
  require 0 <= remainder < modulus, shift >= 0

  claim is_remainder(result, remainder * pow10(shift), modulus)

  if shift <= digits_per_block {
    return multiply_mod(remainder, powers_of_ten[shift], modulus)
  }

  // The low four bits of the shift are done at once. A product that's 0 stays 0.
  proof powers.table_is_right(shift % 16)
  var product = multiply_mod(remainder, powers_of_ten[shift % 16], modulus)
  var square = powers_of_ten[16] % modulus, bits = shift / 16
  spec var done = shift % 16
  spec var step = 16
  while bits > 0 and product != 0 {
    invariant done >= 0 and step >= 0 and bits >= 0 and done + step * bits == shift
    invariant is_remainder(product, remainder * pow10(done), modulus)

    // Each bit that's left stands for this power of ten.
    invariant is_remainder(square, pow10(step), modulus)

    proof {
      pow10_of_sum(done, step)
      pow10_of_sum(step, step)
      remainders_multiply(modulus, remainder * pow10(done), product, pow10(step), square)
      remainders_multiply(modulus, pow10(step), square, pow10(step), square)
    }

    product = multiply_mod(product, if bits % 2 == 1 { square } else { 1 }, modulus)
    square = multiply_mod(square, square, modulus)
    spec done += step * (bits % 2)
    spec step *= 2
    bits /= 2
  }

  proof pow10_of_sum(done, step * bits)
  product
}

inline fn multiply_mod(remainder: Int, factor: Int, modulus: Int) -> Int {
  require 0 <= remainder < modulus, factor >= 0

  claim is_remainder(result, remainder * factor, modulus)

  (a, b) = (u64(remainder), u64(factor))
  Int(a.mul_high(b).div_wide(a *% b, u64(modulus)).1)
}
