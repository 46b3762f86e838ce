// Tests divisibility with modular powers of ten, so that a gap costs only its logarithm.
//
// A divisor is taken as `modulus * 10^exponent`. The value is a multiple if it's a whole number of
// units of 10^exponent, and the modulus divides that number.
import big { Integer, Nat }
import ./blocks { Block, base, digits_per_block, half, is_canonical }
import ./exponents { digit_count, lowest_exponent }
import ./packed { Packed, Short }
import ./powers { divide, powers_of_ten }
import ./refusal { Refusal }

// With a larger `high`, two blocks might not fit in an Int.
const max_word_high = 8

pub fn is_multiple(value: Packed, divisor: Packed, max_digits: Size) -> Bool {
  // An everyday step, such as 0.25 or 2.5, is one word as it stands.
  step = divisor.short()
  is_word =
    divisor.is_short() and not divisor.is_zero() and (step.low == 0 or step.high <= max_word_high)
  if is_word and max_digits > digits_per_block {
    (modulus, position) = if step.low == 0 {
      (step.high, step.position)
    } else {
      (step.high * base + step.low, step.position - 1)
    }

    if value.is_short() { return divides_short(modulus, position, value.short()) }
    return value.with_blocks(blocks => word_divides(modulus, position * digits_per_block, blocks))
  }

  value.with_blocks(ours => divisor.with_blocks(theirs => divides_any(theirs, ours, max_digits)))
}

// Whether `modulus * base^position` divides the value.
inline fn divides_short(modulus: Int, position: Int, value: Short) -> Bool {
  require modulus > 0

  // The value is `(high * base + low) * base^gap` units, unless it has digits below the unit.
  above = value.position - position
  has_no_fraction = (value.high == 0) | (above > 0) | ((above == 0) & (value.low == 0))
  (high, low) = if above > 0 { (value.high, value.low) } else { (0, value.high) }
  units = i128(high) * base + low
  var upper = u64(units >> 64)
  if upper >= modulus { upper %= u64(modulus) }
  (_, remainder) = upper.div_wide(u64.wrap(units), u64(modulus))
  if above <= 1 { return has_no_fraction & (remainder == 0) }
  word_shifted(Int(remainder), (above - 1) * digits_per_block, modulus) == 0
}

fn divides_any(divisor: [Block], value: [Block], max_digits: Size) -> Bool {
  proved require is_canonical(divisor) and is_canonical(value)

  divisor_digits = digit_count(divisor)
  if divisor_digits > max_digits { fail Refusal.long_divisor(max_digits) }
  if value.is_empty() { return true }
  if divisor.is_empty() { return false }

  exponent = lowest_exponent(divisor)
  if divisor_digits <= digits_per_block {
    word_divides(word_coefficient(divisor, exponent), exponent, value)
  } else {
    is_whole(value, exponent) and big_divides(big_coefficient(divisor, exponent), exponent, value)
  }
}

// Whether a value that isn't 0 is a whole number of units of 10^exponent.
inline fn is_whole(blocks: [Block], exponent: Int) -> Bool {
  require not blocks.is_empty()

  cut = exponent - blocks[0].position * digits_per_block
  cut <= 0 or (cut < digits_per_block and blocks[0].digits % powers_of_ten[cut] == 0)
}

// Visits a whole number of units of 10^exponent, from its highest block down. Starting from 0,
// setting `total` to `(total + digits) * 10^shift` at each `step(digits, shift)` gives that number.
inline fn walk_units(blocks: [Block], exponent: Int, step: fn(Int, Int)) {
  require not blocks.is_empty()

  for i in reverse 1..blocks.size {
    below = max(blocks[i - 1].position * digits_per_block, exponent)
    step(blocks[i].digits, blocks[i].position * digits_per_block - below)
  }

  shift = blocks[0].position * digits_per_block - exponent
  step(
    if shift < 0 { blocks[0].digits / powers_of_ten[-shift] } else { blocks[0].digits },
    max(shift, 0),
  )
}

// The magnitude of a value in units of 10^exponent, which has to have at most 18 digits.
fn word_coefficient(blocks: [Block], exponent: Int) -> Int {
  var total = 0
  walk_units(blocks, exponent, (digits, shift) => {
    total = (total + digits) * powers_of_ten[shift]
  })

  total.abs()
}

// Whether `modulus * 10^exponent` divides a value that isn't 0.
fn word_divides(modulus: Int, exponent: Int, value: [Block]) -> Bool {
  if not is_whole(value, exponent) { return false }

  // A multiple of the modulus that's at least half the base keeps each total from being negative.
  offset = modulus * (half / modulus + 1)
  var remainder = 0
  walk_units(value, exponent, (digits, shift) => {
    (_, total) = divide(u64(remainder) + u64(offset + digits), u64(modulus))
    remainder = word_shifted(Int(total), shift, modulus)
  })

  remainder == 0
}

// Returns `remainder * 10^shift % modulus`.
inline fn word_shifted(remainder: Int, shift: Int, modulus: Int) -> Int {
  require 0 <= remainder < modulus, shift >= 0

  if shift <= digits_per_block {
    return multiply_mod(remainder, powers_of_ten[shift], modulus)
  }

  // The low four bits of the shift are done at once. A product that's 0 stays 0.
  var product = multiply_mod(remainder, powers_of_ten[shift % 16], modulus)
  var square = powers_of_ten[16] % modulus, bits = shift / 16
  while bits > 0 and product != 0 {
    product = multiply_mod(product, if bits % 2 == 1 { square } else { 1 }, modulus)
    square = multiply_mod(square, square, modulus)
    bits /= 2
  }

  product
}

inline fn multiply_mod(remainder: Int, factor: Int, modulus: Int) -> Int {
  require 0 <= remainder < modulus, factor >= 0

  (a, b) = (u64(remainder), u64(factor))
  Int(a.mul_high(b).div_wide(a *% b, u64(modulus)).1)
}

fn big_coefficient(blocks: [Block], exponent: Int) -> Integer {
  var total = Integer.from_int(0)
  walk_units(blocks, exponent, (digits, shift) => {
    total = total.add_int(digits).mul(Integer.from_int(10).pow(shift))
  })

  total.abs()
}

fn big_divides(modulus: Integer, exponent: Int, value: [Block]) -> Bool {
  var remainder = Integer.from_int(0)
  walk_units(value, exponent, (digits, shift) => {
    remainder = big_shifted(remainder.add_int(digits), shift, modulus)
  })

  remainder.is_zero()
}

fn big_shifted(number: Integer, shift: Int, modulus: Integer) -> Integer {
  product = if shift <= digits_per_block {
    number.mul_int(powers_of_ten[shift])
  } else {
    power = big.pow_mod(Nat.from_u64(10), Nat.from_u64(u64(shift)), modulus.magnitude)
      else panic("a coefficient isn't 0")
    number.mul(power.to_integer())
  }

  (product.div_rem_floor(modulus) else panic("a coefficient isn't 0")).remainder
}
