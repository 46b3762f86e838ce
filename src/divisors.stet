// What quotients, remainders and the test for multiples all do with a divisor. This checks its
// length, writes out its digits, and takes a value modulo those without writing out the value's
// gaps.
import big { Integer, Nat }
import ./blocks {
  Block, Digits, base, digits_per_block, is_canonical, max_position, value_of, weight,
}
import ./exponents { lowest_exponent, significant_digit_count }
import ./lemmas
import ./packed { Packed }
import ./powers { powers_of_ten }
import ./refusal { Refusal, max_limit }
import ./specs/divisibility { divides, exact_quotient }
import ./specs/refusals { is_usable, refusal_of }
import ./specs/tens { last_exponent, significant_digits, ten_to }

part proofs/divisors

const max_exponent = (max_position + 1) * digits_per_block

pub type Exponent = Int where -max_exponent <= it <= max_exponent

// Refuses the divisor of a quotient or a remainder, if it's zero or too long.
pub inline fn check(divisor: Packed, max_digits: Size) {
  claim succeeds == (refusal_of(divisor.value(), max_digits) is none)
  claim if fails refusal { refusal_of(divisor.value(), max_digits) == refusal }

  if divisor.is_zero() { fail Refusal.division_by_zero }
  proof if divisor.is_short() { short_has_few_digits(divisor) }
  if divisor.is_short() and max_digits >= 2 * digits_per_block { return }
  _ = divisor.with_blocks(blocks => checked_length(blocks, max_digits))
}

// Returns how many significant digits a divisor has, or refuses it if that's too many.
pub inline fn checked_length(divisor: [Block], max_digits: Size) -> Int {
  proved require is_canonical(divisor)

  length = significant_digit_count(divisor)
  if length > max_digits { fail Refusal.long_divisor(max_digits) }
  length
}

// A divisor's magnitude, as a whole number of units of its lowest block's position.
pub fn modulus_of(divisor: [Block]) -> Integer {
  require not divisor.is_empty()
  proved require is_canonical(divisor) and is_usable(value_of(divisor))

  claim result.value() > 0
  claim result.value() * weight(divisor[0].position) == value_of(divisor).abs()
  claim never panics except ["deep recursion"]
  claim terminates

  exponent = lowest_exponent(divisor)
  zeros = exponent - divisor[0].position * digits_per_block
  proof {
    _ = significant_digit_count(divisor)
    is_whole_number_of_units(divisor, exponent)
    powers.table_is_right(zeros)
    tens.weight_is_ten_to(divisor[0].position)
    tens.tens_apart(exponent - zeros, exponent)
  }

  big_coefficient(divisor, exponent).mul_int(powers_of_ten[zeros])
}

// Returns `(digits, shift)` for a block of a whole number of units of 10^exponent. Starting from 0
// at the highest block, setting `total` to `(total + digits) * 10^shift` at each gives that number.
pub inline fn units_step(blocks: [Block], exponent: Exponent, i: Int) -> (Digits, Int) {
  require 0 <= i < blocks.size
  proved require is_canonical(blocks) and has_whole_units(blocks, exponent)

  claim 0 <= result.1 <= blocks[i].position * digits_per_block - exponent or result.1 == 0
  claim units_from(blocks, exponent, i)
    == (units_from(blocks, exponent, i + 1) + result.0) * pow10(result.1)

  start = blocks[i].position * digits_per_block
  if i > 0 {
    return (blocks[i].digits, start - max(blocks[i - 1].position * digits_per_block, exponent))
  }

  if start >= exponent { return (blocks[0].digits, start - exponent) }
  proof powers.table_is_right(exponent - start)
  (blocks[0].digits / powers_of_ten[exponent - start], 0)
}

pub fn big_coefficient(blocks: [Block], exponent: Exponent) -> Integer {
  proved require is_canonical(blocks) and has_whole_units(blocks, exponent)
  proved require blocks.size > 0
    and blocks[blocks.size - 1].position * digits_per_block - exponent <= max_limit

  claim result.value() == units_from(blocks, exponent, 0).abs()

  proof lemmas.each_follows_all_below(blocks)
  var total = Integer.from_int(0)
  for i in reverse 0..blocks.size {
    invariant total.value() == units_from(blocks, exponent, i)

    (digits, shift) = units_step(blocks, exponent, i)
    proof big_power_is_pow10(shift)
    total = total.add_int(digits).mul(Integer.from_int(10).pow(shift))
  }

  total.abs()
}

// What's left of a whole number of units of 10^exponent, from 0 up to the modulus.
pub fn big_remainder(modulus: Integer, exponent: Exponent, value: [Block]) -> Integer {
  proved require modulus.value() > 0 and is_canonical(value) and has_whole_units(value, exponent)

  claim is_remainder(result.value(), units_from(value, exponent, 0), modulus.value())

  var remainder = Integer.from_int(0)
  for i in reverse 0..value.size {
    invariant is_remainder(remainder.value(), units_from(value, exponent, i), modulus.value())

    (digits, shift) = units_step(value, exponent, i)
    proof same_remainder(
      modulus.value(),
      units_from(value, exponent, i + 1) + digits,
      remainder.value() + digits,
      pow10(shift),
    )
    remainder = big_shifted(remainder.add_int(digits), shift, modulus)
  }

  remainder
}

fn big_shifted(number: Integer, shift: Int, modulus: Integer) -> Integer {
  require shift >= 0
  proved require modulus.value() > 0

  claim is_remainder(result.value(), number.value() * pow10(shift), modulus.value())

  product = if shift <= digits_per_block {
    proof powers.table_is_right(shift)
    number.mul_int(powers_of_ten[shift])
  } else {
    power = big.pow_mod(Nat.from_u64(10), Nat.from_u64(u64(shift)), modulus.magnitude)
      else divisor_is_terabytes_long()
    proof {
      big_power_is_pow10(shift)
      divisibility.divides_product(modulus.value(), pow10(shift) / modulus.value())
      divisibility.divides_multiple(modulus.value(), pow10(shift) - power.value(), number.value())
    }

    number.mul(power.to_integer())
  }

  division = product.div_rem_floor(modulus) else never
  proof {
    divisibility.divides_product(modulus.value(), division.quotient.value())
    same_remainder(modulus.value(), number.value() * pow10(shift), product.value(), 1)
  }

  division.remainder
}

// Only a `max_digits` of over 2e13 lets such a divisor in, and it would first take 8 TB of memory.
pub fn divisor_is_terabytes_long() -> never { panic("a divisor has more than 2^46 bits") }
