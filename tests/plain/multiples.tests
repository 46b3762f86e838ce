// Tests divisibility with modular powers of ten, so that a gap costs only its logarithm.
//
// A value that isn't zero is `coefficient * 10^lowest_exponent`, where the coefficient is a whole
// number that doesn't end in 0.
import big { Integer, Nat }
import /src/blocks { Block, digits_per_block }
import ./exponents { lowest_exponent, significant_digit_count }
import /src/refusal { Refusal }

pub fn is_multiple(value: [Block], divisor: [Block], max_digits: Size) -> Bool {
  divisor_digits = significant_digit_count(divisor)
  if divisor_digits > max_digits { fail Refusal.long_divisor(max_digits) }
  if value.is_empty() { return true }
  if divisor.is_empty() { return false }

  // No multiple has a digit below the divisor's last one.
  zeros = lowest_exponent(value) - lowest_exponent(divisor)
  if zeros < 0 { return false }

  if divisor_digits <= digits_per_block {
    word_divides(word_coefficient(divisor), value, zeros)
  } else {
    big_divides(big_coefficient(divisor), value, zeros)
  }
}

// Visits a value from its highest block down. Starting from 0, setting `total` to
// `(total + digits) * 10^shift` at each `step(digits, shift)` gives `coefficient * 10^zeros`.
fn walk_coefficient(blocks: [Block], zeros: Int, step: fn(Int, Int)) {
  require not blocks.is_empty()

  lowest = lowest_exponent(blocks)
  for i in reverse 1..blocks.size {
    below = if i == 1 { lowest } else { blocks[i - 1].position * digits_per_block }
    step(blocks[i].digits, blocks[i].position * digits_per_block - below)
  }

  step(blocks[0].digits / Int(10).pow(lowest.floor_mod(digits_per_block)), zeros)
}

// The magnitude of a coefficient of at most 18 digits.
fn word_coefficient(blocks: [Block]) -> Int {
  var total = 0
  walk_coefficient(blocks, 0, (digits, shift) => { total = (total + digits) * Int(10).pow(shift) })

  total.abs()
}

// Whether `modulus` divides the value's coefficient with `zeros` zeros after it.
fn word_divides(modulus: Int, value: [Block], zeros: Int) -> Bool {
  var remainder = 0
  walk_coefficient(value, zeros, (digits, shift) => {
    remainder = word_shifted((remainder + digits).floor_mod(modulus), shift, modulus)
  })

  remainder == 0
}

// Returns `remainder * 10^shift % modulus`.
fn word_shifted(remainder: Int, shift: Int, modulus: Int) -> Int {
  require 0 <= remainder < modulus, shift >= 0

  if shift <= digits_per_block { return multiply_mod(remainder, Int(10).pow(shift), modulus) }

  var product = remainder, square = 10 % modulus, bits = shift
  while bits > 0 {
    if bits % 2 == 1 { product = multiply_mod(product, square, modulus) }
    square = multiply_mod(square, square, modulus)
    bits /= 2
  }

  product
}

fn multiply_mod(remainder: Int, factor: Int, modulus: Int) -> Int {
  require 0 <= remainder < modulus, factor >= 0

  (a, b) = (u64(remainder), u64(factor))
  Int(a.mul_high(b).div_wide(a *% b, u64(modulus)).1)
}

fn big_coefficient(blocks: [Block]) -> Integer {
  var total = Integer.from_int(0)
  walk_coefficient(blocks, 0, (digits, shift) => {
    total = total.add_int(digits).mul(Integer.from_int(10).pow(shift))
  })

  total.abs()
}

fn big_divides(modulus: Integer, value: [Block], zeros: Int) -> Bool {
  var remainder = Integer.from_int(0)
  walk_coefficient(value, zeros, (digits, shift) => {
    remainder = big_shifted(remainder.add_int(digits), shift, modulus)
  })

  remainder.is_zero()
}

fn big_shifted(number: Integer, shift: Int, modulus: Integer) -> Integer {
  power = big.pow_mod(Nat.from_u64(10), Nat.from_u64(u64(shift)), modulus.magnitude)
    else panic("a coefficient isn't 0")
  division =
    number.mul(power.to_integer()).div_rem_floor(modulus) else panic("a coefficient isn't 0")
  division.remainder
}
