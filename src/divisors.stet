// Checks the divisor of a quotient or a remainder, and writes out its digits.
import big { Integer }
import ./blocks { Block, base, digits_per_block, is_canonical, value_of, weight }
import ./exponents { lowest_exponent, significant_digit_count }
import ./multiples { big_coefficient }
import ./packed { Packed }
import ./powers { powers_of_ten }
import ./refusal { Refusal }
import ./specs/refusals { is_usable, refusal_of }
import ./specs/tens { significant_digits }

pub inline fn check(divisor: Packed, max_digits: Size) {
  claim succeeds == (refusal_of(divisor.value(), max_digits) is none)
  claim if fails refusal { refusal_of(divisor.value(), max_digits) == refusal }

  if divisor.is_zero() { fail Refusal.division_by_zero }
  proof if divisor.is_short() { short_has_few_digits(divisor) }
  if divisor.is_short() and max_digits >= 2 * digits_per_block { return }
  if divisor.with_blocks(significant_digit_count) > max_digits {
    fail Refusal.long_divisor(max_digits)
  }
}

// A divisor's magnitude, as a whole number of units of its lowest block's position.
pub fn modulus_of(divisor: [Block]) -> Integer {
  require not divisor.is_empty()
  proved require is_canonical(divisor) and is_usable(value_of(divisor))

  claim result.value() > 0
  claim result.value() * weight(divisor[0].position) == value_of(divisor).abs()
  claim never panics except ["deep recursion"]
  claim terminates

  exponent = lowest_exponent(divisor)
  zeros = exponent - divisor[0].position * digits_per_block
  proof {
    _ = significant_digit_count(divisor)
    multiples.is_whole_number_of_units(divisor, exponent)
    powers.table_is_right(zeros)
    tens.weight_is_ten_to(divisor[0].position)
    tens.tens_apart(exponent - zeros, exponent)
  }

  big_coefficient(divisor, exponent).mul_int(powers_of_ten[zeros])
}

proof fn short_has_few_digits(value: Packed) {
  require value.is_short()
  claim significant_digits(value.value()) <= 2 * digits_per_block

  short = value.short()
  coefficient = short.sign * (short.high * base + short.low)
  packed.short_value(value)
  tens.weight_is_ten_to(short.position - 1)

  tens.has_few_digits(coefficient, (short.position - 1) * digits_per_block, 2 * digits_per_block)
}
