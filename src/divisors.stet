// Checks the divisor of a quotient or a remainder, and writes out its digits.
import big { Integer }
import ./blocks { Block, digits_per_block, is_canonical, value_of, weight }
import ./exponents { digit_count, lowest_exponent }
import ./multiples { big_coefficient }
import ./packed { Packed }
import ./powers { powers_of_ten }
import ./refusal { Refusal }
import ./tens { significant_digits }

// The refusal that a divisor calls for, whatever the dividend and the budget are.
pub spec fn refusal_of(divisor: Int, max_digits: Size) -> Refusal? {
  if divisor == 0 { return :division_by_zero }
  if significant_digits(divisor) > max_digits { :long_divisor(max_digits) } else { none }
}

pub inline fn check(divisor: Packed, max_digits: Size) {
  claim succeeds == (refusal_of(divisor.value(), max_digits) is none)
  claim if fails refusal { refusal_of(divisor.value(), max_digits) == refusal }

  if divisor.is_zero() { fail Refusal.division_by_zero }
  if divisor.is_short() and max_digits >= 2 * digits_per_block { return }
  if divisor.with_blocks(digit_count) > max_digits { fail Refusal.long_divisor(max_digits) }
}

// A divisor's magnitude, as a whole number of units of its lowest block's position.
pub fn modulus_of(divisor: [Block]) -> Integer {
  require not divisor.is_empty()
  proved require is_canonical(divisor) and significant_digits(value_of(divisor)) <= 1 << 56

  claim result.value() > 0
  claim result.value() * weight(divisor[0].position) == value_of(divisor).abs()

  exponent = lowest_exponent(divisor)
  zeros = exponent - divisor[0].position * digits_per_block
  big_coefficient(divisor, exponent).mul_int(powers_of_ten[zeros])
}
