// Powers of ten that fit in a word, and counting and dividing by them.
import ./blocks { Unsigned, base, digits_per_block }

type Power = Int where 1 <= it <= base

pub const powers_of_ten = power_table()

// These tables are arrays, since an item of a List takes one more load to reach.
fn power_table() -> [Power; digits_per_block + 1] {
  var powers = [Power(1); digits_per_block + 1]
  for exponent, edit power in powers { power = Int(10).pow(exponent) }
  powers
}

pub proof fn table_is_right(exponent: Int) {
  require 0 <= exponent <= digits_per_block
  claim powers_of_ten[exponent] == pow10(exponent)
}

// 1233 / 4096 is just below log10(2).
pub inline fn digit_count(number: Unsigned) -> Int {
  claim 0 <= result <= digits_per_block and number < pow10(result)
  claim if number > 0 { result > 0 and pow10(result - 1) <= number } else { result == 0 }

  fewest = (number.bit_width() * 1233) >> 12
  fewest + Int(number >= powers_of_ten[fewest])
}

// Multiplying by `factor`, and dropping 63 + `shift` bits, divides by a power of ten. That's exact
// for any number below 2^62, since the factor is too high by less than one part in 2^62.
type Reciprocal { factor: u64, shift: Int where 0 <= it < 60 }

const reciprocals = reciprocal_table()

fn reciprocal_table() -> [Reciprocal; digits_per_block + 1] {
  var entries = [Reciprocal { factor: 0, shift: 0 }; digits_per_block + 1]
  for exponent, power in powers_of_ten {
    shift = power.bit_width() - 1
    entries[exponent] = Reciprocal { factor: u64((i128(1) << (63 + shift)) / power + 1), shift }
  }

  entries
}

// Returns the quotient and the remainder of a division by 10^count.
pub inline fn split_digits(number: Unsigned, count: Int) -> (Int, Int) {
  require 0 <= count <= digits_per_block

  claim result.0 * pow10(count) + result.1 == number and 0 <= result.1 < pow10(count)
  claim 0 <= result.0 <= number

  proof table_is_right(count)
  Reciprocal { factor, shift } = reciprocals[count]
  quotient = Int(u64(2 * number).mul_high(factor) >> shift)
  prove 0 <= number - quotient * powers_of_ten[count] < powers_of_ten[count]
  (quotient, number - quotient * powers_of_ten[count])
}

// Returns the quotient and the remainder, with one division where `/` and `%` would make two.
pub inline fn divide(number: u64, divisor: u64) -> (u64, u64) {
  require divisor > 0

  u64(0).div_wide(number, divisor)
}

// How many decimal zeros a number ends in. It has no more of them than binary ones, and usually
// just as many or one fewer.
pub fn trailing_zeros(number: Unsigned) -> Int {
  require number > 0

  claim 0 <= result < digits_per_block
  claim number % pow10(result) == 0 and number % pow10(result + 1) != 0

  var zeros = min(number.trailing_zeros(), digits_per_block)
  prove number % pow10(zeros + 1) != 0 by { cases zeros }
  while split_digits(number, zeros).1 != 0 {
    invariant 0 <= zeros <= digits_per_block and number % pow10(zeros + 1) != 0

    zeros -= 1
  }

  zeros
}
