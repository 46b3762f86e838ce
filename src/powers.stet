// Powers of ten that fit in a word, and counting and dividing by them.
import arrays
import ./blocks { Unsigned, base, digits_per_block }

type Power = Int where 1 <= it <= base

pub const powers_of_ten: [Power; digits_per_block + 1] =
  arrays.filled_by(exponent => Int(10).pow(exponent))

// 1233 / 4096 is just below log10(2).
pub inline fn digit_count(number: Unsigned) -> Int {
  fewest = (number.bit_width() * 1233) >> 12
  fewest + Int(number >= powers_of_ten[fewest])
}

// Returns the quotient and the remainder. `/` and `%` would divide twice, and each would first
// branch on whether the numbers are small.
pub inline fn divide(number: u64, divisor: u64) -> (u64, u64) {
  require divisor > 0

  u64(0).div_wide(number, divisor)
}

// How many decimal zeros a number ends in. It has no more of them than binary ones, and usually
// just as many or one fewer.
pub fn trailing_zeros(number: Unsigned) -> Int {
  require number > 0

  var zeros = min(number.trailing_zeros(), digits_per_block)
  while divide(u64(number), u64(powers_of_ten[zeros])).1 != 0 { zeros -= 1 }
  zeros
}
