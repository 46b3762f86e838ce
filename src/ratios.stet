// Rounds the ratio of two short values with one machine division, as for a price to the cent.
//
// A guard on a product of i128s costs about as much as the division. So those use `*%`, and the
// claims show that they don't wrap.
import ./blocks { Sign, base, digits_per_block, half, weight }
import ./cuts { Cut, most_dropped }
import ./packed { Packed, Short }
import ./powers { powers_of_ten, split_digits }
import ./specs/rounding { goes_up, rounded_at, rounds_by_parts }
import ./specs/tens { ten_to }

part proofs/ratios

// Twice a number with this many digits fits in an i128.
const max_wide_digits = 37

const wide_powers = wide_power_table()

fn wide_power_table() -> [i128; max_wide_digits + 1] {
  var powers = [i128(1); max_wide_digits + 1]
  for i in 1..powers.size { powers[i] = 10 * powers[i - 1] }
  powers
}

// Returns none unless the numbers fit in their words, and the result is short. It can have at least
// 17 digits down to the cut.
pub inline fn short_ratio(dividend: Short, divisor: Short, cut: Cut, rounding: Round) -> Packed? {
  proved require 0 < dividend.high <= half and 0 < divisor.high <= half

  claim if result is some(value) {
    value.is_short()
      and value.value()
        == rounded_at(dividend.value() * weight(0), divisor.value(), cut.exponent(), rounding)
  }

  ((ours, our_position), (theirs, their_position)) =
    (in_lowest_units(dividend), in_lowest_units(divisor))
  apart = our_position - their_position - cut.position
  if apart.abs() > 3 { return none }
  shift = apart * digits_per_block - cut.dropped_digits
  (numerator, denominator) = (try scaled(ours, max(shift, 0)), try scaled(theirs, max(-shift, 0)))

  sign = dividend.sign * divisor.sign
  (kept, dropped) = try divide_wide(numerator, denominator)

  // This is 0 if nothing is dropped, and 1, 2 or 3 as that's below, at or above a half.
  excess = Int(dropped > 0) + Int(2 *% dropped >= denominator) + Int(2 *% dropped > denominator)
  count = kept + Int(excess > most_dropped(rounding, sign < 0, kept & 1, 2))
  (high, low) = split_digits(count, digits_per_block - cut.dropped_digits)
  proof {
    powers.table_is_right(cut.dropped_digits)
    counts_units(high, low, cut)
    rounds_scaled(
      dividend.sign, ours, our_position, divisor.sign, theirs, their_position, cut, rounding, kept,
      dropped,
    )
    prove count == kept + Int(goes_up(rounding, sign < 0, kept, 2 * dropped, 2 * denominator))
  }

  Packed.of_magnitude(sign, cut.position + 1, high, low * powers_of_ten[cut.dropped_digits])
}

// Returns a short value's magnitude, in units of its lowest block's position, and that position.
inline fn in_lowest_units(value: Short) -> (i128, Int) {
  proved require 0 < value.high <= half

  claim result.0 > 0 and result.1.abs() <= 9
  claim value.value() == value.sign * result.0 * weight(result.1)

  if value.low == 0 { return (value.high, value.position) }
  (i128(value.high) * base + value.low, value.position - 1)
}

inline fn scaled(number: i128, zeros: Int) -> i128? {
  proved require number > 0 and zeros >= 0

  claim if result is some(product) { product == number * pow10(zeros) and 0 < product < 1 << 123 }

  if zeros > max_wide_digits or number >= wide_powers[max_wide_digits - zeros] { return none }
  proof fits_scaled(number, zeros)
  number *% wide_powers[zeros]
}

// Returns the quotient and the remainder, or none if the quotient isn't below 2^59. That's about
// twice as quick as `/` on an i128.
inline fn divide_wide(numerator: i128, denominator: i128) -> (Int, i128)? {
  proved require 0 <= numerator < 1 << 123 and 0 < denominator < 1 << 123

  claim if result is some((kept, dropped)) {
    kept * denominator + dropped == numerator and 0 <= kept < 1 << 59 and 0 <= dropped < denominator
  }

  if numerator >> 59 >= denominator { return none }

  // The denominator's first 62 bits, rounded up, give the quotient or the number below it.
  shift = u64(denominator >> 62).bit_width()
  (ours, theirs) = (numerator >> shift, u64((denominator - 1) >> shift) + 1)
  proof estimate_is_close(numerator, denominator, shift, ours, theirs)
  estimate = Int(u64(ours >> 64).div_wide(u64.wrap(ours), theirs).0)
  prove estimate == ours / theirs
  rest = numerator - i128(estimate) *% denominator
  if rest < denominator { (estimate, rest) } else { (estimate + 1, rest - denominator) }
}
