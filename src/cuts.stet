// Where a precision cuts a number's digits off, and how they're rounded there. Values, quotients
// and texts all share this.
import big
import ./blocks { Column, Sign, base, digits_per_block, max_position, weight }
import ./powers { powers_of_ten }
import ./precision { DigitCount }
import ./specs/rounding { goes_up, rounded_at, rounds_by_parts }
import ./specs/tens

part proofs/cuts

// Any precision cuts within this many positions of the point, though that may be far out of range.
pub const max_cut = 8 * max_position

// Drops the lowest digits at a position, and all the positions below it. Its power of ten
// might not fit in an Int.
pub data Cut {
  position: Int where -max_cut <= it <= max_cut,
  dropped_digits: Int where 1 <= it <= digits_per_block,
}

// The power of ten of the last digit that's kept.
pub spec fn Cut.exponent(self) -> Int { @position * digits_per_block + @dropped_digits }

// Drops the digit for 10^exponent, and all those below it.
pub inline fn Cut.at(exponent: Int) -> Cut {
  claim result.exponent() == exponent + 1

  Cut {
    position: exponent.floor_div(digits_per_block),
    dropped_digits: exponent.floor_mod(digits_per_block) + 1,
  }
}

pub inline fn Cut.after_places(count: Int) -> Cut {
  claim result.exponent() == -count

  Cut.at(-1 - count)
}

// Keeps `count` digits, of which the first stands for 10^first.
pub inline fn Cut.after_digits(first: Int, count: DigitCount) -> Cut {
  proved require first.abs() <= (2 * max_position + 3) * digits_per_block

  claim result.exponent() == first - count + 1

  near = Cut.at(first - count % digits_per_block)
  Cut { ..near, position: near.position - count / digits_per_block }
}

// All that rounding has to know of a number, around the position where it's cut.
pub data Parts {
  sign: Sign,
  // Whether the higher positions add up to an odd number of the next one's units.
  is_under_odd: Bool,
  column: Int where -base + 1 < it < base - 1,
  // The sign of what's at lower positions, which has to be less than 1 at this one.
  later_sign: Int,
}

// Returns what takes the column's place, once its lowest digits and all later ones are rounded off.
pub inline fn round_column(parts: Parts, dropped_digits: Int, rounding: Round) -> Column {
  require 1 <= dropped_digits <= digits_per_block

  claim result == rounded_column(parts, dropped_digits, rounding)

  // The work is on the magnitude, which the later digits borrow from if they have the other sign.
  Parts { sign, is_under_odd, later_sign, .. } = parts
  column = sign * parts.column - Int(later_sign == -sign)
  proof powers.table_is_right(dropped_digits)
  unit = powers_of_ten[dropped_digits]
  dropped = column.floor_mod(unit)
  kept = column - dropped
  if dropped == 0 and later_sign == 0 { return parts.column }
  versus_half = if dropped == unit / 2 { Int(later_sign != 0) } else { (dropped - unit / 2).sign() }

  // If a whole block is dropped, the last digit that's kept is in the position above.
  is_odd = (kept / unit + Int(unit == base and is_under_odd)) % 2 != 0
  sign * if big.rounds_away(rounding, sign < 0, is_odd, versus_half) { kept + unit } else { kept }
}

// The largest excess that's rounded toward 0, where `halfway` is the excess of a tie.
pub inline fn most_dropped(rounding: Round, is_negative: Bool, parity: Int, halfway: Int) -> Int {
  match rounding {
    :up => 0
    :down => 2 * halfway
    :ceiling => 2 * halfway * Int(is_negative)
    :floor => 2 * halfway * Int(not is_negative)
    :half_up => halfway - 1
    :half_down => halfway
    :half_even => halfway - parity
  }
}
