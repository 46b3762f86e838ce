// How many digits a result keeps, and where among its blocks that cuts it off.
import ./blocks { digits_per_block, max_position }

pub type DigitCount = Int where it >= 1
pub type PlaceCount = Int where it >= 0

pub type Precision =
  // Decimal places. 2 is hundredths, 0 is whole numbers, and -3 is thousands.
  | places(Int)
  // Significant digits.
  | digits(DigitCount)

// Any precision cuts within this many positions of the point, though that may be far out of range.
pub const max_cut = 8 * max_position

// Drops the lowest `places` digits at a position, and all the positions below it. Its power of ten
// might not fit in an Int.
pub data Cut {
  position: Int where -max_cut <= it <= max_cut,
  places: Int where 1 <= it <= digits_per_block,
}

// The power of ten of the last digit that's kept.
pub spec fn Cut.exponent(self) -> Int { @position * digits_per_block + @places }

// Drops the digit for 10^exponent, and all those below it.
pub inline fn Cut.at(exponent: Int) -> Cut {
  claim result.exponent() == exponent + 1

  Cut {
    position: exponent.floor_div(digits_per_block),
    places: exponent.floor_mod(digits_per_block) + 1,
  }
}

pub inline fn Cut.after_places(count: Int) -> Cut {
  claim result.exponent() == -count

  Cut.at(-1 - count)
}

// Keeps `count` digits, of which the first stands for 10^first.
pub inline fn Cut.after_digits(first: Int, count: DigitCount) -> Cut {
  proved require first.abs() <= (2 * max_position + 3) * digits_per_block

  claim result.exponent() == first - count + 1

  near = Cut.at(first - count % digits_per_block)
  Cut { ..near, position: near.position - count / digits_per_block }
}
