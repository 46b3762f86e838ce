// Finds the first 18 digits of a value, which are all that most text needs.
import ./blocks { Block, Unsigned, base, digits_per_block, sign_of }
import ./packed { Short }
import ./powers { digit_count, powers_of_ten, split_digits }

pub data Leading {
  is_negative: Bool,
  // The first of these isn't 0, and stands for 10^exponent.
  digits: Unsigned,
  exponent: Int,
  // Whether all the later digits are 0.
  is_exact: Bool,
}

// The value mustn't be 0.
pub inline fn Leading.of_short(value: Short) -> Leading {
  borrow = Int(value.low < 0)
  Leading.of_pair(value.sign < 0, value.position, value.high - borrow, value.low + borrow * base)
}

// The value mustn't be 0.
pub fn Leading.of_blocks(blocks: [Block]) -> Leading {
  require not blocks.is_empty()

  sign = sign_of(blocks)
  var reader = Reader { rest: blocks, position: blocks[blocks.size - 1].position, sign }
  var high = reader.read()
  if high == 0 { high = reader.read() }
  low = reader.read()
  leading = Leading.of_pair(sign < 0, reader.position + 2, high, low)
  Leading { ..leading, is_exact: leading.is_exact & reader.rest.is_empty() }
}

// `high` is at the position and `low` is just below it. They mustn't both be 0.
inline fn Leading.of_pair(is_negative: Bool, position: Int, high: Int, low: Int) -> Leading {
  (first, second) = if high == 0 { (low, 0) } else { (high, low) }
  count = digit_count(first)
  (following, rest) = split_digits(second, count)
  Leading {
    is_negative,
    digits: first * powers_of_ten[digits_per_block - count] + following,
    exponent: (position - Int(high == 0)) * digits_per_block + count - 1,
    is_exact: rest == 0,
  }
}

// Gives the ordinary digits of a value's magnitude, a position at a time from the top.
pub data Reader { rest: [Block], position: Int, sign: Int }

pub inline fn Reader.read(edit self) -> Unsigned {
  var digits = 0
  if @rest.last() is some(top) and top.position == @position {
    digits = @sign * top.digits
    @rest = @rest[..@rest.size - 1]
  }

  // If what's below has the other sign, it borrows from here, and turns a gap into nines.
  if @rest.last() is some(below) { digits -= Int(@sign * below.digits < 0) }
  @position -= 1
  digits + if digits < 0 { base } else { 0 }
}
