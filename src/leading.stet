// Finds the first 18 digits of a value, which are all that most text needs.
import ./blocks {
  Block, Sign, Unsigned, base, digits_per_block, half, is_canonical, max_position, next_weight,
  sign_bit, value_of, weight,
}
import ./lemmas
import ./packed { Short }
import ./powers { digit_count, powers_of_ten, split_digits }
import ./specs/tens { first_exponent, ten_to }

pub data Leading {
  is_negative: Bool,
  // The first of these isn't 0, and stands for 10^exponent.
  digits: Unsigned,
  exponent: Int,
  // Whether all the later digits are 0.
  is_exact: Bool,
}

// What the last of the 18 digits stands for.
pub spec fn Leading.unit(self) -> Int { ten_to(@exponent - digits_per_block + 1) }

// The value, without any later digits.
pub spec fn Leading.value(self) -> Int {
  (if @is_negative { -1 } else { 1 }) * @digits * @unit()
}

pub spec fn Leading.describes(self, value: Int) -> Bool {
  @is_negative == (value < 0)
    and @digits >= base / 10
    and @exponent.abs() <= (max_position + 3) * digits_per_block
    and @digits * @unit() <= value.abs() < (@digits + 1) * @unit()
    and @is_exact == (value.abs() == @digits * @unit())
}

pub proof fn has_first_exponent(leading: Leading, value: Int) {
  require leading.describes(value)
  claim value != 0
    and first_exponent(value) == leading.exponent
    and first_exponent(value.abs()) == leading.exponent

  last = leading.exponent - digits_per_block + 1
  prove pow10(digits_per_block - 1) == base / 10
  tens.tens_apart(last, leading.exponent)
  tens.tens_apart(leading.exponent, leading.exponent + 1)
  tens.first_exponent_reaches(value, leading.exponent)
  tens.first_exponent_reaches(value, leading.exponent + 1)
  tens.first_exponent_reaches(value.abs(), leading.exponent)
  tens.first_exponent_reaches(value.abs(), leading.exponent + 1)
}

pub inline fn Leading.of_short(value: Short) -> Leading {
  proved require 0 < value.high <= half

  claim result.describes(value.value())

  borrow = Int(value.low < 0)
  (high, low) = (value.high - borrow, value.low + borrow * base)
  Leading.of_pair(value.sign < 0, value.position, high, low)
}

pub fn Leading.of_blocks(blocks: [Block]) -> Leading {
  require not blocks.is_empty()
  proved require is_canonical(blocks)

  claim result.describes(value_of(blocks))

  var reader = Reader.new(blocks)
  high = reader.read_first()
  low = reader.read()
  leading = Leading.of_pair(reader.sign < 0, reader.position + 2, high, low)
  Leading { ..leading, is_exact: leading.is_exact & reader.rest.is_empty() }
}

// `high` is at the position and `low` is just below it.
inline fn Leading.of_pair(is_negative: Bool, position: Int, high: Int, low: Int) -> Leading {
  proved require 0 <= high < base and 0 <= low < base
  proved require (high > 0 or low > 0) and position.abs() <= max_position + 1
  spec magnitude = high * weight(position) + low * weight(position - 1)

  claim result.describes(if is_negative { -magnitude } else { magnitude })

  // So what's at lower positions can't change the digits.
  claim if high > 0 {
    magnitude + weight(position - 1) <= (result.digits + 1) * result.unit()
  }

  (first, second) = if high == 0 { (low, 0) } else { (high, low) }
  top = position - Int(high == 0)
  count = digit_count(first)
  (following, rest) = split_digits(second, count)
  digits = first * powers_of_ten[digits_per_block - count] + following
  proof {
    powers.table_is_right(digits_per_block - count)
    prove pow10(digits_per_block) == base
    prove base / 10 <= digits < base
    next_weight(top - 1)
    tens.weight_is_ten_to(top - 1)
    tens.tens_apart((top - 1) * digits_per_block, (top - 1) * digits_per_block + count)
    prove first * base + second == digits * pow10(count) + rest
    prove magnitude == (digits * pow10(count) + rest) * weight(top - 1)
  }

  Leading { is_negative, digits, exponent: top * digits_per_block + count - 1, is_exact: rest == 0 }
}

// Gives the ordinary digits of a value's magnitude, a position at a time from the top.
pub type Reader { pub readonly rest: [Block], pub readonly position: Int, pub readonly sign: Sign }
  claim is_canonical(@rest) and @position <= max_position
  claim if @rest.last() is some(top) { top.position <= @position }

// What the digits that haven't been read are worth. A block with the other sign has borrowed 1.
pub spec fn Reader.unread(self) -> Int {
  opaque

  own = @sign * value_of(@rest)
  if own < 0 { own + weight(@position + 1) } else { own }
}

pub inline fn Reader.new(blocks: [Block]) -> Reader {
  require not blocks.is_empty()
  proved require is_canonical(blocks)

  claim result.rest == blocks and result.position == blocks[blocks.size - 1].position
  claim result.unread() == result.sign * value_of(blocks) == value_of(blocks).abs()
  claim result.unread() >= weight(result.position - 1)

  top = blocks[blocks.size - 1]
  proof lemmas.lower_blocks_are_small(blocks[..blocks.size - 1], top.position, top.digits)
  Reader { rest: blocks, position: top.position, sign: sign_bit(top.digits) }
}

// Reads the first position that isn't 0. It may not be the highest block's, if that's borrowed
// from.
pub inline fn Reader.read_first(edit self) -> Unsigned {
  proved require @unread() >= weight(@position - 1) and @position >= -max_position

  claim result > 0 and old @position - 2 <= @position < old @position and @sign == old @sign
  claim (old self).unread() == result * weight(@position + 1) + @unread()
  claim @is_sound() and @rest.is_prefix_of(old @rest)
  claim old @rest.size > 0 and (old @rest)[0].position <= @position + 1

  first = @read()
  if first == 0 { @read() } else { first }
}

pub spec fn Reader.is_sound(self) -> Bool {
  0 <= @unread() < weight(@position + 1) and (@unread() == 0) == @rest.is_empty()
}

pub inline fn Reader.read(edit self) -> Unsigned {
  proved require @position >= -2 * max_position

  claim @position == old @position - 1 and @sign == old @sign
  claim (old self).unread() == result * weight(old @position) + @unread()
  claim @is_sound() and @rest.is_prefix_of(old @rest)

  var digits = 0
  if @rest.last() is some(top) and top.position == @position {
    digits = @sign * top.digits
    @rest = @rest[..@rest.size - 1]
  }

  proof {
    lemmas.lower_blocks_are_small(@rest, @position, digits)
    lemmas.top_decides(@rest, [])
    prove @sign * value_of(old @rest) == digits * weight(@position) + @sign * value_of(@rest)
  }

  // If what's below has the other sign, it borrows from here, and turns a gap into nines.
  if @rest.last() is some(below) { digits -= Int(@sign * below.digits < 0) }
  @position -= 1
  digits + if digits < 0 { base } else { 0 }
}
