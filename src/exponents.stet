// Finds where a value's digits would start and end if it were written out.
import ./blocks { Block, base, digits_per_block, is_canonical, sign_of, value_of, weight }
import ./lemmas
import ./powers { trailing_zeros }
import ./specs/divisibility { exact_quotient }
import ./specs/tens { first_exponent, last_exponent, significant_digits }

// The power of ten of the first digit that isn't 0.
pub fn highest_exponent(blocks: [Block]) -> Int {
  require not blocks.is_empty()
  proved require is_canonical(blocks)

  claim result == first_exponent(value_of(blocks))
  claim -1 <= result - blocks[blocks.size - 1].position * digits_per_block < digits_per_block

  top = blocks[blocks.size - 1]
  borrow = Int(sign_of(blocks[..blocks.size - 1]) == -top.digits.sign())
  leading = top.digits.abs() - borrow
  proof {
    lemmas.top_decides(blocks[..blocks.size - 1], [])
    lemmas.lower_blocks_are_small(blocks[..blocks.size - 1], top.position, top.digits)
    starts_with(value_of(blocks), leading, top.position, powers.digit_count(leading))
  }

  // If the borrow empties the top block, the position below is left with all of its 18 digits.
  top.position * digits_per_block + if leading == 0 { -1 } else { powers.digit_count(leading) - 1 }
}

// The power of ten of the last digit that isn't 0.
pub fn lowest_exponent(blocks: [Block]) -> Int {
  require not blocks.is_empty()
  proved require is_canonical(blocks)

  claim result == last_exponent(value_of(blocks))
  claim 0 <= result - blocks[0].position * digits_per_block < digits_per_block

  zeros = trailing_zeros(blocks[0].digits.abs())
  proof ends_with(blocks, zeros)
  proof ends_with(blocks, zeros + 1)
  blocks[0].position * digits_per_block + zeros
}

// How many digits there are from the first that isn't 0 to the last, with the gaps filled in.
pub fn significant_digit_count(blocks: [Block]) -> Int {
  proved require is_canonical(blocks)

  claim result == significant_digits(value_of(blocks))
  claim blocks.is_empty()
    or blocks[blocks.size - 1].position * digits_per_block - last_exponent(value_of(blocks))
      <= result

  if blocks.is_empty() { 0 } else { highest_exponent(blocks) - lowest_exponent(blocks) + 1 }
}

// Written out, the value has `leading` at this position, and that has `count` digits.
pub proof fn starts_with(value: Int, leading: Int, position: Int, count: Int) {
  require position > Int.min_value(), count >= 0, leading < pow10(count)
  require leading * weight(position) <= value.abs() < (leading + 1) * weight(position)
  require if count > 0 { pow10(count - 1) <= leading } else { 10 * value.abs() >= weight(position) }
  claim first_exponent(value) == position * digits_per_block + count - 1

  start = position * digits_per_block
  tens.weight_is_ten_to(position)
  tens.tens_apart(start, start + count)
  tens.first_exponent_reaches(value, start + count - 1)
  tens.first_exponent_reaches(value, start + count)
}

// A value ends in as many zeros as its lowest block does.
pub proof fn ends_with(blocks: [Block], zeros: Int) {
  require is_canonical(blocks), blocks.size > 0, 0 <= zeros <= digits_per_block

  spec exponent = blocks[0].position * digits_per_block + zeros
  claim (last_exponent(value_of(blocks)) >= exponent) == (blocks[0].digits % pow10(zeros) == 0)
  claim value_of(blocks) != 0

  Block { position, digits } = blocks[0]
  lemmas.top_decides(blocks, [])
  divisibility.upper_blocks_are_whole(blocks, 1, position + 1)
  column = digits + base * exact_quotient(value_of(blocks[1..]), weight(position + 1))
  tens.weight_is_ten_to(position)
  tens.tens_apart(position * digits_per_block, exponent)
  tens.last_exponent_reaches(value_of(blocks), exponent)
  divisibility.divides_scaled(pow10(zeros), column, weight(position))
  prove (column % pow10(zeros) == 0) == (digits % pow10(zeros) == 0) by { cases zeros }
}
