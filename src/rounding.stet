// Rounds a value to significant digits, in time that depends only on how many blocks it has.
import big
import ./blocks { Block, Builder, base, digits_per_block, is_canonical, max_position, sign_of }
import ./exponents { digit_count, highest_exponent }
import ./leading { Leading }
import ./packed { Packed }
import ./powers { powers_of_ten, split_digits }
import ./printing
import ./refusal { Refusal }

pub fn rounded_text(value: Packed, digits: Int, budget: Size, rounding: Round) -> Text {
  require digits >= 1

  if value.is_zero() { return "0" }

  // Up to 18 digits fit in any budget but 0, and can only be out of range at the last position.
  proof packed.is_well_listed(value)
  leading = if value.is_short() {
    proof packed.short_value(value)
    Leading.of_short(value.short())
  } else {
    value.with_blocks(Leading.of_blocks)
  }

  is_enough = digits < digits_per_block or leading.is_exact
  if is_enough and budget > 0 and leading.exponent < max_position * digits_per_block - 1 {
    return printing.short_numeral(round_leading(leading, min(digits, digits_per_block), rounding))
  }

  value.with_blocks(blocks => text_of_any_length(blocks, digits, budget, rounding))
}

// It can only keep all 18 digits if they're exact.
inline fn round_leading(leading: Leading, digits: Int, rounding: Round) -> Leading {
  require 1 <= digits <= digits_per_block

  unit = powers_of_ten[digits_per_block - digits]
  (kept, dropped) = split_digits(leading.digits, digits_per_block - digits)

  // Twice what's dropped, with a 1 to stand for any later digits, passes the unit at a half.
  excess = 2 * dropped + Int(not leading.is_exact)
  is_raised = excess > most_dropped(rounding, leading.is_negative, kept & 1, unit)
  rounded = (kept + Int(is_raised)) * unit
  Leading {
    is_negative: leading.is_negative,
    digits: if rounded == base { base / 10 } else { rounded },
    exponent: leading.exponent + Int(rounded == base),
    is_exact: true,
  }
}

// The largest excess that's rounded toward 0, where `halfway` is the excess of a tie.
inline fn most_dropped(rounding: Round, is_negative: Bool, parity: Int, halfway: Int) -> Int {
  match rounding {
    :up => 0
    :down => 2 * halfway
    :ceiling => 2 * halfway * Int(is_negative)
    :floor => 2 * halfway * Int(not is_negative)
    :half_up => halfway - 1
    :half_down => halfway
    :half_even => halfway - parity
  }
}

fn text_of_any_length(blocks: [Block], digits: Int, budget: Size, rounding: Round) -> Text {
  proved require is_canonical(blocks)

  rounded = round_to_digits(blocks, digits, rounding)
  if digit_count(rounded) > budget * digits_per_block { fail Refusal.over_budget(budget) }
  printing.numeral(rounded)
}

fn round_to_digits(blocks: [Block], digits: Int, rounding: Round) -> List<Block> {
  require digits >= 1
  proved require is_canonical(blocks)

  claim if succeeds { is_canonical(result) }

  if digit_count(blocks) <= digits { return blocks }
  round_off(blocks, highest_exponent(blocks) - digits, rounding)
}

// Rounds off the digit for 10^exponent and all those below it. They mustn't all be 0.
fn round_off(blocks: [Block], exponent: Int, rounding: Round) -> List<Block> {
  claim if succeeds { is_canonical(result) }

  position = exponent.floor_div(digits_per_block)
  below = blocks[..blocks.partition_point(block => block.position < position)]
  above = blocks[blocks.partition_point(block => block.position <= position)..]

  // From here on, the work is on the magnitude. The blocks below are worth less than 1 at this
  // position, so all that matters is whether they add to it or take from it.
  sign = sign_of(blocks)
  column = sign * digits_at(blocks, position) - Int(sign_of(below) == -sign)
  unit = powers_of_ten[exponent.floor_mod(digits_per_block) + 1]
  dropped = column.floor_mod(unit)
  kept = column - dropped

  versus_half = if dropped == unit / 2 {
    Int(not below.is_empty())
  } else {
    (dropped - unit / 2).sign()
  }

  // If a whole block is dropped, the last digit that's kept is in the position above.
  last_digits = kept / unit + if unit == base { digits_at(blocks, position + 1) } else { 0 }
  is_raised = big.rounds_away(rounding, sign < 0, last_digits % 2 != 0, versus_half)

  var builder = Builder.new(above.size + 2, above.size + 2)  // For this column and one carry.
  builder.push(position, sign * if is_raised { kept + unit } else { kept })
  for block in above { builder.push(block.position, block.digits) }
  builder.finish()
}

fn digits_at(blocks: [Block], position: Int) -> Int {
  blocks.first_where(block => block.position == position)?.digits else 0
}
