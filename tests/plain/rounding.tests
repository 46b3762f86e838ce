// Rounds a value to significant digits, in time that depends only on how many blocks it has.
import big
import /src/blocks { Block, Builder, base, digits_per_block, sign_of }
import ./exponents { highest_exponent, significant_digit_count }

pub fn round_to_digits(blocks: [Block], digits: Int, rounding: Round) -> List<Block> {
  require digits >= 1

  if significant_digit_count(blocks) <= digits { return blocks }
  round_off(blocks, highest_exponent(blocks) - digits, rounding)
}

// Rounds off the digit for 10^exponent and all those below it. They mustn't all be 0.
fn round_off(blocks: [Block], exponent: Int, rounding: Round) -> List<Block> {
  position = exponent.floor_div(digits_per_block)
  below = blocks[..blocks.partition_point(block => block.position < position)]
  above = blocks[blocks.partition_point(block => block.position <= position)..]

  // From here on, the work is on the magnitude. The blocks below are worth less than 1 at this
  // position, so all that matters is whether they add to it or take from it.
  sign = sign_of(blocks)
  column = sign * digits_at(blocks, position) - Int(sign_of(below) == -sign)
  unit = Int(10).pow(exponent.floor_mod(digits_per_block) + 1)
  dropped = column.floor_mod(unit)
  kept = column - dropped

  versus_half = if dropped == unit / 2 {
    Int(not below.is_empty())
  } else {
    (dropped - unit / 2).sign()
  }

  // If a whole block is dropped, the last digit that's kept is in the position above.
  last_digits = kept / unit + if unit == base { digits_at(blocks, position + 1) } else { 0 }
  is_raised = big.rounds_away(rounding, sign < 0, last_digits % 2 != 0, versus_half)

  var builder = Builder.new(above.size + 2, above.size + 2)  // For this column and one carry.
  builder.push(position, sign * if is_raised { kept + unit } else { kept })
  for block in above { builder.push(block.position, block.digits) }
  builder.finish()
}

fn digits_at(blocks: [Block], position: Int) -> Int {
  blocks.first_where(block => block.position == position)?.digits else 0
}
