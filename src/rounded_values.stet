// Rounds a value in time that depends only on how many blocks it has.
import ./blocks {
  Amount, Block, Builder, Column, Digits, base, is_canonical, next_weight, sign_bit, sign_of,
  value_of, weight,
}
import ./cuts { Cut, Parts, max_cut, round_column, rounds_column }
import ./exponents { highest_exponent }
import ./lemmas
import ./packed { Packed, Short }
import ./precision { Precision }
import ./ratios { short_ratio }
import ./refusal { max_limit }
import ./specs/divisibility { exact_quotient }
import ./specs/needs { is_due }
import ./specs/rounding { last_kept, rounded_at, rounded_ratio, scale_cancels }

part proofs/rounded_values

pub fn rounded_value(value: Packed, precision: Precision, budget: Size, rounding: Round) -> Packed {
  spec wanted = rounded_ratio(value.value(), 1, precision, rounding)

  claim if succeeds { result.value() == wanted and result.block_count() <= budget }
  claim if fails refusal { is_due(refusal, wanted, budget) }

  proof packed.is_well_listed(value)
  if value.is_zero() { return Packed.zero() }
  cut = match precision {
    :places(count) => Cut.after_places(count)
    :digits(count) => Cut.after_digits(value.with_blocks(highest_exponent), count)
  }

  one = Short { sign: 1, position: 0, high: 1, low: 0 }
  prove cut.exponent() == last_kept(precision, value.value())
  proof if value.is_short() {
    packed.short_value(value)
    prove one.value() == weight(0)
    scale_cancels(value.value(), 1, weight(0), cut.exponent(), rounding)
  }

  if value.is_short() and short_ratio(value.short(), one, cut, rounding) is some(short) {
    return short.within(budget)
  }

  Packed.of(value.with_blocks(blocks => round_off(blocks, cut, budget, rounding)))
}

pub fn round_off(blocks: [Block], cut: Cut, budget: Size, rounding: Round) -> List<Block> {
  require not blocks.is_empty()
  proved require is_canonical(blocks)
  spec wanted = rounded_at(value_of(blocks), 1, cut.exponent(), rounding)

  claim if succeeds { is_canonical(result) and result.size <= budget }
  claim if succeeds { value_of(result) == wanted }
  claim if fails refusal { is_due(refusal, wanted, budget) }
  claim if fails refusal and budget == max_limit { refusal is :out_of_range }

  position = cut.position
  below = blocks[..blocks.partition_point(block => block.position < position)]
  here = digits_at(blocks[below.size..], position)
  above = blocks[below.size + Int(here != 0)..]

  // The blocks below are worth less than 1 at this position, so only their sign matters.
  parts = Parts {
    sign: sign_bit(blocks[blocks.size - 1].digits),
    is_under_odd: digits_at(above, position + 1) % 2 != 0,
    column: here,
    later_sign: sign_of(below),
  }

  proof {
    lemmas.top_decides(blocks, [])
    lemmas.top_decides(below, [])
    lemmas.lower_blocks_are_small(below, position, here)
    splits_at(blocks, below.size, position)
    parity_above(above, position + 1)
    next_weight(position)
    higher = exact_quotient(value_of(above), weight(position + 1))
    rounds_column(value_of(blocks), 1, cut, rounding, higher, parts)
  }

  column_under_blocks(position, round_column(parts, cut.dropped_digits, rounding), above, budget)
}

// Puts a column under some blocks.
fn column_under_blocks(position: Int, column: Column, above: [Block], budget: Size) -> List<Block> {
  proved require position.abs() <= max_cut
  proved require is_canonical(above) and (above.is_empty() or above[0].position > position)
  spec exact = column * weight(position) + value_of(above)

  claim if succeeds {
    is_canonical(result) and result.size <= budget and value_of(result) == exact
  }

  claim if fails refusal { is_due(refusal, exact, budget) }
  claim if fails refusal and budget == max_limit { refusal is :out_of_range }

  var builder = Builder.new(budget, above.size + 2, proof_only(Amount { value: exact }))
  proof divisibility.upper_blocks_are_whole(above, 0, position + 1)
  builder.push(position, column)
  for i, block in above {
    invariant builder.rest() == value_of(above) - value_of(above[..i])

    proof divisibility.upper_blocks_are_whole(above, i + 1, block.position + 1)
    builder.push(block.position, block.digits)
  }

  builder.finish()
}

// The digits at a position that no block is below.
fn digits_at(blocks: [Block], position: Int) -> Digits {
  if blocks.first() is some(block) and block.position == position { block.digits } else { 0 }
}
