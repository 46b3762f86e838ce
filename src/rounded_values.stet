// Rounds a value, or its text, in time that depends only on how many blocks it has.
import ./blocks {
  Amount, Block, Builder, Column, Digits, base, digits_per_block, is_canonical, max_position,
  next_weight, sign_bit, sign_of, value_of, weight,
}
import ./cuts { Cut, Parts, max_cut, most_dropped, round_column, rounds_column }
import ./exponents { digit_count, highest_exponent }
import ./leading { Leading, has_first_exponent }
import ./lemmas
import ./packed { Packed, Short }
import ./powers { powers_of_ten, split_digits }
import ./precision { PlaceCount, Precision }
import ./printing
import ./ratios { short_ratio }
import ./refusal { Refusal }
import ./specs/divisibility { quotient }
import ./specs/needs { is_due }
import ./specs/notation { fixed_numeral_of, is_writable, numeral_of, whole_digits }
import ./specs/refusals { is_due_for_fixed_text, is_due_for_text }
import ./specs/rounding {
  digits_cut_at, last_kept, nothing_to_round, rounded, rounded_at, rounded_ratio, rounded_to_places,
  rounds_by_parts, scale_cancels,
}
import ./specs/tens { significant_digits }

part proofs/rounded_values

// No list has this many blocks.
const no_budget = 1 << 56

pub fn rounded_value(value: Packed, precision: Precision, budget: Size, rounding: Round) -> Packed {
  spec wanted = rounded_ratio(value.value(), 1, precision, rounding)

  claim if succeeds { result.value() == wanted and result.block_count() <= budget }
  claim if fails refusal { is_due(refusal, wanted, budget) }

  proof packed.is_well_listed(value)
  if value.is_zero() { return Packed.zero() }
  cut = match precision {
    :places(count) => Cut.after_places(count)
    :digits(count) => Cut.after_digits(value.with_blocks(highest_exponent), count)
  }

  one = Short { sign: 1, position: 0, high: 1, low: 0 }
  prove cut.exponent() == last_kept(precision, value.value())
  proof if value.is_short() {
    packed.short_value(value)
    prove one.value() == weight(0)
    scale_cancels(value.value(), 1, weight(0), cut.exponent(), rounding)
  }

  if value.is_short() and short_ratio(value.short(), one, cut, rounding) is some(short) {
    return short.within(budget)
  }

  Packed.of(value.with_blocks(blocks => round_off(blocks, cut, budget, rounding)))
}

pub fn rounded_text(value: Packed, digits: Int, budget: Size, rounding: Round) -> Text {
  require digits >= 1
  spec wanted = rounded(value.value(), digits, rounding)

  claim if succeeds { result.bytes == numeral_of(wanted) and is_writable(wanted) }
  claim if succeeds { significant_digits(wanted) <= budget * digits_per_block }
  claim if fails refusal { is_due_for_text(refusal, wanted, budget) }

  if value.is_zero() { return "0" }

  // Up to 18 digits fit in any budget but 0, and can only be out of range at the last position.
  proof packed.is_well_listed(value)
  leading = leading_of(value)
  is_enough = digits < digits_per_block or leading.is_exact
  if is_enough and budget > 0 and leading.exponent < max_position * digits_per_block - 1 {
    short = round_leading(
      leading,
      min(digits, digits_per_block),
      rounding,
      proof_only(Amount { value: value.value() }),
    )
    proof {
      has_first_exponent(short, short.value())
      if digits > digits_per_block {
        fits_one_block(leading)
        nothing_to_round(value.value(), digits_per_block, rounding)
      }
    }

    return printing.short_numeral(short)
  }

  value.with_blocks(blocks => text_of_any_length(blocks, digits, budget, rounding))
}

pub fn fixed_text(value: Packed, places: PlaceCount, budget: Size, rounding: Round) -> Text {
  spec wanted = rounded_at(value.value(), 1, -places, rounding)

  claim if succeeds { result.bytes == fixed_numeral_of(wanted, places) }
  claim if succeeds { whole_digits(wanted) + places <= budget * digits_per_block }
  claim if fails refusal { is_due_for_fixed_text(refusal, wanted, places, budget) }

  room = min(budget * digits_per_block, printing.max_short_digits)
  if not value.is_zero() and places < room {
    leading = leading_of(value)
    digits = leading.exponent + 1 + places
    is_enough = digits >= 1 and (digits < digits_per_block or leading.is_exact)

    // This leaves room for one more digit, which rounding may carry into.
    if is_enough and digits < room and leading.exponent >= printing.min_short_exponent {
      short = round_leading(
        leading,
        min(digits, digits_per_block),
        rounding,
        proof_only(Amount { value: value.value() }),
      )
      proof {
        has_first_exponent(leading, value.value())
        digits_cut_at(value.value(), digits, rounding)
        if digits > digits_per_block {
          fits_one_block(leading)
          nothing_to_round(value.value(), digits_per_block, rounding)
          nothing_to_round(value.value(), digits, rounding)
        }

        rounded_to_places(value.value(), places, rounding)
      }

      return printing.short_fixed_numeral(short, places)
    }
  }

  value.with_blocks(blocks => fixed_text_of_any_length(blocks, places, budget, rounding))
}

inline fn leading_of(value: Packed) -> Leading {
  proved require value.value() != 0

  claim result.describes(value.value())

  if not value.is_short() { return value.with_blocks(Leading.of_blocks) }
  proof packed.short_value(value)
  Leading.of_short(value.short())
}

inline fn round_leading(
  leading: Leading,
  digits: Int,
  rounding: Round,
  whole: ProofOnly<Amount>,
) -> Leading {
  require 1 <= digits <= digits_per_block
  proved require leading.describes(whole.value) and (digits < digits_per_block or leading.is_exact)
  proved require leading.exponent < max_position * digits_per_block

  claim result.describes(result.value())
    and result.value() == rounded(whole.value, digits, rounding)
  claim 0 <= result.exponent - leading.exponent <= 1

  unit = powers_of_ten[digits_per_block - digits]
  (kept, dropped) = split_digits(leading.digits, digits_per_block - digits)

  // Twice what's dropped, with a 1 to stand for any later digits, passes the unit at a half.
  excess = 2 * dropped + Int(not leading.is_exact)
  is_raised = excess > most_dropped(rounding, leading.is_negative, kept & 1, unit)
  raised = (kept + Int(is_raised)) * unit
  proof {
    powers.table_is_right(digits_per_block - digits)

    has_first_exponent(leading, whole.value)
    last = leading.exponent - digits_per_block + 1
    tens.tens_apart(last, leading.exponent - digits + 1)
    tens.tens_apart(last, last + 1)
    later = whole.value.abs() - leading.digits * leading.unit()
    digits_cut_at(whole.value, digits, rounding)
    rounds_by_parts(
      whole.value,
      1,
      leading.exponent - digits + 1,
      rounding,
      kept,
      dropped,
      unit,
      later,
      leading.unit(),
    )
    prove rounded(whole.value, digits, rounding) == whole.value.sign() * raised * leading.unit()
  }

  Leading {
    is_negative: leading.is_negative,
    digits: if raised == base { base / 10 } else { raised },
    exponent: leading.exponent + Int(raised == base),
    is_exact: true,
  }
}

fn text_of_any_length(blocks: [Block], digits: Int, budget: Size, rounding: Round) -> Text {
  require digits >= 1
  proved require is_canonical(blocks)
  spec wanted = rounded(value_of(blocks), digits, rounding)

  claim if succeeds { result.bytes == numeral_of(wanted) and is_writable(wanted) }
  claim if succeeds { significant_digits(wanted) <= budget * digits_per_block }
  claim if fails refusal { is_due_for_text(refusal, wanted, budget) }

  short = round_to_digits(blocks, digits, rounding)
  if digit_count(short) > budget * digits_per_block { fail Refusal.over_budget(budget) }
  proof notation.blocks_are_writable(short)
  printing.numeral(short)
}

fn fixed_text_of_any_length(
  blocks: [Block],
  places: PlaceCount,
  budget: Size,
  rounding: Round,
) -> Text {
  proved require is_canonical(blocks)
  spec wanted = rounded_at(value_of(blocks), 1, -places, rounding)

  claim if succeeds { result.bytes == fixed_numeral_of(wanted, places) }
  claim if succeeds { whole_digits(wanted) + places <= budget * digits_per_block }
  claim if fails refusal { is_due_for_fixed_text(refusal, wanted, places, budget) }

  proof rounded_to_places(value_of(blocks), places, rounding)
  var kept = List<Block>()
  if not blocks.is_empty() {
    kept = round_off(blocks, Cut.after_places(places), no_budget, rounding)
  }

  whole = if kept.is_empty() { 1 } else { max(highest_exponent(kept), 0) + 1 }
  if places > budget * digits_per_block - whole { fail Refusal.over_budget(budget) }
  printing.fixed_numeral(kept, whole, places)
}

fn round_to_digits(blocks: [Block], digits: Int, rounding: Round) -> List<Block> {
  require digits >= 1
  proved require is_canonical(blocks)
  spec wanted = rounded(value_of(blocks), digits, rounding)

  claim if succeeds { is_canonical(result) and value_of(result) == wanted }
  claim if fails refusal {
    refusal is :out_of_range and is_due(refusal, wanted, no_budget)
  }

  if digit_count(blocks) <= digits {
    proof nothing_to_round(value_of(blocks), digits, rounding)
    return blocks
  }

  round_off(blocks, Cut.after_digits(highest_exponent(blocks), digits), no_budget, rounding)
}

fn round_off(blocks: [Block], cut: Cut, budget: Size, rounding: Round) -> List<Block> {
  require not blocks.is_empty()
  proved require is_canonical(blocks)
  spec wanted = rounded_at(value_of(blocks), 1, cut.exponent(), rounding)

  claim if succeeds { is_canonical(result) and result.size <= budget }
  claim if succeeds { value_of(result) == wanted }
  claim if fails refusal { is_due(refusal, wanted, budget) }
  claim if fails refusal and budget == no_budget { refusal is :out_of_range }

  position = cut.position
  below = blocks[..blocks.partition_point(block => block.position < position)]
  here = digits_at(blocks[below.size..], position)
  above = blocks[below.size + Int(here != 0)..]

  // The blocks below are worth less than 1 at this position, so only their sign matters.
  parts = Parts {
    sign: sign_bit(blocks[blocks.size - 1].digits),
    is_under_odd: digits_at(above, position + 1) % 2 != 0,
    column: here,
    later_sign: sign_of(below),
  }

  proof {
    lemmas.top_decides(blocks, [])
    lemmas.top_decides(below, [])
    lemmas.lower_blocks_are_small(below, position, here)
    splits_at(blocks, below.size, position)
    parity_above(above, position + 1)
    next_weight(position)
    higher = quotient(value_of(above), weight(position + 1))
    rounds_column(value_of(blocks), 1, cut, rounding, higher, parts)
  }

  joined(position, round_column(parts, cut.places, rounding), above, budget)
}

// Puts a column under some blocks.
fn joined(position: Int, column: Column, above: [Block], budget: Size) -> List<Block> {
  proved require position.abs() <= max_cut
  proved require is_canonical(above) and (above.is_empty() or above[0].position > position)
  spec exact = column * weight(position) + value_of(above)

  claim if succeeds {
    is_canonical(result) and result.size <= budget and value_of(result) == exact
  }

  claim if fails refusal { is_due(refusal, exact, budget) }
  claim if fails refusal and budget == no_budget { refusal is :out_of_range }

  var builder = Builder.new(budget, above.size + 2, proof_only(Amount { value: exact }))
  proof divisibility.upper_blocks_are_whole(above, 0, position + 1)
  builder.push(position, column)
  for i, block in above {
    invariant builder.rest() == value_of(above) - value_of(above[..i])

    proof divisibility.upper_blocks_are_whole(above, i + 1, block.position + 1)
    builder.push(block.position, block.digits)
  }

  builder.finish()
}

// The digits at a position that no block is below.
fn digits_at(blocks: [Block], position: Int) -> Digits {
  if blocks.first() is some(block) and block.position == position { block.digits } else { 0 }
}
