// Writes a value rounded to significant digits, or to fixed places. Most texts only need the
// value's leading 18 digits. For the rest, its blocks are rounded and then written out.
import ./blocks { Amount, Block, base, digits_per_block, is_canonical, max_position, value_of }
import ./cuts { Cut, most_dropped }
import ./exponents { highest_exponent, significant_digit_count }
import ./leading { Leading, has_first_exponent }
import ./packed { Packed }
import ./powers { powers_of_ten, split_digits }
import ./precision { DigitCount, PlaceCount }
import ./printing
import ./refusal { Refusal, max_limit }
import ./rounded_values { round_off }
import ./specs/needs { is_due }
import ./specs/notation { fixed_numeral_of, is_writable, numeral_of, whole_digits }
import ./specs/refusals { is_due_for_fixed_text, is_due_for_text }
import ./specs/rounding {
  nothing_to_round, rounded_at, rounded_ratio, rounded_to_places, rounds_by_parts,
}
import ./specs/tens { significant_digits }

pub fn rounded_text(value: Packed, digits: DigitCount, budget: Size, rounding: Round) -> Text {
  spec wanted = rounded_ratio(value.value(), 1, :digits(digits), rounding)

  claim if succeeds { result.bytes == numeral_of(wanted) and is_writable(wanted) }
  claim if succeeds { significant_digits(wanted) <= budget * digits_per_block }
  claim if fails refusal { is_due_for_text(refusal, wanted, budget) }

  if value.is_zero() { return "0" }

  // The shortcut keeps up to 18 digits, which fit in any budget but 0.
  proof packed.is_well_listed(value)
  spec whole = Amount { value: value.value() }
  if budget > 0
      and short_rounding(leading_of(value), digits, rounding, proof_only(whole)) is some(short) {
    proof has_first_exponent(short, short.value())
    proof fits_one_block(short)
    return printing.short_numeral(short)
  }

  value.with_blocks(blocks => text_of_any_length(blocks, digits, budget, rounding))
}

pub fn fixed_text(value: Packed, places: PlaceCount, budget: Size, rounding: Round) -> Text {
  spec wanted = rounded_at(value.value(), 1, -places, rounding)

  claim if succeeds { result.bytes == fixed_numeral_of(wanted, places) }
  claim if succeeds { whole_digits(wanted) + places <= budget * digits_per_block }
  claim if fails refusal { is_due_for_fixed_text(refusal, wanted, places, budget) }

  room = min(budget * digits_per_block, printing.max_short_digits)
  if not value.is_zero() and places < room {
    leading = leading_of(value)
    digits = leading.exponent + 1 + places
    spec whole = Amount { value: value.value() }

    // This leaves room for one more digit, which rounding may carry into.
    if 1 <= digits < room
        and leading.exponent >= printing.min_short_exponent
        and short_rounding(leading, digits, rounding, proof_only(whole)) is some(short) {
      proof has_first_exponent(leading, value.value())
      proof rounded_to_places(value.value(), places, rounding)
      return printing.short_fixed_numeral(short, places)
    }
  }

  value.with_blocks(blocks => fixed_text_of_any_length(blocks, places, budget, rounding))
}

inline fn leading_of(value: Packed) -> Leading {
  proved require value.value() != 0

  claim result.describes(value.value())

  if not value.is_short() { return value.with_blocks(Leading.of_blocks) }
  proof packed.short_value(value)
  Leading.of_short(value.short())
}

// The shortcut for both kinds of text. Returns none if it would take more than the leading digits,
// or if they're at the last position, where rounding could take them out of range.
inline fn short_rounding(
  leading: Leading,
  digits: DigitCount,
  rounding: Round,
  whole: ProofOnly<Amount>,
) -> Leading? {
  proved require leading.describes(whole.value)

  claim if result is some(short) {
    short.describes(short.value())
      and short.value() == rounded_ratio(whole.value, 1, :digits(digits), rounding)
      and 0 <= short.exponent - leading.exponent <= 1
  }

  if leading.exponent >= max_position * digits_per_block - 1 { return none }
  if digits < digits_per_block { return round_leading(leading, digits, rounding, whole) }
  if not leading.is_exact { return none }
  proof fits_one_block(leading)
  proof nothing_to_round(whole.value, digits, rounding)
  leading
}

inline fn round_leading(
  leading: Leading,
  digits: Int,
  rounding: Round,
  whole: ProofOnly<Amount>,
) -> Leading {
  require 1 <= digits < digits_per_block
  proved require leading.describes(whole.value)
  proved require leading.exponent < max_position * digits_per_block

  claim result.describes(result.value())
    and result.value() == rounded_ratio(whole.value, 1, :digits(digits), rounding)
  claim 0 <= result.exponent - leading.exponent <= 1

  unit = powers_of_ten[digits_per_block - digits]
  (kept, dropped) = split_digits(leading.digits, digits_per_block - digits)

  // Twice what's dropped, with a 1 to stand for any later digits, passes the unit at a half.
  excess = 2 * dropped + Int(not leading.is_exact)
  is_raised = excess > most_dropped(rounding, leading.is_negative, kept & 1, unit)
  raised = (kept + Int(is_raised)) * unit
  proof {
    powers.table_is_right(digits_per_block - digits)

    has_first_exponent(leading, whole.value)
    last = leading.exponent - digits_per_block + 1
    tens.tens_apart(last, leading.exponent - digits + 1)
    tens.tens_apart(last, last + 1)
    later = whole.value.abs() - leading.digits * leading.unit()
    rounds_by_parts(
      whole.value,
      1,
      leading.exponent - digits + 1,
      rounding,
      kept,
      dropped,
      unit,
      later,
      leading.unit(),
    )
    prove rounded_ratio(whole.value, 1, :digits(digits), rounding)
      == whole.value.sign() * raised * leading.unit()
  }

  Leading {
    is_negative: leading.is_negative,
    digits: if raised == base { base / 10 } else { raised },
    exponent: leading.exponent + Int(raised == base),
    is_exact: true,
  }
}

fn text_of_any_length(blocks: [Block], digits: DigitCount, budget: Size, rounding: Round) -> Text {
  proved require is_canonical(blocks)
  spec wanted = rounded_ratio(value_of(blocks), 1, :digits(digits), rounding)

  claim if succeeds { result.bytes == numeral_of(wanted) and is_writable(wanted) }
  claim if succeeds { significant_digits(wanted) <= budget * digits_per_block }
  claim if fails refusal { is_due_for_text(refusal, wanted, budget) }

  short = round_to_digits(blocks, digits, rounding)
  if significant_digit_count(short) > budget * digits_per_block { fail Refusal.over_budget(budget) }
  proof notation.blocks_are_writable(short)
  printing.numeral(short)
}

fn fixed_text_of_any_length(
  blocks: [Block],
  places: PlaceCount,
  budget: Size,
  rounding: Round,
) -> Text {
  proved require is_canonical(blocks)
  spec wanted = rounded_at(value_of(blocks), 1, -places, rounding)

  claim if succeeds { result.bytes == fixed_numeral_of(wanted, places) }
  claim if succeeds { whole_digits(wanted) + places <= budget * digits_per_block }
  claim if fails refusal { is_due_for_fixed_text(refusal, wanted, places, budget) }

  proof rounded_to_places(value_of(blocks), places, rounding)
  var kept = List<Block>()
  if not blocks.is_empty() {
    kept = round_off(blocks, Cut.after_places(places), max_limit, rounding)
  }

  whole = if kept.is_empty() { 1 } else { max(highest_exponent(kept), 0) + 1 }
  if places > budget * digits_per_block - whole { fail Refusal.over_budget(budget) }
  printing.fixed_numeral(kept, whole, places)
}

fn round_to_digits(blocks: [Block], digits: DigitCount, rounding: Round) -> List<Block> {
  proved require is_canonical(blocks)
  spec wanted = rounded_ratio(value_of(blocks), 1, :digits(digits), rounding)

  claim if succeeds { is_canonical(result) and value_of(result) == wanted }
  claim if fails refusal {
    refusal is :out_of_range and is_due(refusal, wanted, max_limit)
  }

  if significant_digit_count(blocks) <= digits {
    proof nothing_to_round(value_of(blocks), digits, rounding)
    return blocks
  }

  round_off(blocks, Cut.after_digits(highest_exponent(blocks), digits), max_limit, rounding)
}

proof fn fits_one_block(leading: Leading) {
  require leading.describes(leading.value())
  claim significant_digits(leading.value()) <= digits_per_block

  coefficient = if leading.is_negative { -leading.digits } else { leading.digits }
  tens.has_few_digits(coefficient, leading.exponent - digits_per_block + 1, digits_per_block)
}
