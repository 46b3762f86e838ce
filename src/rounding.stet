// Rounds a value to significant digits, in time that depends only on how many blocks it has.
import big
import ./blocks {
  Amount, Block, Builder, Column, Digits, Position, base, digits_per_block, is_canonical,
  max_position, next_weight, sign_bit, sign_of, value_of, weight,
}
import ./divisibility { quotient }
import ./exponents { digit_count, highest_exponent }
import ./leading { Leading, has_first_exponent }
import ./lemmas
import ./needs { is_due }
import ./notation { is_writable, numeral_of }
import ./packed { Packed }
import ./powers { powers_of_ten, split_digits }
import ./printing
import ./refusal { Refusal }
import ./tens { first_exponent, significant_digits, ten_to }

part proofs/rounding

// No list has this many blocks.
const no_budget = 1 << 56

// A value with all its digits written out, and rounded once.
pub spec fn rounded(value: Int, digits: Int, rounding: Round) -> Int {
  opaque

  unit = ten_to(first_exponent(value) - digits + 1)
  (kept, dropped) = (value.abs() / unit, value.abs() % unit)
  value.sign() * (kept + Int(goes_up(rounding, value < 0, kept, dropped, unit))) * unit
}

// Whether a magnitude of `kept * unit + dropped` is rounded away from 0.
pub spec fn goes_up(
  rounding: Round,
  is_negative: Bool,
  kept: Int,
  dropped: Int,
  unit: Int,
) -> Bool {
  dropped > 0 and match rounding {
    :up => true
    :down => false
    :ceiling => not is_negative
    :floor => is_negative
    :half_up => 2 * dropped >= unit
    :half_down => 2 * dropped > unit
    :half_even => 2 * dropped > unit or (2 * dropped == unit and kept % 2 != 0)
  }
}

// Whether a refusal tells the truth about the value that would have been written.
pub spec fn is_due_for_text(refusal: Refusal, value: Int, budget: Int) -> Bool {
  if refusal is :over_budget(named) {
    named == budget and significant_digits(value) > budget * digits_per_block
  } else {
    is_due(refusal, value, budget)
  }
}

pub fn rounded_text(value: Packed, digits: Int, budget: Size, rounding: Round) -> Text {
  require digits >= 1
  spec wanted = rounded(value.value(), digits, rounding)

  claim if succeeds { result.bytes == numeral_of(wanted) and is_writable(wanted) }
  claim if succeeds { significant_digits(wanted) <= budget * digits_per_block }
  claim if fails refusal { is_due_for_text(refusal, wanted, budget) }

  if value.is_zero() { return "0" }

  // Up to 18 digits fit in any budget but 0, and can only be out of range at the last position.
  proof packed.is_well_listed(value)
  leading = if value.is_short() {
    proof packed.short_value(value)
    Leading.of_short(value.short())
  } else {
    value.with_blocks(Leading.of_blocks)
  }

  is_enough = digits < digits_per_block or leading.is_exact
  if is_enough and budget > 0 and leading.exponent < max_position * digits_per_block - 1 {
    short = round_leading(
      leading,
      min(digits, digits_per_block),
      rounding,
      proof_only(Amount { value: value.value() }),
    )
    proof {
      has_first_exponent(short, short.value())
      if digits > digits_per_block {
        fits_one_block(leading)
        nothing_to_round(value.value(), digits_per_block, rounding)
      }
    }

    return printing.short_numeral(short)
  }

  value.with_blocks(blocks => text_of_any_length(blocks, digits, budget, rounding))
}

inline fn round_leading(
  leading: Leading,
  digits: Int,
  rounding: Round,
  whole: ProofOnly<Amount>,
) -> Leading {
  require 1 <= digits <= digits_per_block
  proved require leading.describes(whole.value) and (digits < digits_per_block or leading.is_exact)
  proved require leading.exponent < max_position * digits_per_block

  claim result.describes(result.value())
    and result.value() == rounded(whole.value, digits, rounding)

  unit = powers_of_ten[digits_per_block - digits]
  (kept, dropped) = split_digits(leading.digits, digits_per_block - digits)

  // Twice what's dropped, with a 1 to stand for any later digits, passes the unit at a half.
  excess = 2 * dropped + Int(not leading.is_exact)
  is_raised = excess > most_dropped(rounding, leading.is_negative, kept & 1, unit)
  raised = (kept + Int(is_raised)) * unit
  proof {
    powers.table_is_right(digits_per_block - digits)
    prove base / 10 <= raised <= base and (unit % 2 == 0 or digits == digits_per_block)

    has_first_exponent(leading, whole.value)
    last = leading.exponent - digits_per_block + 1
    tens.tens_apart(last, leading.exponent - digits + 1)
    tens.tens_apart(last, last + 1)
    later = whole.value.abs() - leading.digits * leading.unit()
    rounds_by_parts(whole.value, digits, rounding, kept, dropped, unit, later, leading.unit())
    prove is_raised == goes_up(rounding, leading.is_negative, kept, excess, 2 * unit)
  }

  Leading {
    is_negative: leading.is_negative,
    digits: if raised == base { base / 10 } else { raised },
    exponent: leading.exponent + Int(raised == base),
    is_exact: true,
  }
}

// The largest excess that's rounded toward 0, where `halfway` is the excess of a tie.
inline fn most_dropped(rounding: Round, is_negative: Bool, parity: Int, halfway: Int) -> Int {
  match rounding {
    :up => 0
    :down => 2 * halfway
    :ceiling => 2 * halfway * Int(is_negative)
    :floor => 2 * halfway * Int(not is_negative)
    :half_up => halfway - 1
    :half_down => halfway
    :half_even => halfway - parity
  }
}

fn text_of_any_length(blocks: [Block], digits: Int, budget: Size, rounding: Round) -> Text {
  require digits >= 1
  proved require is_canonical(blocks)
  spec wanted = rounded(value_of(blocks), digits, rounding)

  claim if succeeds { result.bytes == numeral_of(wanted) and is_writable(wanted) }
  claim if succeeds { significant_digits(wanted) <= budget * digits_per_block }
  claim if fails refusal { is_due_for_text(refusal, wanted, budget) }

  short = round_to_digits(blocks, digits, rounding)
  if digit_count(short) > budget * digits_per_block { fail Refusal.over_budget(budget) }
  proof notation.blocks_are_writable(short)
  printing.numeral(short)
}

fn round_to_digits(blocks: [Block], digits: Int, rounding: Round) -> List<Block> {
  require digits >= 1
  proved require is_canonical(blocks)
  spec wanted = rounded(value_of(blocks), digits, rounding)

  claim if succeeds { is_canonical(result) and value_of(result) == wanted }
  claim if fails refusal {
    refusal is :out_of_range and is_due(refusal, wanted, no_budget)
  }

  if digit_count(blocks) <= digits {
    proof nothing_to_round(value_of(blocks), digits, rounding)
    return blocks
  }

  round_off(blocks, digits, rounding)
}

// Rounds a value that has more significant digits than it may keep.
fn round_off(blocks: [Block], digits: Int, rounding: Round) -> List<Block> {
  require digits >= 1, not blocks.is_empty()
  proved require is_canonical(blocks) and significant_digits(value_of(blocks)) > digits
  spec value = value_of(blocks)
  spec wanted = rounded(value, digits, rounding)

  claim if succeeds { is_canonical(result) and value_of(result) == wanted }
  claim if fails refusal {
    refusal is :out_of_range and is_due(refusal, wanted, no_budget)
  }

  // This is the first digit that's dropped.
  proof exponents.ends_with(blocks, 0)
  exponent = highest_exponent(blocks) - digits
  position = exponent.floor_div(digits_per_block)
  proof lemmas.each_follows_all_below(blocks)
  below = blocks[..blocks.partition_point(block => block.position < position)]
  here = digits_at(blocks[below.size..], position)
  above = blocks[below.size + Int(here != 0)..]

  // From here on, the work is on the magnitude. The blocks below are worth less than 1 at this
  // position, so all that matters is whether they add to it or take from it.
  sign = sign_bit(blocks[blocks.size - 1].digits)
  column = sign * here - Int(sign_of(below) == -sign)
  places = exponent.floor_mod(digits_per_block) + 1
  is_under_odd = digits_at(above, position + 1) % 2 != 0
  proof {
    lemmas.top_decides(blocks, [])
    splits_at(blocks, below.size, position)
    lower_part(below, position, here, sign)
    parity_above(above, position + 1)
    next_weight(position)
    higher = sign * quotient(value_of(above), weight(position + 1))
    later = sign * value_of(below) + Int(sign_of(below) == -sign) * weight(position)
    prove sign == value.sign() and (higher % 2 != 0) == is_under_odd
    prove value == value_of(below) + here * weight(position) + value_of(above)
    prove value_of(above) == sign * higher * base * weight(position)
    rounds_column(value, digits, rounding, position, higher, column, later)
  }

  kept = round_column(column, places, is_under_odd, not below.is_empty(), sign < 0, rounding)
  prove wanted == sign * kept * weight(position) + value_of(above)
  joined(position, sign * kept, above)
}

// Rounds off a column's lowest digits. If they're all 0, there have to be later ones.
inline fn round_column(
  column: Int,
  places: Int,
  is_under_odd: Bool,
  has_later: Bool,
  is_negative: Bool,
  rounding: Round,
) -> Column {
  require 1 <= places <= digits_per_block, -base < column < base
  proved require has_later or column.floor_mod(pow10(places)) > 0

  claim result == rounded_column(column, places, is_under_odd, has_later, is_negative, rounding)

  proof powers.table_is_right(places)
  unit = powers_of_ten[places]
  dropped = column.floor_mod(unit)
  kept = column - dropped
  versus_half = if dropped == unit / 2 { Int(has_later) } else { (dropped - unit / 2).sign() }

  // If a whole block is dropped, the last digit that's kept is in the position above.
  is_odd = (kept / unit + Int(unit == base and is_under_odd)) % 2 != 0
  if big.rounds_away(rounding, is_negative, is_odd, versus_half) { kept + unit } else { kept }
}

// Puts a column under some blocks. Only the text that they're for has a budget.
fn joined(position: Position, column: Column, above: [Block]) -> List<Block> {
  proved require is_canonical(above) and (above.is_empty() or above[0].position > position)
  spec exact = column * weight(position) + value_of(above)

  claim if succeeds { is_canonical(result) and value_of(result) == exact }
  claim if fails refusal {
    refusal is :out_of_range and is_due(refusal, exact, no_budget)
  }

  var builder = Builder.new(no_budget, above.size + 2, proof_only(Amount { value: exact }))
  builder.push(position, column)
  for i, block in above {
    invariant builder.rest() == value_of(above) - value_of(above[..i])

    proof divisibility.upper_blocks_are_whole(above, i + 1, block.position + 1)
    builder.push(block.position, block.digits)
  }

  builder.finish()
}

// The digits at a position that no block is below.
fn digits_at(blocks: [Block], position: Int) -> Digits {
  if blocks.first() is some(block) and block.position == position { block.digits } else { 0 }
}
