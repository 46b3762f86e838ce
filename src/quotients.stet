// Long division, from the highest position down to the cut.
//
// What's carried from one position to the next is signed, and at most half the divisor. So once the
// divisor has gone in exactly it's 0, and a gap is skipped whether it stands for zeros or nines.
// Until then, the quotient can't go longer than the divisor without another block. So the work is
// limited by the budget and the divisor, and not by the gaps or the precision.
import big { Integer }
import ./blocks {
  Amount, Block, Builder, Position, Sign, base, is_canonical, sign_bit, sign_of, value_of, weight,
}
import ./divisors { modulus_of, refusal_of }
import ./exponents { highest_exponent }
import ./needs { is_due }
import ./packed { Packed }
import ./precision { Cut, Precision, max_cut }
import ./ratios { short_ratio }
import ./refusal { Refusal }
import ./rounding { Parts, round_column, rounded_at, rounded_ratio }
import ./tens { first_exponent, significant_digits }

// Some of a quotient's digits, before carrying. They may be out of range, and still be rounded off.
data Term { position: Int, column: Int where -base + 1 < it < base - 1 }

pub fn quotient(
  dividend: Packed,
  divisor: Packed,
  precision: Precision,
  budget: Size,
  rounding: Round,
  max_digits: Size,
) -> Packed {
  spec fault = refusal_of(divisor.value(), max_digits)
  spec wanted = rounded_ratio(dividend.value() * weight(0), divisor.value(), precision, rounding)

  claim if fault is some(due) { fails refusal and refusal == due }
  claim if succeeds { result.value() == wanted and result.block_count() <= budget }
  claim if fails refusal and fault is none { is_due(refusal, wanted, budget) }

  divisors.check(divisor, max_digits)
  if dividend.is_zero() { return Packed.zero() }
  cut = match precision {
    :places(count) => Cut.after_places(count)
    :digits(count) => Cut.after_digits(first_exponent_of(dividend, divisor), count)
  }

  quotient_at(dividend, divisor, cut, budget, rounding)
}

// The power of ten of the exact quotient's first digit.
fn first_exponent_of(dividend: Packed, divisor: Packed) -> Int {
  most = dividend.with_blocks(highest_exponent) - divisor.with_blocks(highest_exponent)

  // It's one lower if nothing is left without the later digits. Only zero fits in a budget of 0.
  _ = quotient_at(dividend, divisor, Cut.at(most - 1), 0, :down) catch _ { return most }
  most - 1
}

fn quotient_at(
  dividend: Packed,
  divisor: Packed,
  cut: Cut,
  budget: Size,
  rounding: Round,
) -> Packed {
  if dividend.is_short()
      and divisor.is_short()
      and short_ratio(dividend.short(), divisor.short(), cut, rounding) is some(short) {
    return short.within(budget)
  }

  Packed.of(dividend.with_blocks(ours => divisor.with_blocks(theirs => {
    long_quotient(ours, theirs, cut, budget, rounding)
  })))
}

fn long_quotient(
  dividend: [Block],
  divisor: [Block],
  cut: Cut,
  budget: Size,
  rounding: Round,
) -> List<Block> {
  require not dividend.is_empty(), not divisor.is_empty()

  var divider = Divider.new(dividend, divisor), terms = List<Term>()
  var term = divider.next(cut.position)
  while term.position > cut.position {
    if term.column != 0 { terms.push(term) }

    // Carrying and rounding can't get rid of more than half of the terms that are this high.
    if term.position > cut.position + 1 and terms.size > 2 * budget {
      fail Refusal.over_budget(budget)
    }

    term = divider.next(cut.position)
  }

  parts = Parts {
    sign: sign_bit(dividend[dividend.size - 1].digits) * divider.sign,
    is_under_odd: terms.last() is some(above)
      and above.position == cut.position + 1
      and above.column % 2 != 0,
    column: term.column,
    later_sign: divider.later_sign(),
  }

  var builder = Builder.new(budget, terms.size + 2)
  builder.push(cut.position, round_column(parts, cut.places, rounding))
  for higher in reverse terms { builder.push(higher.position, higher.column) }
  builder.finish()
}

// Divides by `sign * modulus * base^shift`, a position at a time.
type Divider {
  sign: Sign,
  modulus: Integer,
  half_modulus: Integer,
  shift: Position,
  // The dividend's blocks that haven't been brought down.
  rest: [Block],
  // The position of the last term, and what was left over there.
  position: Int = max_cut + 1,
  carried: Integer = Integer.from_int(0),
}

fn Divider.new(dividend: [Block], divisor: [Block]) -> Divider {
  require not divisor.is_empty()

  modulus = modulus_of(divisor)
  Divider {
    sign: sign_bit(divisor[divisor.size - 1].digits),
    half_modulus: (modulus.div_rem_floor(Integer.from_int(2)) else never).quotient,
    modulus,
    shift: divisor[0].position,
    rest: dividend,
  }
}

// Returns the next term that might not be 0, or else the one at `lowest`.
fn Divider.next(edit self, lowest: Int) -> Term {
  @position = if not @carried.is_zero() {
    @position - 1
  } else if @rest.last() is some(top) {
    max(top.position - @shift, lowest)
  } else {
    lowest
  }

  var digits = 0
  if @rest.last() is some(top) and top.position - @shift == @position {
    digits = @sign * top.digits
    @rest = @rest[..@rest.size - 1]
  }

  nearest =
    @carried.mul_int(base).add_int(digits).add(@half_modulus).div_rem_floor(@modulus) else never
  @carried = nearest.remainder.sub(@half_modulus)
  Term { position: @position, column: nearest.quotient.to_int() else never }
}

// The sign of all the terms that are still to come.
fn Divider.later_sign(self) -> Int {
  if @carried.is_zero() { @sign * sign_of(@rest) } else { @carried.sign() }
}
