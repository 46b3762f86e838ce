// Long division, from the highest position down to the cut.
//
// What's carried from one position to the next is signed, and at most half the divisor. So once the
// divisor has gone in exactly it's 0, and a gap is skipped whether it stands for zeros or nines.
// Until then, the quotient can't go longer than the divisor without another block. So the work is
// limited by the budget and the divisor, and not by the gaps or the precision.
import big { Integer }
import ./blocks {
  Amount, Block, Builder, Column, Position, Sign, base, digits_per_block, half, is_canonical,
  max_position, next_weight, sign_bit, sign_of, value_of, weight,
}
import ./cuts { Cut, Parts, max_cut, round_column, rounds_column }
import ./divisors { modulus_of }
import ./exponents { highest_exponent }
import ./lemmas
import ./packed { Packed }
import ./precision { Precision }
import ./ratios { short_ratio }
import ./refusal { Refusal }
import ./specs/divisibility { is_whole_at }
import ./specs/needs { is_due, needed_from }
import ./specs/refusals { is_usable, refusal_of }
import ./specs/rounding {
  last_kept, rounded_at, rounded_ratio, scale_cancels, stays_close, zero_stays,
}
import ./specs/tens { first_exponent, ten_to }

part proofs/quotients

// Some of a quotient's digits, before carrying. They may be out of range, and still be rounded off.
data Term { position: Int, column: Int where -base + 1 < it < base - 1 }

pub fn quotient(
  dividend: Packed,
  divisor: Packed,
  precision: Precision,
  budget: Size,
  rounding: Round,
  max_digits: Size,
) -> Packed {
  spec fault = refusal_of(divisor.value(), max_digits)
  spec wanted = rounded_ratio(dividend.value() * weight(0), divisor.value(), precision, rounding)

  claim if fault is some(due) { fails refusal and refusal == due }
  claim if succeeds { result.value() == wanted and result.block_count() <= budget }
  claim if fails refusal and fault is none { is_due(refusal, wanted, budget) }

  divisors.check(divisor, max_digits)
  proof zero_stays(divisor.value(), last_kept(precision, 0), rounding)
  if dividend.is_zero() { return Packed.zero() }
  cut = match precision {
    :places(count) => Cut.after_places(count)
    :digits(count) => Cut.after_digits(first_exponent_of(dividend, divisor), count)
  }

  quotient_at(dividend, divisor, cut, budget, rounding)
}

// The power of ten of the exact quotient's first digit.
fn first_exponent_of(dividend: Packed, divisor: Packed) -> Int {
  proved require dividend.value() != 0 and is_usable(divisor.value())

  claim result == first_exponent(dividend.value() * weight(0) / divisor.value())
  claim result.abs() <= (2 * max_position + 3) * digits_per_block

  proof packed.is_well_listed(dividend)
  proof packed.is_well_listed(divisor)
  most = dividend.with_blocks(highest_exponent) - divisor.with_blocks(highest_exponent)
  proof starts_at_most(dividend.value(), divisor.value(), most)
  proof needs.due_if_over([], 0)

  // It's one lower if nothing is left without the later digits. Only zero fits in a budget of 0.
  _zero = quotient_at(dividend, divisor, Cut.at(most - 1), 0, :down) catch _ { return most }
  proof packed.is_well_listed(_zero)
  most - 1
}

fn quotient_at(
  dividend: Packed,
  divisor: Packed,
  cut: Cut,
  budget: Size,
  rounding: Round,
) -> Packed {
  proved require dividend.value() != 0 and is_usable(divisor.value())
  spec wanted = rounded_at(dividend.value() * weight(0), divisor.value(), cut.exponent(), rounding)

  claim if succeeds { result.value() == wanted and result.block_count() <= budget }
  claim if fails refusal { is_due(refusal, wanted, budget) }

  proof packed.is_well_listed(dividend)
  proof packed.is_well_listed(divisor)
  proof if dividend.is_short() { packed.short_value(dividend) }
  proof if divisor.is_short() { packed.short_value(divisor) }
  if dividend.is_short()
      and divisor.is_short()
      and short_ratio(dividend.short(), divisor.short(), cut, rounding) is some(short) {
    return short.within(budget)
  }

  Packed.of(dividend.with_blocks(ours => divisor.with_blocks(theirs => {
    long_quotient(ours, theirs, cut, budget, rounding)
  })))
}

fn long_quotient(
  dividend: [Block],
  divisor: [Block],
  cut: Cut,
  budget: Size,
  rounding: Round,
) -> List<Block> {
  require not dividend.is_empty(), not divisor.is_empty()
  proved require is_canonical(dividend) and is_canonical(divisor) and is_usable(value_of(divisor))
  spec wanted =
    rounded_at(value_of(dividend) * weight(0), value_of(divisor), cut.exponent(), rounding)

  claim if succeeds { is_canonical(result) and result.size <= budget }
  claim if succeeds { value_of(result) == wanted }
  claim if fails refusal { is_due(refusal, wanted, budget) }
  claim never panics except ["deep recursion"]
  claim terminates

  var divider = Divider.new(dividend, divisor), terms = List<Term>()
  spec (total, modulus) = (divider.pending(), divider.modulus.value())
  sign = sign_bit(dividend[dividend.size - 1].digits) * divider.sign
  proof is_same_ratio(divider, value_of(divisor), cut, rounding)
  prove sign == total.sign() and wanted == rounded_at(total, modulus, cut.exponent(), rounding)

  var term = divider.next(cut.position)
  while term.position > cut.position {
    invariant term.position == divider.position >= cut.position
      and divider.modulus.value() == modulus
    invariant are_above(terms, term.position) and term.position <= max_cut
    invariant total
      == (total_of(terms) + term.column * weight(term.position)) * modulus + divider.pending()
    invariant term.position == cut.position
      or terms.size <= needed_from(wanted, term.position + 1) + needed_from(wanted, term.position)
    decreases term.position - cut.position

    proof if term.position > cut.position + 1 {
      // The later terms are too small to cancel this one.
      pending_is_small(divider)
      terms_are_whole(terms, term.position)
      term_needs_block(total, modulus, cut, rounding, total_of(terms), term, divider.pending())
      needs.needs_more_from_lower(wanted, term.position - 1, term.position)
      needs.needs_more_from_lower(wanted, term.position - 1, term.position + 1)
      needs.due_if_more_from(wanted, term.position - 1, budget)
    }

    spec (before, last) = (total_of(terms), term)
    if term.column != 0 { terms.push(term) }
    prove total_of(terms) == before + term.column * weight(term.position)

    // Carrying and rounding can't get rid of more than half of the terms that are this high.
    if term.position > cut.position + 1 and terms.size > 2 * budget {
      fail Refusal.over_budget(budget)
    }

    term = divider.next(cut.position)
    proof needs.needs_more_from_lower(wanted, term.position, last.position - 1)
    proof needs.needs_more_from_lower(wanted, term.position + 1, last.position)
  }

  parts = Parts {
    sign,
    is_under_odd: is_odd_at(terms, cut.position + 1),
    column: term.column,
    later_sign: divider.later_sign(),
  }

  proof {
    pending_is_small(divider)
    parity_of_terms(terms, cut.position)
    next_weight(cut.position)
    higher = divisibility.exact_quotient(total_of(terms), weight(cut.position + 1))
    prove total - (higher * base + parts.column) * (modulus * weight(cut.position))
      == divider.pending()
    rounds_column(total, modulus, cut, rounding, higher, parts)
  }

  column_under_terms(cut.position, round_column(parts, cut.dropped_digits, rounding), terms, budget)
}

// Whether the digits are odd at a position that no term is below.
fn is_odd_at(terms: [Term], position: Int) -> Bool {
  terms.last() is some(lowest) and lowest.position == position and lowest.column % 2 != 0
}

// Puts a column under some terms, which are in falling order.
fn column_under_terms(position: Int, column: Column, terms: [Term], budget: Size) -> List<Block> {
  proved require position.abs() <= max_cut and are_above(terms, position)
  spec exact = column * weight(position) + total_of(terms)

  claim if succeeds {
    is_canonical(result) and result.size <= budget and value_of(result) == exact
  }

  claim if fails refusal { is_due(refusal, exact, budget) }

  var builder = Builder.new(budget, terms.size + 2, proof_only(Amount { value: exact }))
  builder.push(position, column)
  for i, term in reverse terms {
    invariant builder.rest() == total_of(terms[..i])

    proof terms_are_whole(terms[..i], term.position)
    builder.push(term.position, term.column)
  }

  builder.finish()
}

// Divides by `sign * modulus * base^shift`, a position at a time.
type Divider {
  sign: Sign,
  modulus: Integer,
  half_modulus: Integer,
  shift: Position,
  // The dividend's blocks that haven't been brought down.
  rest: [Block],
  // The position of the last term, and what was left over there.
  position: Int = max_cut + 1,
  carried: Integer = Integer.from_int(0),
}
  claim @modulus.value() > 0 and @half_modulus.value() == @modulus.value() / 2
  claim 2 * @carried.value().abs() <= @modulus.value()
  claim is_canonical(@rest) and -max_cut <= @position <= max_cut + 1
  claim if @rest.last() is some(top) { top.position - @shift < @position }

// What hasn't been divided by the modulus yet.
spec fn Divider.pending(self) -> Int {
  @carried.value() * weight(@position) + @sign * shifted(@rest, @shift)
}

fn Divider.new(dividend: [Block], divisor: [Block]) -> Divider {
  require not divisor.is_empty()
  proved require is_canonical(dividend) and is_canonical(divisor) and is_usable(value_of(divisor))

  claim result.rest == dividend and result.position > max_cut and result.carried.value() == 0
  claim value_of(divisor) == result.sign * result.modulus.value() * weight(result.shift)

  proof lemmas.top_decides(divisor, [])
  modulus = modulus_of(divisor)
  Divider {
    sign: sign_bit(divisor[divisor.size - 1].digits),
    half_modulus: (modulus.div_rem_floor(Integer.from_int(2)) else never).quotient,
    modulus,
    shift: divisor[0].position,
    rest: dividend,
  }
}

// Returns the next term that might not be 0, or else the one at `lowest`.
fn Divider.next(edit self, lowest: Int) -> Term {
  proved require -max_cut <= lowest < @position

  claim result.position == @position and lowest <= @position < old @position
  claim @modulus.value() == (old self).modulus.value()
  claim (old self).pending() == result.column * weight(@position) * @modulus.value() + @pending()
  claim never panics except ["deep recursion"]
  claim terminates

  proof next_weight(@position - 1)
  @position = if not @carried.is_zero() {
    @position - 1
  } else if @rest.last() is some(top) {
    max(top.position - @shift, lowest)
  } else {
    lowest
  }

  var digits = 0
  if @rest.last() is some(top) and top.position - @shift == @position {
    digits = @sign * top.digits
    @rest = @rest[..@rest.size - 1]
  }

  spec carried = @carried.value()
  prove (old self).pending()
    == (carried * base + digits) * weight(@position) + @sign * shifted(@rest, @shift)
  nearest =
    @carried.mul_int(base).add_int(digits).add(@half_modulus).div_rem_floor(@modulus) else never
  @carried = nearest.remainder.sub(@half_modulus)
  proof column_fits(carried, digits, @modulus.value(), nearest.quotient.value(), @carried.value())
  Term { position: @position, column: nearest.quotient.to_int() else never }
}

// The sign of all the terms that are still to come.
fn Divider.later_sign(self) -> Int {
  claim result == @pending().sign()

  proof shifted_is_small(@rest, @shift, @position)
  if @carried.is_zero() { @sign * sign_of(@rest) } else { @carried.sign() }
}
