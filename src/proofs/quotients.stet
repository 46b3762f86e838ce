// Long division, for the proofs in quotients.stet. None of this is compiled.
part of quotients

import ../products

// The value of some blocks, once each has been moved down by `shift` positions.
spec fn shifted(blocks: [Block], shift: Int) -> Int {
  top = blocks.last() else return 0
  shifted(blocks[..blocks.size - 1], shift) + top.digits * weight(top.position - shift)
}

proof fn shifted_value(blocks: [Block], shift: Position) {
  decreases blocks.size
  claim shifted(blocks, shift) * weight(shift) == value_of(blocks) * weight(0)

  if blocks.last() is some(top) {
    shifted_value(blocks[..blocks.size - 1], shift)
    products.weights_multiply(top.position - shift, shift)
  }
}

proof fn shifted_is_small(blocks: [Block], shift: Position, position: Int) {
  require is_canonical(blocks), if blocks.last() is some(top) { top.position - shift < position }
  decreases blocks.size
  claim 5 * shifted(blocks, shift).abs() <= 3 * weight(position)
  claim shifted(blocks, shift).sign() == (blocks.last()?.digits else 0).sign()

  if blocks.last() is some(top) {
    at = top.position - shift
    shifted_is_small(blocks[..blocks.size - 1], shift, at)
    next_weight(at)
    lemmas.weights_grow(at + 1, position)
  }
}

// The terms that are still to come add up to at most 4/5 of a unit of the last one's position.
proof fn pending_is_small(divider: Divider) {
  claim 5 * divider.pending().abs() <= 4 * divider.modulus.value() * weight(divider.position)

  shifted_is_small(divider.rest, divider.shift, divider.position)
}

proof fn column_fits(carried: Int, digits: Int, modulus: Int, column: Int, left: Int) {
  require modulus > 0, 2 * carried.abs() <= modulus, 2 * left.abs() <= modulus, digits.abs() <= half
  require column * modulus + left == carried * base + digits
  claim column.abs() < base - 1
}

// At first, what's pending over the modulus is the dividend over the divisor.
proof fn is_same_ratio(divider: Divider, divisor: Int, cut: Cut, rounding: Round) {
  require divider.carried.value() == 0
  require divisor == divider.sign * divider.modulus.value() * weight(divider.shift)
  claim rounded_at(value_of(divider.rest) * weight(0), divisor, cut.exponent(), rounding)
    == rounded_at(divider.pending(), divider.modulus.value(), cut.exponent(), rounding)
  claim divider.pending().sign() == divider.sign * sign_of(divider.rest)

  scale = divider.sign * weight(divider.shift)
  shifted_is_small(divider.rest, divider.shift, divider.position)
  shifted_value(divider.rest, divider.shift)

  scale_cancels(divider.pending(), divider.modulus.value(), scale, cut.exponent(), rounding)
}

spec fn total_of(terms: [Term]) -> Int {
  lowest = terms.last() else return 0
  total_of(terms[..terms.size - 1]) + lowest.column * weight(lowest.position)
}

// Whether the terms are in falling order, and end above a position.
spec fn are_above(terms: [Term], position: Int) -> Bool {
  (every term in terms { term.position <= max_cut })
    and (every i in 1..terms.size { terms[i - 1].position > terms[i].position })
    and if terms.last() is some(lowest) { lowest.position > position }
}

proof fn terms_are_whole(terms: [Term], position: Int) {
  require are_above(terms, position), position >= Int.min_value()
  decreases terms.size
  claim is_whole_at(total_of(terms), position + 1)

  if terms.last() is some(lowest) {
    higher = terms[..terms.size - 1]
    terms_are_whole(higher, position)
    divisibility.digits_are_whole(lowest.column, lowest.position, position + 1)
  }
}

proof fn parity_of_terms(terms: [Term], position: Int) {
  require are_above(terms, position), position.abs() <= max_cut

  spec count = divisibility.exact_quotient(total_of(terms), weight(position + 1))
  spec has_term = terms.size > 0 and terms[terms.size - 1].position == position + 1
  claim count * weight(position + 1) == total_of(terms)
  claim (count % 2 != 0) == (has_term and terms[terms.size - 1].column % 2 != 0)

  higher = terms[..terms.size - Int(has_term)]
  here = if has_term { terms[terms.size - 1].column } else { 0 }
  terms_are_whole(higher, position + 1)
  prove count == here + base * divisibility.exact_quotient(total_of(higher), weight(position + 2))
}

// Neither the later terms nor rounding can cancel a term that's well above the cut. So the result
// has a block at its position or the one below.
proof fn term_needs_block(
  total: Int,
  modulus: Int,
  cut: Cut,
  rounding: Round,
  higher: Int,
  term: Term,
  pending: Int,
) {
  require modulus > 0, term.position > cut.position + 1, is_whole_at(higher, term.position + 1)
  require total == (higher + term.column * weight(term.position)) * modulus + pending
  require 5 * pending.abs() <= 4 * modulus * weight(term.position)

  spec wanted = rounded_at(total, modulus, cut.exponent(), rounding)
  claim if term.column != 0 {
    needed_from(wanted, term.position - 1) > needed_from(wanted, term.position + 1)
  }

  if term.column == 0 { return }
  unit = weight(term.position)
  stays_close(total, modulus, cut.exponent(), rounding)
  tens.weight_is_ten_to(term.position - 1)
  prove 10 * ten_to(cut.exponent()) <= unit
  later = wanted - higher - term.column * unit
  prove 10 * later.abs() <= 9 * unit
  prove unit <= (term.column * unit).abs() <= (base - 2) * unit
  needs.needs_block_near(wanted, higher, term.position)
}

// A quotient starts at the difference of its operands' first exponents, or just below that.
proof fn starts_at_most(dividend: Int, divisor: Int, most: Int) {
  require dividend != 0, divisor != 0, most == first_exponent(dividend) - first_exponent(divisor)
  require most.abs() <= max_cut * digits_per_block

  spec numerator = dividend * weight(0)
  claim first_exponent(numerator / divisor)
    == most - Int(rounded_at(numerator, divisor, most, :down) == 0)

  (ours, theirs, whole) = (first_exponent(dividend), first_exponent(divisor), numerator / divisor)
  tens.weight_is_ten_to(0)
  tens.first_exponent_reaches(dividend, ours)
  tens.first_exponent_reaches(dividend, ours + 1)
  tens.first_exponent_reaches(divisor, theirs)
  tens.first_exponent_reaches(divisor, theirs + 1)
  tens.tens_multiply(most - 1, theirs + 1)
  tens.tens_multiply(most + 1, theirs)
  prove numerator.abs() == dividend.abs() * ten_to(0)
  prove ten_to(most - 1) * divisor.abs() <= ten_to(ours) * ten_to(0) <= numerator.abs()
  prove numerator.abs() < ten_to(ours + 1) * ten_to(0) <= ten_to(most + 1) * divisor.abs()
  prove whole.abs() == numerator.abs() / divisor.abs()
  prove ten_to(most - 1) <= whole.abs() < ten_to(most + 1)
  prove (whole.abs() < ten_to(most)) == (numerator.abs() < divisor.abs() * ten_to(most))
  prove (rounded_at(numerator, divisor, most, :down) == 0)
    == (numerator.abs() < divisor.abs() * ten_to(most))

  tens.first_exponent_reaches(whole, most - 1)
  tens.first_exponent_reaches(whole, most)
  tens.first_exponent_reaches(whole, most + 1)
}
