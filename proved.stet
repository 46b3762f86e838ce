// Laws about several calls. This file is only here for its proofs, and users can't import it.
import ./sparsedecimal { DigitCount, PlaceCount, Precision, Refusal, SparseDecimal, one }
import ./src/packed
import ./src/refusal { max_limit }
import ./src/specs/divisibility { divides }
import ./src/specs/needs { is_due }
import ./src/specs/notation
import ./src/specs/rounding { rounded_at, rounded_ratio }
import ./src/specs/tens { first_exponent, significant_digits, ten_to, unit_exponent }

// Each number has just one form, so `==` holds exactly for equal values.
pub fn are_equal(left: SparseDecimal, right: SparseDecimal) -> Bool {
  claim result == (left.value() == right.value()) and result == (left == right)

  left.compare(right) == 0
}

// This holds for any two values, whatever their sizes. Only the sum can be refused, if the tiny
// value fits in the budget.
pub fn tiny_value_survives(huge: SparseDecimal, tiny: SparseDecimal, budget: Size) -> Bool {
  claim if succeeds { result } else { tiny.block_count() > budget }

  sum = huge.plus(tiny, budget) catch _ { return true }
  proof what_fits_is_not_refused(tiny, budget)
  are_equal(sum.minus(huge, budget), tiny)
}

// Each call claims that it's only refused if that's due. This shows that it never is for a number
// that some value holds within the budget.
pub proof fn what_fits_is_not_refused(fit: SparseDecimal, budget: Size) {
  claim if fit.block_count() <= budget {
    every refusal: Refusal { not is_due(refusal, fit.value(), budget) }
  }

  needs.due_if_over(fit.packed.listed(), budget)
}

// The same for a product, without the words that the claims of `times` use.
pub fn product_that_fits_is_given(
  left: SparseDecimal,
  right: SparseDecimal,
  fit: SparseDecimal,
) -> Bool {
  claim if fit.value() * one() == left.value() * right.value() { succeeds and result }

  proof what_fits_is_not_refused(fit, fit.block_count())
  are_equal(left.times(right, fit.block_count()), fit)
}

// What a value prints reads back as that value, within the budget that the value fits in.
pub fn text_reads_back(value: SparseDecimal) -> Bool {
  claim succeeds and result

  proof what_fits_is_not_refused(value, value.block_count())
  are_equal(SparseDecimal.parse_sum(value.text(), value.block_count()), value)
}

// `parse` and `from_int` are proved against different descriptions, and this ties them together.
pub fn whole_numbers_read_back(number: Int) -> Bool {
  claim if succeeds { result }

  text = "{number}"
  proof notation.reads_whole_number(text.bytes, number)
  proof tens.weight_is_ten_to(0)
  are_equal(SparseDecimal.parse(text, 2), SparseDecimal.from_int(number, 2))
}

pub fn whole_multiples_are_found(step: SparseDecimal, count: Int, budget: Size) -> Bool {
  claim if succeeds { result }

  total = step.times(SparseDecimal.from_int(count, 2), budget)
  prove total.value() == count * step.value()
  total.is_multiple_of(step)
}

// What would hurt someone who relies on rounded text, whatever the rule for ties is.
pub proof fn rounding_does_no_harm(value: Int, digits: DigitCount, mode: Round) {
  spec shown = rounded_ratio(value, 1, :digits(digits), mode)
  spec error = (shown - value).abs()

  claim shown.sign() == value.sign() and significant_digits(shown) <= digits
  claim error * pow10(digits - 1) <= value.abs()
  claim if mode is :half_up | :half_down | :half_even {
    2 * error * pow10(digits - 1) <= value.abs()
  }

  claim if mode is :floor { shown <= value } else if mode is :ceiling { shown >= value }
  claim if mode is :down {
    shown.abs() <= value.abs()
  } else if mode is :up {
    shown.abs() >= value.abs()
  }

  if value == 0 { return }

  (first, last) = (first_exponent(value), first_exponent(value) - digits + 1)
  if last < unit_exponent() { return }

  tens.first_exponent_reaches(value, first)
  tens.first_exponent_reaches(value, first + 1)
  tens.tens_apart(last, first)
  (kept, dropped) = (value.abs() / ten_to(last), value.abs() % ten_to(last))
  count = kept + Int(rounding.goes_up(mode, value < 0, kept, dropped, ten_to(last)))
  prove if mode is :half_up | :half_down | :half_even { 2 * error <= ten_to(last) }
  tens.has_few_digits(value.sign() * count, last, digits)
}

// Rounded text and a rounded value are the same number.
pub fn text_shows_rounded_value(
  value: SparseDecimal,
  digits: DigitCount,
  budget: Size,
  mode: Round,
) -> Bool {
  claim if succeeds { result }

  shown = SparseDecimal.parse(value.rounded_text(digits, budget, mode), budget)
  are_equal(shown, value.rounded(:digits(digits), budget, mode))
}

// Text with fixed places reads back as the value that rounding to those places gives, within the
// budget that the value fits in.
pub fn fixed_text_reads_back(
  value: SparseDecimal,
  places: PlaceCount,
  budget: Size,
  mode: Round,
) -> Bool {
  claim succeeds and result

  text = value.fixed_text(places, budget, mode) catch _ { return true }
  wanted = value.rounded(:places(places), max_limit, mode) catch _ { return true }
  proof what_fits_is_not_refused(wanted, wanted.block_count())
  are_equal(SparseDecimal.parse(text, wanted.block_count()), wanted)
}

// What would hurt a service that shows amounts: text that's longer than its budget allows, or
// being told that an amount is over it when the amount is well within it.
pub fn fixed_text_does_no_harm(
  value: SparseDecimal,
  places: PlaceCount,
  budget: Size,
  mode: Round,
) -> Text {
  claim if succeeds { result.size <= 18 * budget + 2 }
  claim if fails refusal and refusal is :over_budget(_) {
    places >= 18 * budget or value.value().abs() > ten_to(18 * budget - places) - ten_to(-places)
  }

  spec wanted = rounded_at(value.value(), 1, -places, mode)
  proof if wanted != 0 and places < 18 * budget {
    tens.first_exponent_reaches(wanted, 18 * budget - places)
  }

  value.fixed_text(places, budget, mode)
}

pub fn division_adds_up(
  dividend: SparseDecimal,
  divisor: SparseDecimal,
  budget: Size,
  max_digits: Size,
) -> Bool {
  claim if succeeds { result }

  whole = dividend.divided_by(divisor, :places(0), budget, :down, max_digits)
  proof whole_quotient(dividend.value(), divisor.value())
  taken = whole.times(divisor, budget)
  prove taken.value() == dividend.value() / divisor.value() * divisor.value()
  are_equal(taken.plus(dividend.remainder(divisor, budget, max_digits), budget), dividend)
}

proof fn whole_quotient(dividend: Int, divisor: Int) {
  require divisor != 0
  claim rounded_ratio(dividend * one(), divisor, :places(0), :down) == dividend / divisor * one()

  tens.weight_is_ten_to(0)
  if dividend == 0 {
    rounding.zero_stays(divisor, 0, :down)
  } else {
    (kept, dropped) = (dividend.abs() / divisor.abs(), dividend.abs() % divisor.abs())
    rounding.rounds_by_parts(
      dividend * one(),
      divisor,
      0,
      :down,
      kept,
      dropped,
      divisor.abs(),
      0,
      one(),
    )
    prove dividend / divisor == dividend.sign() * divisor.sign() * kept
  }
}

// What would hurt someone who relies on a remainder, in the words of SQL's rule.
pub fn remainder_does_no_harm(
  dividend: SparseDecimal,
  divisor: SparseDecimal,
  budget: Size,
  max_digits: Size,
) -> SparseDecimal {
  claim if succeeds { result.value().abs() < divisor.value().abs() }
  claim if succeeds {
    result.value() == 0 or result.value().sign() == dividend.value().sign()
  }

  claim if succeeds {
    (result.value() == 0) == divides(divisor.value(), dividend.value())
  }

  dividend.remainder(divisor, budget, max_digits)
}

// What would hurt someone who relies on a rounded value or a quotient, whatever the rule for ties
// is. The errors are multiplied by the denominator, so that they're whole.
pub proof fn rounded_ratio_does_no_harm(
  numerator: Int,
  denominator: Int,
  precision: Precision,
  mode: Round,
) {
  require denominator != 0

  spec given = rounded_ratio(numerator, denominator, precision, mode)
  spec unit = ten_to(match precision {
    :places(count) => -count
    :digits(count) => first_exponent(numerator / denominator) - count + 1
  })

  spec excess = (given * denominator - numerator) * denominator.sign()
  spec sign = numerator.sign() * denominator.sign()

  claim divides(unit, given) and (given == 0 or given.sign() == sign)
  claim excess.abs() < unit * denominator.abs()
  claim if mode is :half_up | :half_down | :half_even {
    2 * excess.abs() <= unit * denominator.abs()
  }

  claim if mode is :floor { excess <= 0 } else if mode is :ceiling { excess >= 0 }
  claim if mode is :down { sign * excess <= 0 } else if mode is :up { sign * excess >= 0 }

  step = denominator.abs() * unit
  (kept, dropped) = (numerator.abs() / step, numerator.abs() % step)
  is_raised = rounding.goes_up(mode, sign < 0, kept, dropped, step)
  prove given == sign * (kept + Int(is_raised)) * unit
  prove excess == sign * ((if is_raised { step } else { 0 }) - dropped)
}
