// Laws about several calls. This file is only here for its proofs, and users can't import it.
import ./sparsedecimal { DigitCount, Refusal, SparseDecimal, one }
import ./src/needs { is_due }
import ./src/notation
import ./src/packed
import ./src/rounding { rounded }
import ./src/tens { first_exponent, significant_digits, ten_to, unit_exponent }

// Each number has just one form, so `==` holds exactly for equal values.
pub fn are_equal(left: SparseDecimal, right: SparseDecimal) -> Bool {
  claim result == (left.value() == right.value()) and result == (left == right)

  left.compare(right) == 0
}

// This holds for any two values, whatever their sizes. Only the sum can be refused, if the tiny
// value fits in the budget.
pub fn tiny_value_survives(huge: SparseDecimal, tiny: SparseDecimal, budget: Size) -> Bool {
  claim if succeeds { result } else { tiny.block_count() > budget }

  sum = huge.plus(tiny, budget) catch _ { return true }
  proof what_fits_is_not_refused(tiny, budget)
  are_equal(sum.minus(huge, budget), tiny)
}

// Each call claims that it's only refused if that's due. This shows that it never is for a number
// that some value holds within the budget.
pub proof fn what_fits_is_not_refused(fit: SparseDecimal, budget: Size) {
  claim if fit.block_count() <= budget {
    every refusal: Refusal { not is_due(refusal, fit.value(), budget) }
  }

  needs.due_if_over(fit.packed.listed(), budget)
}

// The same for a product, without the words that the claims of `times` use.
pub fn product_that_fits_is_given(
  left: SparseDecimal,
  right: SparseDecimal,
  fit: SparseDecimal,
) -> Bool {
  claim if fit.value() * one() == left.value() * right.value() { succeeds and result }

  proof what_fits_is_not_refused(fit, fit.block_count())
  are_equal(left.times(right, fit.block_count()), fit)
}

// What a value prints reads back as that value, within the budget that the value fits in.
pub fn text_reads_back(value: SparseDecimal) -> Bool {
  claim succeeds and result

  proof what_fits_is_not_refused(value, value.block_count())
  are_equal(SparseDecimal.parse_sum(value.text(), value.block_count()), value)
}

// `parse` and `from_int` are proved against different descriptions, and this ties them together.
pub fn whole_numbers_read_back(number: Int) -> Bool {
  claim if succeeds { result }

  text = "{number}"
  proof notation.reads_whole_number(text.bytes, number)
  proof tens.weight_is_ten_to(0)
  are_equal(SparseDecimal.parse(text, 2), SparseDecimal.from_int(number, 2))
}

pub fn whole_multiples_are_found(step: SparseDecimal, count: Int, budget: Size) -> Bool {
  claim if succeeds { result }

  total = step.times(SparseDecimal.from_int(count, 2), budget)
  prove total.value() == count * step.value()
  total.is_multiple_of(step)
}

// What would hurt someone who relies on rounded text, whatever the rule for ties is.
pub proof fn rounding_does_no_harm(value: Int, digits: DigitCount, mode: Round) {
  spec shown = rounded(value, digits, mode)
  spec error = (shown - value).abs()

  claim shown.sign() == value.sign() and significant_digits(shown) <= digits
  claim error * pow10(digits - 1) <= value.abs()
  claim if mode is :half_up | :half_down | :half_even {
    2 * error * pow10(digits - 1) <= value.abs()
  }

  claim if mode is :floor { shown <= value } else if mode is :ceiling { shown >= value }
  claim if mode is :down {
    shown.abs() <= value.abs()
  } else if mode is :up {
    shown.abs() >= value.abs()
  }

  if value == 0 { return }

  (first, last) = (first_exponent(value), first_exponent(value) - digits + 1)
  if last < unit_exponent() { return }

  tens.first_exponent_reaches(value, first)
  tens.first_exponent_reaches(value, first + 1)
  tens.tens_apart(last, first)
  (kept, dropped) = (value.abs() / ten_to(last), value.abs() % ten_to(last))
  count = kept + Int(rounding.goes_up(mode, value < 0, kept, dropped, ten_to(last)))
  prove if mode is :half_up | :half_down | :half_even { 2 * error <= ten_to(last) }
  tens.has_few_digits(value.sign() * count, last, digits)
}
