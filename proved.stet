// Laws about several calls. This file is only here for its proofs, and users can't import it.
import ./sparsedecimal { Refusal, SparseDecimal, one }
import ./src/needs { is_due }
import ./src/notation
import ./src/packed

// Each number has just one form, so `==` holds exactly for equal values.
pub fn are_equal(left: SparseDecimal, right: SparseDecimal) -> Bool {
  claim result == (left.value() == right.value()) and result == (left == right)

  left.compare(right) == 0
}

// This holds for any two values, whatever their sizes. Only the sum can be refused, if the tiny
// value fits in the budget.
pub fn tiny_value_survives(huge: SparseDecimal, tiny: SparseDecimal, budget: Size) -> Bool {
  claim if succeeds { result } else { tiny.block_count() > budget }

  sum = huge.plus(tiny, budget) catch _ { return true }
  proof what_fits_is_not_refused(tiny, budget)
  are_equal(sum.minus(huge, budget), tiny)
}

// Each call claims that it's only refused if that's due. This shows that it never is for a number
// that some value holds within the budget.
pub proof fn what_fits_is_not_refused(fit: SparseDecimal, budget: Size) {
  claim if fit.block_count() <= budget {
    every refusal: Refusal { not is_due(refusal, fit.value(), budget) }
  }

  packed.is_well_listed(fit.packed)
  needs.due_if_over(fit.packed.listed(), budget)
}

// The same for a product, without the words that the claims of `times` use.
pub fn product_that_fits_is_given(
  left: SparseDecimal,
  right: SparseDecimal,
  fit: SparseDecimal,
) -> Bool {
  claim if fit.value() * one() == left.value() * right.value() { succeeds and result }

  proof what_fits_is_not_refused(fit, fit.block_count())
  are_equal(left.times(right, fit.block_count()), fit)
}

// What a value prints reads back as that value, within the budget that the value fits in.
pub fn text_reads_back(value: SparseDecimal) -> Bool {
  claim succeeds and result

  proof what_fits_is_not_refused(value, value.block_count())
  are_equal(SparseDecimal.parse_sum(value.text(), value.block_count()), value)
}
