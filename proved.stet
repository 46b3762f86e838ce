// Laws about several calls. This file is only here for its proofs, and users can't import it.
import ./sparsedecimal { SparseDecimal }

// Each number has just one form, so `==` holds exactly for equal values.
pub fn are_equal(left: SparseDecimal, right: SparseDecimal) -> Bool {
  claim result == (left.value() == right.value()) and result == (left == right)

  left.compare(right) == 0
}

// This holds for any two values, whatever their sizes.
pub fn tiny_value_survives(huge: SparseDecimal, tiny: SparseDecimal, budget: Size) -> Bool {
  claim if succeeds { result }

  are_equal(huge.plus(tiny, budget).minus(huge, budget), tiny)
}
