// When a text or a divisor has to be refused, for claims. needs.stet says when a value has to be.
// None of this is compiled.
import ../blocks { digits_per_block }
import ../refusal { Refusal, max_limit }
import ./needs { is_due }
import ./notation { whole_digits }
import ./tens { significant_digits }

// Whether a refusal tells the truth about the value that would have been written.
pub spec fn is_due_for_text(refusal: Refusal, value: Int, budget: Int) -> Bool {
  if refusal is :over_budget(named) {
    named == budget and significant_digits(value) > budget * digits_per_block
  } else {
    is_due(refusal, value, budget)
  }
}

// The same for text with fixed places, where zeros count too.
pub spec fn is_due_for_fixed_text(refusal: Refusal, value: Int, places: Int, budget: Int) -> Bool {
  if refusal is :over_budget(named) {
    named == budget and whole_digits(value) + places > budget * digits_per_block
  } else {
    is_due(refusal, value, budget)
  }
}

// The refusal that a divisor calls for, whatever the dividend and the budget are.
pub spec fn refusal_of(divisor: Int, max_digits: Size) -> Refusal? {
  if divisor == 0 { return :division_by_zero }
  if significant_digits(divisor) > max_digits { :long_divisor(max_digits) } else { none }
}

// Whether some `max_digits` would let a divisor in.
pub spec fn is_usable(divisor: Int) -> Bool {
  divisor != 0 and significant_digits(divisor) <= max_limit
}
