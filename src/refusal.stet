// Why an operation was refused, and how high its limits can be.

// The largest budget or `max_digits` that a caller can give, which is 2^56. No list has that many
// blocks, so as a budget it never runs out.
pub const max_limit = Size.largest()

pub type Refusal =
  // The result needs more blocks than this budget.
  | over_budget(Size)
  // The result has a digit whose exponent is too far from 0 to store.
  | out_of_range
  // The text stops being a number at this byte offset.
  | malformed(Size)
  // The divisor has more significant digits than this `max_digits`.
  | long_divisor(Size)
  // The divisor of a quotient or a remainder is 0.
  | division_by_zero

pub Refusal is Shown {
  fn text(self) -> Text {
    match self {
      :over_budget(budget) => "the number needs more than its budget of {budget.with_noun("block")}"
      :out_of_range => "the number needs an exponent outside -1.8e18 to 1.8e18"
      :malformed(offset) => "the text stops being a number at byte {offset}"
      :long_divisor(limit) => "the divisor has more digits than max_digits, which is {limit}"
      :division_by_zero => "the number can't be divided by zero"
    }
  }
}
