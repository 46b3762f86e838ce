// Compares values without subtracting them.
import ./blocks { Block, sign_of }

// The highest position where two values differ decides their order. That's because the canonical
// blocks above any position are the value rounded there, and rounding never swaps two values.
pub fn compare(left: [Block], right: [Block]) -> Int {
  var i = left.size, j = right.size
  while i > 0 and j > 0 {
    (ours, theirs) = (left[i - 1], right[j - 1])
    if ours.position > theirs.position { return ours.digits.sign() }
    if ours.position < theirs.position { return -theirs.digits.sign() }
    if ours.digits != theirs.digits { return (ours.digits - theirs.digits).sign() }
    i -= 1
    j -= 1
  }

  sign_of(left[..i]) - sign_of(right[..j])
}
