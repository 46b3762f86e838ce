// Compares values without subtracting them.
import ./blocks { Block, is_canonical, sign_of, value_of }
import ./lemmas { top_decides }

// The highest position where two values differ decides their order. That's because the canonical
// blocks above any position are the value rounded there, and rounding never swaps two values.
pub fn compare(left: [Block], right: [Block]) -> Int {
  proved require is_canonical(left) and is_canonical(right)

  claim result == (value_of(left) - value_of(right)).sign()
  claim (result == 0) == (left == right)

  var i = left.size, j = right.size
  while i > 0 and j > 0 {
    invariant left[i..] == right[j..]
    invariant value_of(left) - value_of(right) == value_of(left[..i]) - value_of(right[..j])

    proof top_decides(left[..i], right[..j])
    proof top_decides(right[..j], left[..i])
    (ours, theirs) = (left[i - 1], right[j - 1])
    if ours.position > theirs.position { return ours.digits.sign() }
    if ours.position < theirs.position { return -theirs.digits.sign() }
    if ours.digits != theirs.digits { return (ours.digits - theirs.digits).sign() }
    i -= 1
    j -= 1
  }

  proof top_decides(left[..i], right[..j])
  proof top_decides(right[..j], left[..i])
  sign_of(left[..i]) - sign_of(right[..j])
}
