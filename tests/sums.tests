import random
import ./model { ample, expanded, expect_exact_budget, number, random_value }

test "sums and differences agree with the model" (seed: u64) {
  var rng = random.new(seed)
  for _ in 0..20 {
    (left, right) = (random_value(edit rng), random_value(edit rng))
    expect expanded(left.plus(right, ample)) == expanded(left).add(expanded(right))
    expect expanded(left.minus(right, ample)) == expanded(left).sub(expanded(right))
    expect_exact_budget(budget => left.plus(right, budget))
    expect_exact_budget(budget => left.minus(right, budget))
  }
}

test "a tiny value survives having a huge one added and subtracted" {
  huge = number(each("1e1000000000", "-7.5e1000000000", "1e1800000000000000000"))
  tiny = number(each("1e-1000000000", "-3e-1000000000", "-1e-1800000000000000000"))
  expect huge.plus(tiny, 2).minus(huge, 1) == tiny
}

test "a subtraction doesn't borrow across a gap" {
  huge = number("1e1000000000")
  less = huge.minus(number("1"), 2)
  expect less.compare(huge) == -1 and less.compare(number("9.99999e999999999")) == 1
  expect less.minus(less, 0).is_zero()
}

test "a sum that outgrows the range is refused" {
  largest = number("5e1800000000000000017")
  expect largest.plus(largest, ample) fails :out_of_range
}
