import random
import ../sparsedecimal { SparseDecimal }
import ../src/blocks { half }
import ./model { ample, expanded, expect_exact_budget, from_columns, number, random_value, units }

fn expect_exact_product(left: SparseDecimal, right: SparseDecimal) {
  product = left.times(right, ample)
  expect expanded(product).mul(units(1, 0)) == expanded(left).mul(expanded(right))
}

test "short products agree with the model" (seed: u64) {
  var rng = random.new(seed)
  for _ in 0..20 {
    (left, right) = (random_value(edit rng), random_value(edit rng))
    expect_exact_product(left, right)
    expect_exact_budget(budget => left.times(right, budget))
  }
}

test "products that span several windows agree with the model" (seed: u64) {
  var rng = random.new(seed)
  expect_exact_product(random_value(edit rng, 80), random_value(edit rng, 80))
}

test "a column can take more of the largest partial products than an i128 holds" {
  (sign, spacing) = (each(-1, 1), each(1, 31))
  positions = List.filled_by(800, i => i * spacing)
  halves = from_columns(positions.map(position => (position, half)))
  ones = from_columns(positions.map(position => (position, 1)))
  signed = if sign < 0 { halves.negated() } else { halves }
  wanted = ones.times(ones, ample).times(number("{sign * 25}e34"), ample)
  expect halves.times(signed, ample) == wanted
}

test "partial products that cancel need no budget" {
  // (x - 1)(x^999 + … + x + 1) is x^1000 - 1.
  powers = from_columns(List.filled_by(1000, i => (i * 1_000_000_000, 1)))
  factor = number("1e18000000000").minus(number("1"), 2)
  expect powers.times(factor, 2) == number("1e18000000000000").minus(number("1"), 2)
}

test "a product of a hundred million blocks is refused without being worked out" {
  fine = from_columns(List.filled_by(10_000, i => (i * 100, 1)))
  coarse = from_columns(List.filled_by(10_000, i => (i * 1_000_000, 1)))
  expect fine.times(coarse, 100) fails :over_budget(100)
}

test "a product is out of range only if its own digits are" {
  (huge, tiny) = (number("1e1800000000000000000"), number("2e-1800000000000000000"))
  expect huge.times(tiny, 1) == number("2")
  expect tiny.times(number("0.5"), 1) == number("1e-1800000000000000000")
  expect huge.times(huge, ample) fails :out_of_range
  expect tiny.times(tiny, ample) fails :out_of_range
}
