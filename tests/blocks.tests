import big { Integer }
import random
import ../sparsedecimal { SparseDecimal }
import ../src/blocks { base, half, max_position }
import ./model { expanded, expect_exact_budget, from_columns, random_columns, random_value, units }

test "building keeps the sum of the columns" (seed: u64) {
  var rng = random.new(seed)
  for _ in 0..20 {
    columns = random_columns(edit rng)
    var total = Integer.from_int(0)
    for (position, column) in columns { total = total.add(units(column, position)) }
    expect expanded(from_columns(columns)) == total
    expect_exact_budget(budget => from_columns(columns, budget))
  }
}

test "both ways to write half the base give the same blocks" {
  above = each(-half, -2, -1, 0, 1, 2, half - 1, half)
  expect from_columns([(0, half), (1, above)]) == from_columns([(0, -half), (1, above + 1)])
}

test "signs and negation agree with the model" (seed: u64) {
  var rng = random.new(seed)
  value = random_value(edit rng)
  expect value.sign() == expanded(value).sign()
  expect value.is_zero() == expanded(value).is_zero()
  expect expanded(value.negated()) == expanded(value).neg()
}

test "any Int fits in two blocks" (number: Int) {
  expect expanded(SparseDecimal.from_int(number, 2)) == units(number, 0)
}

expect SparseDecimal.from_int(0, 0) == SparseDecimal.zero()
expect SparseDecimal.from_int(Int.min_value(), 1) fails :over_budget(1)

test "a block or a carry beyond the last position is refused" {
  expect from_columns([(-max_position, 1), (max_position, half)]).block_count() == 2
  expect from_columns([(max_position, half + 1)]) fails :out_of_range
  expect from_columns([(-max_position - 1, 1)]) fails :out_of_range
}
