import random
import ../sparsedecimal { Refusal }
import ../src/blocks { half }
import ./model { ample, expanded, expect_exact_budget, from_columns, number, random_value }

test "sums and differences agree with the model" (seed: u64) {
  var rng = random.new(seed)
  for _ in 0..20 {
    (left, right) = (random_value(edit rng), random_value(edit rng))
    expect expanded(left.plus(right, ample)) == expanded(left).add(expanded(right))
    expect expanded(left.minus(right, ample)) == expanded(left).sub(expanded(right))
    expect_exact_budget(budget => left.plus(right, budget))
    expect_exact_budget(budget => left.minus(right, budget))
  }
}

test "a tiny value survives having a huge one added and subtracted" {
  huge = number(each("1e1000000000", "-7.5e1000000000", "1e1800000000000000000"))
  tiny = number(each("1e-1000000000", "-3e-1000000000", "-1e-1800000000000000000"))
  expect huge.plus(tiny, 2).minus(huge, 1) == tiny
}

test "a subtraction doesn't borrow across a gap" {
  huge = number("1e1000000000")
  less = huge.minus(number("1"), 2)
  expect less.compare(huge) == -1 and less.compare(number("9.99999e999999999")) == 1
  expect less.minus(less, 0).is_zero()
}

test "a sum that outgrows the range is refused" {
  largest = number("5e1800000000000000017")
  expect largest.plus(largest, ample) fails :out_of_range
}

test "a running total takes each sum that fits, and is unchanged by the rest" (seed: u64) {
  var rng = random.new(seed), total = random_value(edit rng)
  for _ in 0..100 {
    if rng.below(3) == 0 { total = random_value(edit rng) }
    (addend, budget) = (random_value(edit rng, 3), rng.below(9))
    before = copy total
    wanted = total.plus(addend, ample)
    if wanted.block_count() <= budget {
      total.add(addend, budget)
      expect total == wanted
    } else {
      expect total.add(addend, budget) fails Refusal.over_budget(budget)
      expect total == before
    }
  }
}

test "a carry goes as far up a total as it has to, through halves and their neighbors" {
  columns = [-half, 1 - half, 1, half - 1, half]
  (run, top) = (each(columns), each(columns))
  for low in columns {
    for length in 0..5 {
      start = from_columns(List.filled_by(length + 2, i => {
        (i - 1, if i == 0 { low } else if i <= length { run } else { top })
      }))

      for text in ["1e-18", "-1e-18", "0.5", "-0.5", "1", "-1"] {
        expect_exact_budget(budget => {
          var total = copy start
          total.add(number(text), budget)
          expect expanded(total) == expanded(start).add(expanded(number(text)))
          total
        })
      }
    }
  }
}

test "a total can be added to itself, until it outgrows the range" {
  var total = number("2e1800000000000000017")
  total.add(total, 1)
  expect total.add(total, ample) fails :out_of_range
  expect total == number("4e1800000000000000017")
}
