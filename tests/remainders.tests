import random
import ../sparsedecimal { SparseDecimal }
import ./model {
  ample, expanded, expect_exact_budget, number, random_divisor, random_value, sum_of,
}

fn remainder(dividend: Str, divisor: Str, budget: Size = 64) -> Text {
  "{sum_of(dividend).remainder(sum_of(divisor), budget)}"
}

test remainder {
  "100", "0.07", 64                        => "0.04"
  "-7.5", "2", 64                          => "-1.5"
  "7.5", "-2", 64                          => "1.5"
  "-6", "2", 0                             => "0"
  "0", "7", 0                              => "0"
  "5", "1e1000000000", 64                  => "5"
  "-5", "1e1000000000", 1                  => "-5"
  "1e1000000000 + 3e-1000000000", "7", 64  => "4 + 3e-1000000000"
  "1e1000000000 - 1e-1000000000", "10", 64 => "10 - 1e-1000000000"
  "1e-1000000000 - 1e1000000000", "10", 2  => "-10 + 1e-1000000000"
}

test "a remainder is given even if its quotient is far out of range" {
  (lowest, highest) = ("1e-1800000000000000000", "5e1800000000000000017")
  expect remainder("1e1800000000000000000", "3e-1800000000000000000") == lowest
  expect remainder("{highest} - {lowest}", highest, 2) == "{highest} - {lowest}"
  expect remainder("-{lowest}", highest, 1) == "-{lowest}"
}

test "a zero or long divisor is refused whatever the dividend and the budget are" {
  (dividend, budget) = (each("0", "1"), each(0, 64))
  expect remainder(dividend, "0", budget) fails :division_by_zero
  expect remainder(dividend, "1e100 + 1", budget) fails :long_divisor(100)
  expect remainder(dividend, "1e1000000000 - 1", budget) fails :long_divisor(100)
  expect number(dividend).remainder(number("0"), budget, 0) fails :division_by_zero
  expect number(dividend).remainder(number("1.5"), budget, 1) fails :long_divisor(1)
}

test "a divisor may have as many digits as the caller allows" {
  expect remainder("2e99 + 5", "1e99 + 1") == "3"
  expect number("1").remainder(sum_of("1e100 + 1"), 1, max_digits: 101) == number("1")
}

test "remainders agree with the model, and with the test for multiples" (seed: u64) {
  var rng = random.new(seed)
  for _ in 0..10 {
    (divisor, other) = (random_divisor(edit rng), random_value(edit rng))
    product = divisor.times(other.times(number("1e{rng.below(80)}"), ample), ample)
    for dividend in [other, product, product.plus(random_value(edit rng, 2), ample)] {
      wanted = expanded(dividend).div_rem_truncated(expanded(divisor)) else never
      left = dividend.remainder(divisor, ample, 1000)
      expect expanded(left) == wanted.remainder
      expect left.is_zero() == dividend.is_multiple_of(divisor, 1000)
      expect_exact_budget(budget => dividend.remainder(divisor, budget, 1000))
    }
  }
}
