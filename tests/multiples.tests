import random
import ../sparsedecimal { SparseDecimal }
import ./model { ample, expanded, number, random_value, sum_of }

fn is_multiple(value: Str, divisor: Str) -> Bool { sum_of(value).is_multiple_of(sum_of(divisor)) }

test is_multiple {
  "19.99", "0.01"                        => true
  "19.995", "0.01"                       => false
  "-7.5", "2.50"                         => true
  "5", "10"                              => false
  "0", "0"                               => true
  "0", "7e1000000000"                    => true
  "1", "0"                               => false
  "1e1000000000", "0.125"                => true
  "1e1000000000", "3"                    => false
  "1e1000000000 - 1", "-9"               => true
  "1e1000000000 + 1e-1000000000", "0.01" => false
  "1e1800000000000000000 - 1e-1800000000000000000", "9e-1800000000000000000" => true
}

test "10^a - 1 is a multiple of 10^b - 1 just when b divides a" {
  (a, b) = (each(1_000_000_000, 999_999_999, 1_710_000_000_000_000_000), each(1..=100))
  expect is_multiple("1e{a} - 1", "1e{b} - 1") == (a % b == 0)
}

fn model_is_multiple(value: SparseDecimal, divisor: SparseDecimal) -> Bool {
  division = expanded(value).div_rem_truncated(expanded(divisor)) else return value.is_zero()
  division.remainder.is_zero()
}

// Returns a number of 1 to 19 digits, to reach both sides of the limit on a machine word.
fn random_step(edit rng: random.Rng) -> SparseDecimal {
  number("{rng.below(9 * Int(10).pow(rng.below(19))) + 1}e{rng.below(60) - 30}")
}

test "multiples and near misses agree with the model" (seed: u64) {
  var rng = random.new(seed)
  for _ in 0..10 {
    divisor = if rng.below(3) == 0 { random_value(edit rng) } else { random_step(edit rng) }
    factor = random_value(edit rng).times(number("1e{rng.below(80)}"), ample)
    product = divisor.times(factor, ample)
    for value in [factor, product, product.plus(random_step(edit rng), ample)] {
      expect value.is_multiple_of(divisor, 1000) == model_is_multiple(value, divisor)
    }
  }
}

test "a divisor is refused if its digits, with its gaps, are over the limit" {
  expect is_multiple("2e99 + 2", "1e99 + 1")
  expect is_multiple("1", "1e100 + 1") fails :long_divisor(100)
  expect is_multiple("0", "1e1000000000 - 1") fails :long_divisor(100)
}
