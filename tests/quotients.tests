import random
import ../sparsedecimal { Precision, SparseDecimal }
import ./model {
  ample, expanded, expect_exact_budget, from_columns, model_rounded, number, random_column,
  random_divisor, random_value, scale, sum_of, ten_to,
}

fn quotient(
  dividend: Str,
  divisor: Str,
  precision: Precision,
  budget: Size = 64,
  rounding: Round = :half_even,
) -> Text {
  "{sum_of(dividend).divided_by(sum_of(divisor), precision, budget, rounding)}"
}

test quotient {
  "100", "3", :places(2), 64, :half_even               => "33.33"
  "-2", "3", :places(2), 64, :half_even                => "-0.67"
  "-2", "3", :places(2), 64, :ceiling                  => "-0.66"
  "1", "8", :places(2), 64, :half_even                 => "0.12"
  "1 + 1e-1000000000", "8", :places(2), 64, :half_even => "0.13"
  "3 - 1e-1000000000", "8", :places(2), 64, :half_up   => "0.37"
  "1", "-7", :digits(5), 64, :half_even                => "-0.14286"
  "7 - 1e-1000000000", "7", :digits(3), 64, :down      => "0.999"
  "7 + 1e-1000000000", "7", :digits(3), 64, :up        => "1.01"
  "0", "7", :digits(1), 0, :up                         => "0"
}

test "a quotient is rounded half to even unless the caller says otherwise" {
  tenths = ["25", "35", "24", "26", "-25"].map(text => number(text))
  texts = tenths.map(value => "{value.divided_by(number("10"), :places(0), 1)}")
  expect texts == ["2", "4", "2", "3", "-2"]
}

test "a gap stays a gap in the quotient, if the divisor goes into what's above it" {
  expect quotient("1e1000000000 + 1", "4", :places(2), 2) == "2.5e999999999 + 0.25"
  expect quotient("3e1000000000 - 3", "3", :places(2), 2) == "1e1000000000 - 1"
  expect quotient("6", "2e-1000000000", :places(2), 2) == "3e1000000000"
  expect quotient("1e1000000000", "3", :places(2)) fails :over_budget(64)
  expect quotient("1e1000000000", "3", :digits(5)) == "3.3333e999999999"
}

test "only the quotient counts against the budget, and not the precision" {
  huge = each(Precision.places(1_000_000_000), :places(Int.max_value()), :digits(Int.max_value()))
  expect quotient("1", "4", huge, 1) == "0.25"
  expect quotient("1", "3", huge) fails :over_budget(64)
  expect quotient("1", "3", :places(36), 2) == "0.333333333333333333333333333333333333"
  expect quotient("1", "3", :places(37), 2) fails :over_budget(2)
}

test "only the rounded quotient has to be in range" {
  (huge, tiny) = ("1e1800000000000000000", "1e-1800000000000000000")
  expect quotient(huge, "1e-100", :digits(1)) fails :out_of_range
  expect quotient(tiny, "3", :places(2)) == "0"
  expect quotient(tiny, "3", :digits(2)) fails :out_of_range
  expect quotient(tiny, "3", :places(1_800_000_000_000_000_000), 1, :up) == tiny
  expect quotient("{huge} + {tiny}", huge, :places(3_599_999_999_999_999_999), 1) == "1"
  expect quotient("{huge} + {tiny}", huge, :places(3_600_000_000_000_000_000)) fails :out_of_range
  expect quotient(huge, tiny, :places(-3_600_000_000_000_000_001), 0) == "0"
  expect quotient(huge, tiny, :places(Int.min_value()), 64, :up) fails :out_of_range
  expect quotient(tiny, huge, :digits(Int.max_value())) fails :out_of_range
  expect quotient("1e1800000000000000017", "0.19", :digits(1), 1) == "5e1800000000000000017"
}

test "a zero or long divisor is refused whatever the dividend and the budget are" {
  (dividend, budget) = (each("0", "1"), each(0, 64))
  precision = each(Precision.places(2), :digits(2))
  expect quotient(dividend, "0", precision, budget) fails :division_by_zero
  expect quotient(dividend, "1e100 + 1", precision, budget) fails :long_divisor(100)
  expect quotient(dividend, "1e1000000000 - 1", precision, budget) fails :long_divisor(100)
  expect number(dividend)
    .divided_by(number("1.5"), precision, budget, max_digits: 1) fails :long_divisor(1)
}

test "a divisor may have as many digits as the caller allows" {
  expect quotient("2e99 + 2", "1e99 + 1", :places(2)) == "2"
  expect number("0").divided_by(sum_of("1e100 + 1"), :places(2), 64, max_digits: 101).is_zero()
}

fn expect_as_in_model(
  dividend: SparseDecimal,
  divisor: SparseDecimal,
  precision: Precision,
  rounding: Round,
) {
  numerator = expanded(dividend).mul(ten_to(scale))
  wanted = model_rounded(numerator, expanded(divisor), precision, rounding)
  expect expanded(dividend.divided_by(divisor, precision, ample, rounding, 1000)) == wanted
  expect_exact_budget(budget => dividend.divided_by(divisor, precision, budget, rounding, 1000))
}

test "quotients agree with the model" (seed: u64, rounding: Round) {
  var rng = random.new(seed)
  (dividend, divisor) = (random_value(edit rng), random_divisor(edit rng))

  // The model has room for 80 digits of this one's quotient, however large the divisor is.
  larger = dividend.times(number("1e{120 + rng.below(18)}"), ample)
  for _ in 0..20 {
    expect_as_in_model(dividend, divisor, :places(rng.below(300) - 120), rounding)
    expect_as_in_model(larger, divisor, :digits(1 + rng.below(80)), rounding)
  }
}

test "an exact quotient is rounded just as that value is" (seed: u64, rounding: Round) {
  var rng = random.new(seed)
  (exact, divisor) = (random_value(edit rng), random_divisor(edit rng))
  dividend = exact.times(divisor, ample)
  for count in 1..=120 {
    for precision in [Precision.places(count - 60), :digits(count)] {
      wanted = exact.rounded(precision, ample, rounding)
      expect dividend.divided_by(divisor, precision, wanted.block_count(), rounding, 1000) == wanted
    }
  }
}

test "ties and near ties agree with the model at each place in a block" (seed: u64) {
  var rng = random.new(seed)
  (divisor, places) = (random_divisor(edit rng), rng.below(40) - 20)
  kept = random_value(edit rng, 3).rounded(:places(places), ample)
  tie = kept.plus(number("{each(0, 5)}e{-places - 1}"), ample)
  dividend = tie.times(divisor, ample).plus(number("{each(-1, 0, 1)}e-150"), ample)
  for rounding in Round.all {
    expect_as_in_model(dividend, divisor, :places(places), rounding)
  }
}

test "the whole quotient times the divisor, plus the remainder, is the dividend" (seed: u64) {
  var rng = random.new(seed)
  (dividend, divisor) = (random_value(edit rng), random_divisor(edit rng))
  whole = dividend.divided_by(divisor, :places(0), ample, :down, 1000)
  expect whole.times(divisor, ample).plus(dividend.remainder(divisor, ample, 1000), ample)
    == dividend
}

// Returns a value of up to two blocks near the point. Its digits may be on either side of each
// limit on the shortcut's words.
fn random_short_value(edit rng: random.Rng) -> SparseDecimal {
  position = rng.below(3) - 1
  high = 1 + rng.below(5 * Int(10).pow(rng.below(18)))
  unit = Int(10).pow(rng.below(19))
  value = from_columns([(position - 1, random_column(edit rng) / unit * unit), (position, high)])
  if value.is_zero() { number("1") } else if rng.below(2) == 0 { value.negated() } else { value }
}

test "short values agree with the model at each place" (seed: u64, rounding: Round) {
  var rng = random.new(seed)
  (dividend, divisor) = (random_short_value(edit rng), random_short_value(edit rng))
  for places in -60..=60 {
    expect_as_in_model(dividend, divisor, :places(places), rounding)
  }

  for digits in 1..=20 {
    expect_as_in_model(dividend, divisor, :digits(digits), rounding)
  }
}

test "a price is divided to the cent as whole cents are" (cents: i32, parts: u16, rounding: Round) {
  (price, divisor) = (number("{cents}e-2"), Int(parts) + 1)
  wanted = Int(cents).mul_div(100, divisor, rounding) else never
  expect price.divided_by(number("{divisor}e-2"), :places(2), 2, rounding) == number("{wanted}e-2")
}
