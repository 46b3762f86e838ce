import big { Integer }
import random
import ../sparsedecimal { Precision }
import ./model {
  ample, expanded, expect_exact_budget, model_rounded, number, random_value, sum_of, ten_to,
}

fn rounded(text: Str, digits: Int, rounding: Round) -> Text {
  sum_of(text).rounded_text(digits, 2, rounding)
}

test rounded {
  "0", 3, :up                          => "0"
  "2.5", 1, :half_even                 => "2"
  "3.5", 1, :half_even                 => "4"
  "-2.5", 1, :half_up                  => "-3"
  "-2.51", 2, :ceiling                 => "-2.5"
  "999.5", 3, :half_even               => "1000"
  "2.5 + 1e-1000000000", 1, :half_even => "3"
  "3.5 - 1e-1000000000", 1, :half_even => "3"
  "1e1000000000 - 1", 5, :half_even    => "1e1000000000"
  "1e1000000000 - 1", 5, :down         => "9.9999e999999999"
  "1e1000000000 + 1", 5, :up           => "1.0001e1000000000"
}

test "rounding is half to even unless the caller says otherwise" {
  texts = ["2.5", "3.5", "2.4", "2.6", "-2.5"].map(text => number(text).rounded_text(1, 1))
  expect texts == ["2", "4", "2", "3", "-2"]
}

fn significant_digits(exact: Integer) -> Int { exact.abs().decimal().trim_chars("0").size }

test "rounding at each digit agrees with the model" (seed: u64, rounding: Round) {
  var rng = random.new(seed)
  value = random_value(edit rng, 4)
  exact = expanded(value)
  for digits in 1..=significant_digits(exact) + 1 {
    wanted = model_rounded(exact, ten_to(0), :digits(digits), rounding)
    needed = significant_digits(wanted).ceil_div(18)
    expect expanded(number(value.rounded_text(digits, needed, rounding))) == wanted
    if needed > 0 {
      expect value.rounded_text(digits, needed - 1, rounding) fails :over_budget(_)
    }
  }
}

test "ties and near ties are rounded right at each place in a block" {
  for coefficient in [15, 25, 95, 149, 151, 995, -15, -25, -251] {
    for exponent in -19..=1 {
      value = number("{coefficient}e{exponent}")
      for rounding in Round.all {
        wanted = model_rounded(expanded(value), ten_to(0), :digits(1), rounding)
        expect expanded(number(value.rounded_text(1, 1, rounding))) == wanted
      }
    }
  }
}

test "asking for a huge number of digits gives short text or a refusal" {
  expect rounded("1e1000000000 - 1", 900_000_000, :half_even) == "1e1000000000"
  expect rounded("1e1000000000 - 1", 900_000_000, :down) fails :over_budget(2)
  expect rounded("1e1000000000 + 1", Int.max_value(), :down) fails :over_budget(2)
  expect rounded("1.5", Int.max_value(), :down) == "1.5"
}

test "a value that spans the whole range is rounded, unless that takes it out of range" {
  widest = "5e1800000000000000017 + 1e-1800000000000000000"
  expect rounded(widest, 3, :half_even) == "5e1800000000000000017"
  expect rounded(widest, 3, :up) fails :out_of_range
}

fn rounded_value(text: Str, precision: Precision, budget: Size, rounding: Round) -> Text {
  "{sum_of(text).rounded(precision, budget, rounding)}"
}

test rounded_value {
  "2.665", :places(2), 64, :half_even                 => "2.66"
  "2.665", :places(2), 64, :half_up                   => "2.67"
  "2.665 + 1e-1000000000", :places(2), 64, :half_even => "2.67"
  "-0.004", :places(2), 64, :half_even                => "0"
  "-0.004", :places(2), 64, :floor                    => "-0.01"
  "1250", :places(-2), 64, :half_even                 => "1200"
  "999.96", :digits(4), 64, :half_even                => "1000"
  "0", :digits(1), 0, :up                             => "0"
}

test "a value is rounded half to even unless the caller says otherwise" {
  texts = ["2.5", "3.5", "2.4", "2.6", "-2.5"].map(text => "{number(text).rounded(:places(0), 1)}")
  expect texts == ["2", "4", "2", "3", "-2"]
}

test "a rounded value keeps its gaps, and only its own blocks count" {
  nines = "1e1000000000 - 1e-1000000000"
  expect rounded_value(nines, :places(2), 1, :half_even) == "1e1000000000"
  expect rounded_value(nines, :places(2), 2, :down) == "1e1000000000 - 0.01"
  expect rounded_value(nines, :places(2), 1, :down) fails :over_budget(1)
}

test "any precision will do, if the rounded value is in range" {
  (most, least) = (Int.max_value(), Int.min_value())
  expect rounded_value("1", :places(-1_000_000_000), 64, :up) == "1e1000000000"
  expect rounded_value("1", :places(-2_000_000_000_000_000_000), 64, :up) fails :out_of_range
  expect rounded_value("1", :places(least), 64, :up) fails :out_of_range
  expect rounded_value("1", :places(least), 0, :half_up) == "0"
  expect rounded_value("19.99", :places(most), 64, :half_even) == "19.99"

  (lowest, highest) = ("1e-1800000000000000000", "5e1800000000000000017")
  expect rounded_value(lowest, :digits(most), 1, :up) == lowest
  expect rounded_value("{highest} + 1", :digits(3), 1, :down) == highest
  expect rounded_value("{highest} + 1", :digits(3), 64, :up) fails :out_of_range
}

test "a value rounded to each place agrees with the model" (seed: u64, rounding: Round) {
  var rng = random.new(seed)
  value = random_value(edit rng, 4)
  for places in -130..=60 {
    wanted = model_rounded(expanded(value), ten_to(0), :places(places), rounding)
    expect expanded(value.rounded(:places(places), ample, rounding)) == wanted
    expect_exact_budget(budget => value.rounded(:places(places), budget, rounding))
  }
}

test "a value rounded to each digit is what its text shows" (seed: u64, rounding: Round) {
  var rng = random.new(seed)
  value = random_value(edit rng, 4)
  for digits in 1..=significant_digits(expanded(value)) + 1 {
    shown = number(value.rounded_text(digits, ample, rounding))
    expect value.rounded(:digits(digits), ample, rounding) == shown
    expect_exact_budget(budget => value.rounded(:digits(digits), budget, rounding))
  }
}
