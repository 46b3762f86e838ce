import big { Integer }
import random
import ../sparsedecimal { SparseDecimal }
import ./model { ample, expanded, number, random_value, ten_to }

fn rounded(text: Str, digits: Int, rounding: Round) -> Text {
  SparseDecimal.parse_sum(text, ample).rounded_text(digits, 2, rounding)
}

test rounded {
  "0", 3, :up                          => "0"
  "2.5", 1, :half_even                 => "2"
  "3.5", 1, :half_even                 => "4"
  "-2.5", 1, :half_up                  => "-3"
  "-2.51", 2, :ceiling                 => "-2.5"
  "999.5", 3, :half_even               => "1000"
  "2.5 + 1e-1000000000", 1, :half_even => "3"
  "3.5 - 1e-1000000000", 1, :half_even => "3"
  "1e1000000000 - 1", 5, :half_even    => "1e1000000000"
  "1e1000000000 - 1", 5, :down         => "9.9999e999999999"
  "1e1000000000 + 1", 5, :up           => "1.0001e1000000000"
}

test "rounding is half to even unless the caller says otherwise" {
  texts = ["2.5", "3.5", "2.4", "2.6", "-2.5"].map(text => number(text).rounded_text(1, 1))
  expect texts == ["2", "4", "2", "3", "-2"]
}

fn plain_rounding(exact: Integer, digits: Int, rounding: Round) -> Integer {
  unit = ten_to(max(exact.abs().decimal().size - digits, 0))
  (exact.div_rounded(unit, rounding) else panic("the unit isn't 0")).mul(unit)
}

fn significant_digits(exact: Integer) -> Int { exact.abs().decimal().trim_chars("0").size }

test "rounding at each digit agrees with the model" (seed: u64, rounding: Round) {
  var rng = random.new(seed)
  value = random_value(edit rng, 4)
  exact = expanded(value)
  for digits in 1..=significant_digits(exact) + 1 {
    wanted = plain_rounding(exact, digits, rounding)
    needed = significant_digits(wanted).ceil_div(18)
    expect expanded(number(value.rounded_text(digits, needed, rounding))) == wanted
    if needed > 0 {
      expect value.rounded_text(digits, needed - 1, rounding) fails :over_budget(_)
    }
  }
}

test "ties and near ties are rounded right at each place in a block" {
  for coefficient in [15, 25, 95, 149, 151, 995, -15, -25, -251] {
    for exponent in -19..=1 {
      value = number("{coefficient}e{exponent}")
      for rounding in Round.all {
        wanted = plain_rounding(expanded(value), 1, rounding)
        expect expanded(number(value.rounded_text(1, 1, rounding))) == wanted
      }
    }
  }
}

test "asking for a huge number of digits gives short text or a refusal" {
  expect rounded("1e1000000000 - 1", 900_000_000, :half_even) == "1e1000000000"
  expect rounded("1e1000000000 - 1", 900_000_000, :down) fails :over_budget(2)
  expect rounded("1e1000000000 + 1", Int.max_value(), :down) fails :over_budget(2)
  expect rounded("1.5", Int.max_value(), :down) == "1.5"
}

test "a value that spans the whole range is rounded, unless that takes it out of range" {
  widest = "5e1800000000000000017 + 1e-1800000000000000000"
  expect rounded(widest, 3, :half_even) == "5e1800000000000000017"
  expect rounded(widest, 3, :up) fails :out_of_range
}
