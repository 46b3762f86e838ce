import big { Integer }
import random
import ../sparsedecimal { SparseDecimal }
import ../src/refusal { max_limit }
import ./model { ample, expanded, model_rounded, number, random_value, scale, sum_of, ten_to }

fn fixed(text: Str, places: Int, rounding: Round) -> Text {
  sum_of(text).fixed_text(places, 64, rounding)
}

test fixed {
  "19.9", 2, :half_even                  => "19.90"
  "20", 2, :half_even                    => "20.00"
  ".5", 2, :half_even                    => "0.50"
  "0", 2, :half_even                     => "0.00"
  "-1234567.8", 2, :half_even            => "-1234567.80"
  "2.665", 2, :half_even                 => "2.66"
  "2.665", 2, :half_up                   => "2.67"
  "2.675", 2, :half_even                 => "2.68"
  "999.995", 2, :half_even               => "1000.00"
  "999.995", 2, :down                    => "999.99"
  "-0.004", 2, :half_even                => "0.00"
  "-0.004", 2, :floor                    => "-0.01"
  "0.004", 2, :ceiling                   => "0.01"
  "2.5", 0, :half_even                   => "2"
  "3.5", 0, :half_even                   => "4"
  "-0.5", 0, :half_even                  => "0"
  "1200", 0, :half_even                  => "1200"
  "1.2e-7", 8, :half_even                => "0.00000012"
  "1.2e-7", 10, :half_even               => "0.0000001200"
  "0.1", 20, :half_even                  => "0.10000000000000000000"
  "1.5e21", 2, :half_even                => "1500000000000000000000.00"
  "1e21 - 0.01", 2, :half_even           => "999999999999999999999.99"
  "1e21 - 0.01", 1, :half_even           => "1000000000000000000000.0"
  "2.665 + 1e-1000000000", 2, :half_even => "2.67"
  "-1e-1000000000", 2, :floor            => "-0.01"
}

test "a value and its rounded text still keep no scale" {
  expect "{number("19.9").rounded(:places(2), 64)}" == "19.9"
  expect number("19.9").rounded_text(4, 64) == "19.9"
}

test "fixed places are rounded half to even unless the caller says otherwise" {
  texts = ["2.5", "3.5", "2.4", "2.6", "-2.5"].map(text => number(text).fixed_text(0, 1))
  expect texts == ["2", "4", "2", "3", "-2"]
}

test "every digit of the text counts against the budget, and nothing else does" {
  expect number("-19.99").fixed_text(16, 1) == "-19.9900000000000000"
  expect number("-19.99").fixed_text(17, 1) fails :over_budget(1)
  expect number("0").fixed_text(18, 1) fails :over_budget(1)
  expect number("0").fixed_text(0, 0) fails :over_budget(0)

  // Only the rounding decides whether this has a nineteenth digit.
  expect sum_of("1e16 - 0.001").fixed_text(2, 1, :down) == "9999999999999999.99"
  expect sum_of("1e16 - 0.001").fixed_text(2, 1, :up) fails :over_budget(1)
}

test "a huge value, or a huge number of places, is refused" {
  expect fixed("1e1000000000", 2, :half_even) fails :over_budget(64)
  expect fixed("1e1000000000 - 1", 0, :down) fails :over_budget(64)
  expect fixed(
    each("0", "1", "1e-1000000000"),
    each(1_000_000_000, Int.max_value()),
    :up,
  ) fails :over_budget(64)
  expect number("5e1800000000000000017").fixed_text(Int.max_value(), max_limit) fails :over_budget(
    _
  )
  expect fixed("5e1800000000000000017 + 0.5", 0, :down) fails :over_budget(64)
}

// Writes out every digit, and then keeps the whole part and the places that were asked for.
fn model_fixed_text(exact: Integer, places: Int, rounding: Round) -> Text {
  wanted = model_rounded(exact, ten_to(0), :places(places), rounding)
  digits = wanted.abs().decimal().pad_start(scale + 1, '0')
  (whole, fraction) = (digits[..digits.size - scale], digits[digits.size - scale..])
  sign = if wanted.sign() < 0 { "-" } else { "" }
  if places == 0 { "{sign}{whole}" } else { "{sign}{whole}.{fraction[..places]}" }
}

// Expects the model's text from just the budget that its digits need, and a refusal from less.
fn expect_model_text(value: SparseDecimal, places: Int, rounding: Round) {
  wanted = model_fixed_text(expanded(value), places, rounding)
  needed = wanted.bytes.count(byte => byte.is_digit()).ceil_div(18)
  expect value.fixed_text(places, ample, rounding) == wanted
  expect value.fixed_text(places, needed, rounding) == wanted
  expect value.fixed_text(places, needed - 1, rounding) fails :over_budget(_)
  expect number(wanted) == value.rounded(:places(places), ample, rounding)
}

test "text to each number of places agrees with the model" (seed: u64, rounding: Round) {
  var rng = random.new(seed)
  value = random_value(edit rng, 4)
  for places in 0..=60 { expect_model_text(value, places, rounding) }
}

test "ties, carries and zeros agree with the model at each edge of the short path" {
  coefficient = each(
    "1",
    "-5",
    "15",
    "-25",
    "949",
    "-995",
    "9".repeat(17),
    "-{"9".repeat(18)}",
    "{"9".repeat(18)}5",
  )
  for exponent in -33..=31 {
    value = number("{coefficient}e{exponent}")
    for places in 0..=31 {
      expect_model_text(value, places, Round.all[(exponent + places).floor_mod(7)])
    }
  }
}

test "prices agree with the model in each mode" (mills: i32, rounding: Round) {
  for places in 0..=4 { expect_model_text(number("{mills}e-3"), places, rounding) }
}
