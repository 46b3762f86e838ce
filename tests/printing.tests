import random
import ../sparsedecimal { Refusal, SparseDecimal }
import ./model { ample, expect_exact_budget, random_value, sum_of }

fn reprinted(text: Str) -> Text { "{sum_of(text)}" }

test reprinted {
  "-0.00"                                => "0"
  "19.990"                               => "19.99"
  "-0.75"                                => "-0.75"
  "1e20"                                 => "100000000000000000000"
  "1e21"                                 => "1e21"
  "15e-7"                                => "0.0000015"
  "15e-8"                                => "1.5e-7"
  "999999999999999999"                   => "999999999999999999"
  "-12.5e1000000000"                     => "-1.25e1000000001"
  "1e1000000000 - 1"                     => "1e1000000000 - 1"
  "1e-1000000000 - 1e1000000000 + 7"     => "-1e1000000000 + 7 + 1e-1000000000"
  "1e-5 + 1e+5"                          => "100000.00001"
  "1 - -2"                               => "3"
  "10 - 20"                              => "-10"
  "1  +  2"                              => "3"
  "0.1 + 0.2 - -0.7"                     => "1"
  "999999999999999999999999999999999999" => "1e36 - 1"
}

test "a value's text reads back as that value" (seed: u64) {
  var rng = random.new(seed)
  for _ in 0..20 {
    value = random_value(edit rng)
    expect sum_of("{value}") == value
    expect_exact_budget(budget => SparseDecimal.parse_sum("{value}", budget))
    expect "{value}".size <= 1 + 48 * value.block_count()
  }
}

test "terms that overlap are added up" (seed: u64) {
  var rng = random.new(seed), total = SparseDecimal.zero(), text = "0"
  for _ in 0..40 {
    value = random_value(edit rng)
    total.add(value, ample)
    text.add(" + {value}")
  }

  expect SparseDecimal.parse_sum(text, total.block_count()) == total
}

test "a sum with a missing term or operator is refused" {
  (text, offset) = each(("", 0), ("1 ", 2), ("1 +", 3), ("1 2", 2), ("1 * 2", 2), ("1 + 2 ", 6))
  expect reprinted(text) fails Refusal.malformed(offset)
}

test "a date, a range or any other sum that lacks a space beside its sign is refused" {
  (text, offset) = each(
    ("2027-01-09", 4),
    ("10-20", 2),
    ("555-1234", 3),
    ("1--1", 1),
    ("1+ 2", 1),
    ("1e5-1", 3),
    ("1 -2", 3),
    ("1 +2", 3),
    ("1 + 2-3", 5),
    ("1e-1000000000-1e1000000000+7", 13),
  )

  expect reprinted(text) fails Refusal.malformed(offset)
}
