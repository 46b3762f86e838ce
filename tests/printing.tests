import random
import ../sparsedecimal { SparseDecimal }
import ./model { expect_exact_budget, random_value, sum_of }

fn reprinted(text: Str) -> Text { "{sum_of(text)}" }

test reprinted {
  "-0.00"                                => "0"
  "19.990"                               => "19.99"
  "-0.75"                                => "-0.75"
  "1e20"                                 => "100000000000000000000"
  "1e21"                                 => "1e21"
  "15e-7"                                => "0.0000015"
  "15e-8"                                => "1.5e-7"
  "999999999999999999"                   => "999999999999999999"
  "-12.5e1000000000"                     => "-1.25e1000000001"
  "1e1000000000 - 1"                     => "1e1000000000 - 1"
  "1e-1000000000 - 1e1000000000 + 7"     => "-1e1000000000 + 7 + 1e-1000000000"
  "999999999999999999999999999999999999" => "1e36 - 1"
}

test "a value's text reads back as that value" (seed: u64) {
  var rng = random.new(seed)
  for _ in 0..20 {
    value = random_value(edit rng)
    expect sum_of("{value}") == value
    expect_exact_budget(budget => SparseDecimal.parse_sum("{value}", budget))
    expect "{value}".size <= max(44 * value.block_count(), 1)
  }
}
