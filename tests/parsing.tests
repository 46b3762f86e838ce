import random
import ../sparsedecimal { Refusal, SparseDecimal }
import ./model { ample, expanded, expect_exact_budget, number, random_value, scale, sum_of }

test "a value reads the same wherever its point is, and however it's padded" (seed: u64) {
  var rng = random.new(seed)
  for _ in 0..10 {
    value = random_value(edit rng)
    padding = rng.below(40)
    digits = "0".repeat(rng.below(40)) + expanded(value).abs().decimal() + "0".repeat(padding)
    point = rng.below(digits.size + 1)
    sign = if value.sign() < 0 { "-" } else { "" }
    text = "{sign}{digits[..point]}.{digits[point..]}e{digits.size - point - padding - scale}"
    expect number(text) == value
    expect_exact_budget(budget => SparseDecimal.parse(text, budget))
  }
}

test "each spelling of a number is the same value" {
  text = each("1500", "+1500.", "001500.000", "1.5e3", ".15E+4", "15000e-0000000000000000000000001")
  expect number(text) == SparseDecimal.from_int(1500, 1)
}

test "zero needs no blocks, whatever its sign and exponent" {
  text = each("0", "-0", "0.000", "0e1000000000", "-0.0e-99999999999999999999999")
  expect SparseDecimal.parse(text, 0) == SparseDecimal.zero()
}

test "gaps of zeros or nines need no blocks" {
  expect number("1e1000000000").block_count() == 1
  expect SparseDecimal.parse("1{"0".repeat(5000)}1", 2).block_count() == 2
  expect SparseDecimal.parse("9".repeat(5000), 2).block_count() == 2
}

test "text that isn't a numeral is refused at its first bad byte" {
  (text, offset) = each(
    ("", 0),
    ("-", 1),
    (".", 1),
    ("e5", 0),
    ("1e", 2),
    ("1e+", 3),
    ("1.2.3", 3),
    (" 1", 0),
    ("1 ", 1),
    ("--1", 1),
    ("1e1.5", 3),
    ("1_000", 1),
    ("NaN", 0),
    ("1é", 1),
    ("1 + 2", 1),
  )

  expect number(text) fails Refusal.malformed(offset)
}

test "exponents are accepted to the ends of the range, and refused past them" {
  expect number("5e1800000000000000017").block_count() == 1
  expect number("1000e-1800000000000000003") == number("1e-1800000000000000000")
  text = each(
    "6e1800000000000000017",
    "1e-1800000000000000001",
    "1e9223372036854775807",
    "1e-9223372036854775808",
    "0.1e99999999999999999999999",
  )

  expect number(text) fails :out_of_range
}

test "n significant digits fit in n / 18 + 3 blocks, wherever the point is" {
  for count in 1..=60 {
    for exponent in -18..=0 {
      // Sevens carry into a block above their highest.
      expect SparseDecimal.parse("{"7".repeat(count)}e{exponent}", count / 18 + 3) succeeds
    }
  }
}

test "a written exponent beyond 3.6e18 is out of range, whatever comes after it" {
  (most, beyond) = ("1e3600000000000000000", "1e3600000000000000001")
  expect sum_of("{most} - {most}").is_zero()
  expect sum_of("{beyond} - {beyond}") fails :out_of_range
  expect number("{most}x") fails :malformed(21)
  expect number("{beyond}x") fails :out_of_range
}

test "a joining sign may have several spaces, and a numeral's own signs need none" {
  (text, wanted) = each(
    ("1e-5 + 1e+5", "100000.00001"),
    ("1 - -2", "3"),
    ("10 - 20", "-10"),
    ("1  +  2", "3"),
    ("0.1 + 0.2 - -0.7", "1"),
  )

  expect "{sum_of(text)}" == wanted
}

test "terms that overlap are added up" (seed: u64) {
  var rng = random.new(seed), total = SparseDecimal.zero(), text = "0"
  for _ in 0..40 {
    value = random_value(edit rng)
    total.add(value, ample)
    text.add(" + {value}")
  }

  expect SparseDecimal.parse_sum(text, total.block_count()) == total
}

test "a sum with a missing term or operator is refused" {
  (text, offset) = each(("", 0), ("1 ", 2), ("1 +", 3), ("1 2", 2), ("1 * 2", 2), ("1 + 2 ", 6))
  expect sum_of(text) fails Refusal.malformed(offset)
}

test "a date, a range or any other sum that lacks a space beside its sign is refused" {
  (text, offset) = each(
    ("2027-01-09", 4),
    ("10-20", 2),
    ("555-1234", 3),
    ("1--1", 1),
    ("1+ 2", 1),
    ("1e5-1", 3),
    ("1 -2", 3),
    ("1 +2", 3),
    ("1 + 2-3", 5),
    ("1e-1000000000-1e1000000000+7", 13),
  )

  expect sum_of(text) fails Refusal.malformed(offset)
}

test "a sum with a tab, or with a space before it, is refused" {
  (text, offset) = each(("1\t+ 2", 1), ("1 +\t2", 3), (" 1 + 2", 0))
  expect sum_of(text) fails Refusal.malformed(offset)
}
