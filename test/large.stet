// Runs each operation on large values, checks the answers, and prints how long they took.
import sparsedecimal { SparseDecimal }

const budget = 2_000_000

fn check(title: Str, holds: fn() -> Bool fails sparsedecimal.Refusal) {
  start = Clock.monotonic()
  if not holds() { panic("wrong answer: {title}") }
  Console.print("{title}: {Clock.monotonic() - start}")
}

// Returns 1 + x + … + x^(count - 1), where x is 10^gap.
fn series(count: Int, gap: Int) -> SparseDecimal {
  var total = SparseDecimal.zero()
  for i in 0..count { total.add(SparseDecimal.parse("1e{i * gap}", 1), budget) }
  total
}

fn check_sparse_values() {
  value = series(1_000_000, 1_000_000_000_000)
  check("print and parse a million sparse blocks", () => {
    SparseDecimal.parse_sum("{value}", budget) == value
  })

  check("add, subtract and compare them", () => {
    value.plus(value, budget).minus(value, budget).compare(value) == 0
  })

  check("round them", () => value.rounded_text(3, 1, :up) == "1.01e999999000000000000")

  check("round them to a value that keeps all but one", () => {
    value.rounded(:places(-1), budget) == value.minus(SparseDecimal.from_int(1, 1), budget)
  })

  check("refuse to write them with 2 places", () => {
    _ = value.fixed_text(2, budget) catch :over_budget(_) { return true }
    false
  })

  check("divide them by 8", () => {
    eight = SparseDecimal.from_int(8, 1)
    value.divided_by(eight, :places(3), budget).times(eight, budget) == value
  })

  check("refuse their quotient by 7, with a budget of two million", () => {
    _ = value.divided_by(SparseDecimal.from_int(7, 1), :places(2), budget) catch :over_budget(_) {
      return true
    }

    false
  })

  // Each of the million terms leaves a remainder of 1.
  check("test them for a multiple of 99", () => {
    value.minus(SparseDecimal.from_int(1, 1), budget).is_multiple_of(SparseDecimal.from_int(99, 1))
  })

  check("take their remainder by 99", () => {
    value.remainder(SparseDecimal.from_int(99, 1), 1) == SparseDecimal.from_int(1, 1)
  })

  check("make them as a product of 1,000 blocks by 1,000", () => {
    series(1000, 1_000_000_000_000).times(series(1000, 1_000_000_000_000_000), budget) == value
  })

  // This would take minutes if the total gave back its spare room after every block.
  check("take them from a total one by one", () => {
    var total = copy value
    for i in reverse 0..1_000_000 {
      total.add(SparseDecimal.parse("-1e{i * 1_000_000_000_000}", 1), budget)
    }

    total.is_zero()
  })

  check("refuse their square", () => {
    _ = value.times(value, 1000) catch :over_budget(_) { return true }
    false
  })
}

fn check_dense_values() {
  long = "1.{"8573910246".repeat(1_000_000)}"
  check("parse and print ten million digits", () => "{SparseDecimal.parse(long, budget)}" == long)
  check("write them with as many places as a budget of two million allows", () => {
    SparseDecimal.parse(long, budget).fixed_text(18 * budget - 1, budget)
      == long.pad_end(18 * budget + 1, '0')
  })

  check("divide them by 100 digits, and take the remainder", () => {
    (value, divisor) = (
      SparseDecimal.parse(long, budget),
      SparseDecimal.parse("{"7".repeat(100)}e-10000000", budget),
    )
    whole = value.divided_by(divisor, :places(0), budget, :down)
    whole.times(divisor, budget).plus(value.remainder(divisor, budget), budget) == value
  })

  check("write a gap of 36 million nines", () => {
    nines = SparseDecimal.parse_sum("1e{18 * budget - 2} - 0.001", 2)
    nines.fixed_text(2, budget, :down) == "{"9".repeat(18 * budget - 2)}.99"
  })

  check("square 100,000 digits", () => {
    threes = SparseDecimal.parse("3".repeat(100_000), budget)
    square = SparseDecimal.parse("{"1".repeat(99_999)}0{"8".repeat(99_999)}9", budget)
    threes.times(threes, budget) == square
  })
}

fn check_column() {
  // These are a million different numbers, as 7919 has no factor in common with a million.
  var column = List.filled_by(1_000_000, i => SparseDecimal.parse("{i * 7919 % 1_000_000}e-3", 2))
  check("sort a million prices", () => {
    SparseDecimal.sort(edit column)
    column.size.all_below(i => column[i] == SparseDecimal.parse("{i}e-3", 2))
  })
}

// These inputs defeat the sort's key, the terms' usual order and the divisor's single word.
fn check_worst_cases() {
  check("sort 200,000 values that all have the same key", () => {
    var column = List.filled_by(200_000, i => near_huge(i * 7919 % 200_000))
    SparseDecimal.sort(edit column)
    column.size.all_below(i => column[i] == near_huge(i))
  })

  check("add up a million terms that fall, and then cancel", () => {
    terms = List.filled_by(500_000, i => "1e{(500_000 - i) * 1_000_000_000_000}")
    SparseDecimal.parse_sum("{terms.join(" + ")} - {terms.join(" - ")}", 0).is_zero()
  })

  // Each of the 10,000 terms leaves a remainder of 1.
  check("test 10,000 wide gaps against a divisor of 100 digits", () => {
    value = series(10_000, 100_000_000_000_000)
    divisor = SparseDecimal.parse("9".repeat(100), budget)
    exact = value.minus(SparseDecimal.from_int(10_000, 1), budget)
    exact.is_multiple_of(divisor) and not value.is_multiple_of(divisor)
  })

  check("take the remainder of 10,000 wide gaps by 100 digits", () => {
    divisor = SparseDecimal.parse("9".repeat(100), budget)
    series(10_000, 100_000_000_000_000).remainder(divisor, 1) == SparseDecimal.from_int(10_000, 1)
  })

  // This quotient's blocks are as far apart as they can be without a gap that's skipped.
  check("refuse a quotient by 100 digits, with a budget of 10,000", () => {
    (one, divisor) = (SparseDecimal.from_int(1, 1), SparseDecimal.parse("9".repeat(100), budget))
    _ = one.divided_by(divisor, :places(Int.max_value()), 10_000) catch :over_budget(_) {
      return true
    }

    false
  })
}

fn near_huge(offset: Int) -> SparseDecimal { SparseDecimal.parse_sum("1e1000000000 + {offset}", 2) }

fn main() {
  check_sparse_values()
  check_dense_values()
  check_column()
  check_worst_cases()
}
