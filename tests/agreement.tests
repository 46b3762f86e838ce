// Compares each call's answer or refusal with that of the plain version, in plain/. It has no
// shortcuts and works only on lists of blocks. Unlike the model, it can take huge exponents.
import random
import ../sparsedecimal { Refusal, SparseDecimal }
import ../src/blocks { Block, negation, sign_of }
import ../src/order
import ../src/packed { Packed }
import ../src/sums
import ./model { ample, from_columns, number, random_column, random_value, sum_of }
import ./numerals { damaged_numeral, loosely_spaced_sum, random_numeral, random_sum, samples }
import ./plain/exponents
import ./plain/multiples
import ./plain/parsing
import ./plain/printing
import ./plain/products
import ./plain/rounding

type Outcome<T> = answered(T) | refused(Refusal)

fn outcome<T>(call: fn() -> T fails Refusal) -> Outcome<T> {
  answer = call() catch refusal { return :refused(refusal) }
  :answered(answer)
}

// It panics unless the value is packed in the one way that its blocks should be.
fn blocks_of(value: SparseDecimal) -> List<Block> {
  blocks = value.packed.blocks()
  if Packed.of(blocks) != value.packed { panic("a value is packed wrongly") }
  blocks
}

fn expect_same_reading(text: Str, budget: Size) {
  expect outcome(() => blocks_of(SparseDecimal.parse(text, budget)))
    == outcome(() => parsing.parse(text, budget))
  expect outcome(() => blocks_of(SparseDecimal.parse_sum(text, budget)))
    == outcome(() => parsing.parse_sum(text, budget))
}

fn plain_rounded_text(blocks: [Block], digits: Int, budget: Size, mode: Round) -> Text {
  rounded = rounding.round_to_digits(blocks, digits, mode)
  if exponents.significant_digit_count(rounded) > budget * 18 { fail Refusal.over_budget(budget) }
  printing.numeral(rounded)
}

fn expect_same_text(value: SparseDecimal, digits: Int, budget: Size, mode: Round) {
  blocks = blocks_of(value)
  expect "{value}" == printing.exact_text(blocks)
  expect outcome(() => value.rounded_text(digits, budget, mode))
    == outcome(() => plain_rounded_text(blocks, digits, budget, mode))
}

fn expect_same_arithmetic(left: SparseDecimal, right: SparseDecimal, budget: Size) {
  (ours, theirs) = (blocks_of(left), blocks_of(right))
  expect left.block_count() == ours.size and left.sign() == sign_of(ours)
  expect blocks_of(left.negated()) == negation(ours)
  expect left.compare(right) == order.compare(ours, theirs)
  expect (left == right) == (ours == theirs)
  expect outcome(() => blocks_of(left.plus(right, budget)))
    == outcome(() => sums.merged_sum(ours, theirs, 1, budget))
  expect outcome(() => blocks_of(left.minus(right, budget)))
    == outcome(() => sums.merged_sum(ours, theirs, -1, budget))
  expect outcome(() => blocks_of(left.times(right, budget)))
    == outcome(() => products.product(ours, theirs, budget))
}

fn expect_same_multiple(value: SparseDecimal, divisor: SparseDecimal, max_digits: Size) {
  expect outcome(() => value.is_multiple_of(divisor, max_digits))
    == outcome(() => multiples.is_multiple(blocks_of(value), blocks_of(divisor), max_digits))
}

fn random_budget(edit rng: random.Rng) -> Size {
  if rng.below(3) == 0 { rng.below(6) } else { 64 }
}

fn random_operand(edit rng: random.Rng) -> SparseDecimal {
  if rng.below(6) == 0 { return random_value(edit rng, 3) }
  text = random_sum(edit rng, if rng.below(6) == 0 { 8 } else { 1 })
  sum_of(text) catch :out_of_range { SparseDecimal.zero() }
}

test "each sample reads and prints as in the plain version" {
  for text in samples {
    for budget in 0..4 {
      expect_same_reading(text, budget)
      for digits in [1, 2, 15, 17, 18, 19, 36] {
        for mode in Round.all { expect_same_text(number(text), digits, budget, mode) }
      }
    }
  }
}

test "each pair of samples gives the plain version's answers" {
  values = samples.map(text => number(text))
  for left in values {
    for right in values {
      for budget in 0..5 { expect_same_arithmetic(left, right, budget) }
      for max_digits in [0, 2, 100] { expect_same_multiple(left, right, max_digits) }
    }
  }
}

test "generated text reads as in the plain version" (seed: u64) {
  var rng = random.new(seed)
  for _ in 0..30 {
    expect_same_reading(random_numeral(edit rng), random_budget(edit rng))
    expect_same_reading(damaged_numeral(edit rng), random_budget(edit rng))
    expect_same_reading(random_sum(edit rng, 4), random_budget(edit rng))
    expect_same_reading(loosely_spaced_sum(edit rng), random_budget(edit rng))
  }
}

test "generated values print as in the plain version" (seed: u64, mode: Round) {
  var rng = random.new(seed)
  for _ in 0..30 {
    expect_same_text(random_operand(edit rng), 1 + rng.below(24), random_budget(edit rng), mode)
  }
}

test "generated pairs give the plain version's answers" (seed: u64) {
  var rng = random.new(seed)
  for _ in 0..20 {
    (left, right) = (random_operand(edit rng), random_operand(edit rng))
    expect_same_arithmetic(left, right, random_budget(edit rng))
    expect_same_multiple(left, right, rng.below(120))

    // These are equal or nearly so in their highest blocks, and the product is often a multiple.
    near = left.plus(right, ample) catch :out_of_range { continue }
    expect_same_arithmetic(near, left, ample)
    product = near.times(right, ample) catch :out_of_range { continue }
    expect_same_multiple(product, right, 200)
  }
}

test "a running total goes as in the plain version" (seed: u64) {
  var rng = random.new(seed), total = SparseDecimal.zero(), plain = List<Block>()
  for _ in 0..60 {
    if rng.below(20) == 0 {
      total = random_operand(edit rng)
      plain = blocks_of(total)
    }

    (addend, budget) = (random_operand(edit rng), random_budget(edit rng))
    expect outcome(() => total.add(addend, budget))
      == outcome(() => { plain = sums.merged_sum(plain, blocks_of(addend), 1, budget) })
    expect blocks_of(total) == plain
  }
}

test "a total with no gaps at its point goes as in the plain version" (seed: u64) {
  var rng = random.new(seed), total = SparseDecimal.zero(), plain = List<Block>()
  for _ in 0..60 {
    if rng.below(10) == 0 {
      total = from_columns(List.filled_by(8, i => (i - 4, random_column(edit rng))))
      plain = blocks_of(total)
    }

    addend = random_value(edit rng, 3)
    budget = if rng.below(8) == 0 { max(plain.size - rng.below(2), 0) } else { ample }
    expect outcome(() => total.add(addend, budget))
      == outcome(() => { plain = sums.merged_sum(plain, blocks_of(addend), 1, budget) })
    expect blocks_of(total) == plain
  }
}

test "sorting gives the plain comparison's order" (seed: u64) {
  var rng = random.new(seed), values = samples.map(text => number(text))
  for _ in 0..rng.below(60) {
    // A sum often differs from its larger term only in digits that the sort's key leaves out.
    other = if rng.below(2) == 0 { SparseDecimal.zero() } else { values[rng.below(values.size)] }
    values.push(random_operand(edit rng).plus(other, ample) catch :out_of_range { other })
  }

  var plain = values.map(blocks_of)
  plain.sort_with((a, b) => order.compare(a, b) < 0)
  SparseDecimal.sort(edit values)
  expect values.map(blocks_of) == plain
}
