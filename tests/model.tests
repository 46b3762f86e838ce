// The model that the package is compared with. It writes out every digit of a value, as a
// big integer that counts units of 10^-scale.
import big { Integer }
import random
import ../sparsedecimal { Precision, Refusal, SparseDecimal }
import ../src/blocks { Builder }

pub const scale = 180

// A budget that no test reaches by accident.
pub const ample = 100_000

const half = 500_000_000_000_000_000

// Carries, ties and cancellations need these columns, which chance alone would rarely pick.
const awkward_columns = [
  0,
  1,
  2,
  5,
  15,
  half / 5,
  half - 1,
  half,
  half,
  half,
  half + 1,
  2 * half - 1,
  2 * half,
]

pub fn number(text: Str) -> SparseDecimal { SparseDecimal.parse(text, ample) }

pub fn sum_of(text: Str) -> SparseDecimal { SparseDecimal.parse_sum(text, ample) }

pub fn ten_to(exponent: Int) -> Integer { Integer.from_int(10).pow(exponent) }

pub fn units(digits: Int, position: Int) -> Integer {
  ten_to(18 * position + scale).mul_int(digits)
}

// Returns every digit of a value. It panics unless the value is in its one permitted form, so each
// comparison with the model checks that too.
pub fn expanded(value: SparseDecimal) -> Integer {
  var total = Integer.from_int(0)
  for i, block in value.packed.blocks() {
    if block.digits == 0 { panic("an empty block is stored") }
    if value.packed.blocks().get(i + 1) is some(above) {
      if above.position <= block.position { panic("blocks are out of order") }
      is_tie = block.digits.abs() == half and above.position == block.position + 1
      if is_tie and above.digits % 2 != 0 { panic("half the base is under an odd block") }
    }

    total = total.add(units(block.digits, block.position))
  }

  total
}

// Rounds a fraction of units once. The precision mustn't keep any digit below the unit.
pub fn model_rounded(
  numerator: Integer,
  denominator: Integer,
  precision: Precision,
  rounding: Round,
) -> Integer {
  if numerator.is_zero() { return numerator }
  whole = numerator.div_rounded(denominator, :down) else panic("the denominator isn't 0")
  unit = ten_to(match precision {
    :places(count) => scale - count
    :digits(count) => whole.abs().decimal().size - count
  })

  (numerator.div_rounded(denominator.mul(unit), rounding) else never).mul(unit)
}

pub fn random_column(edit rng: random.Rng) -> Int {
  size = if rng.below(3) == 0 {
    rng.below(2 * half)
  } else {
    awkward_columns[rng.below(awkward_columns.size)]
  }

  if rng.below(2) == 0 { size } else { -size }
}

// Returns up to `most` pairs of a position and a column, close enough for two values to overlap.
pub fn random_columns(edit rng: random.Rng, most: Int = 6) -> List<(Int, Int)> {
  var columns = List<(Int, Int)>(), position = rng.below(3) - 3
  for _ in 0..rng.below(most + 1) {
    columns.push((position, random_column(edit rng)))
    position += if rng.below(4) == 0 { 2 + rng.below(2) } else { 1 }
  }

  columns
}

pub fn from_columns(columns: [(Int, Int)], budget: Size = ample) -> SparseDecimal {
  var builder = Builder.new(budget, 0)
  for (position, column) in columns { builder.push(position, column) }
  SparseDecimal.from_builder(builder)
}

pub fn random_value(edit rng: random.Rng, most: Int = 6) -> SparseDecimal {
  from_columns(random_columns(edit rng, most))
}

// Returns a value that isn't 0. Twos and fives make quotients that end, and so make ties.
pub fn random_divisor(edit rng: random.Rng) -> SparseDecimal {
  coefficient = match rng.below(4) {
    0 => Integer.from_int([2, 5][rng.below(2)]).pow(rng.below(1 << rng.below(7)))
    1 => Integer.from_int(1 + rng.below(9 * Int(10).pow(rng.below(19))))
    2 => ten_to(1 + rng.below(40)).add_int([-1, 1][rng.below(2)])
    else => {
      value = random_value(edit rng, 4)
      return if value.is_zero() { number("3") } else { value }
    }
  }

  number("{["", "-"][rng.below(2)]}{coefficient}e{rng.below(60) - 40}")
}

// Expects an operation to succeed with just the blocks that its result has, and not with fewer.
pub fn expect_exact_budget(operation: fn(Size) -> SparseDecimal fails Refusal) {
  value = operation(ample)
  needed = value.block_count()
  expect operation(needed) == value
  if needed > 0 { expect operation(needed - 1) fails :over_budget(_) }
}
