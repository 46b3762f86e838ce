// Exact decimals that store only their occupied blocks of 18 digits, so that a short number such as
// 1e1000000000 - 1 takes little time and memory.
//
// Each call that could make a value grow takes a `budget`, which is the most blocks that its result
// may have. If the result needs more, the call fails and changes nothing.

pub module

import ./src/blocks { Amount, Builder, base, next_weight, weight }
import ./src/divisors
import ./src/multiples
import ./src/packed { Packed }
import ./src/parsing
import ./src/precision
import ./src/printing
import ./src/products
import ./src/quotients
import ./src/refusal
import ./src/remainders
import ./src/rounded_texts { fixed_text, rounded_text }
import ./src/rounded_values { rounded_value }
import ./src/sorting
import ./src/specs/divisibility { divides }
import ./src/specs/grammar { has_spaced_joins, is_plain_numeral, read_numeral, read_sum }
import ./src/specs/needs { is_due }
import ./src/specs/notation { numeral_of, whole_digits }
import ./src/specs/refusals { is_due_for_fixed_text, is_due_for_text, refusal_of }
import ./src/specs/rounding { rounded_ratio, rounded_to_places }
import ./src/specs/tens { product_of, significant_digits }
import ./src/sums
import ./src/totals

pub type Refusal = refusal.Refusal
pub type DigitCount = precision.DigitCount
pub type PlaceCount = precision.PlaceCount

// `:places(2)` is hundredths, `:places(-3)` is thousands, and `:digits(5)` is 5 significant digits.
pub type Precision = precision.Precision

// `==` compares values, however they were written, and a SparseDecimal can be the key of a Map.
pub type SparseDecimal { internal readonly packed: Packed }

SparseDecimal is Equal

// The number itself, for claims, as a count of units that are smaller than any digit.
pub spec fn SparseDecimal.value(self) -> Int { @packed.value() }

// What the number 1 is, in those units.
pub spec fn one() -> Int { weight(0) }

pub fn SparseDecimal.zero() -> SparseDecimal {
  claim result.value() == 0 and result.block_count() == 0
  claim never panics
  claim terminates

  SparseDecimal { packed: Packed.zero() }
}

pub fn SparseDecimal.from_int(number: Int, budget: Size) -> SparseDecimal fails Refusal {
  claim if succeeds { result.value() == number * one() }
  claim if succeeds { result.block_count() <= budget }
  claim if fails refusal { is_due(refusal, number * one(), budget) }
  claim never panics
  claim terminates

  proof next_weight(0)
  var builder = Builder.new(budget, 2, proof_only(Amount { value: number * one() }))
  builder.push(0, number % base)
  builder.push(1, number / base)
  SparseDecimal.from_builder(builder)
}

internal fn SparseDecimal.from_builder(take builder: Builder) -> SparseDecimal {
  SparseDecimal { packed: Packed.of(builder.finish()) }
}

// Reads a numeral such as 12, -0.5, .5, 5. or +1.25E-1000000000, with no spaces around it.
pub fn SparseDecimal.parse(text: Str, budget: Size) -> SparseDecimal fails Refusal {
  claim if succeeds { read_numeral(text.bytes) == :number(result.value()) }
  claim if succeeds { result.block_count() <= budget }
  claim if fails refusal { read_numeral(text.bytes).calls_for(refusal, budget) }
  claim never panics
  claim terminates

  SparseDecimal { packed: parsing.parse(text, budget) }
}

// Reads numerals that are joined by " + " or " - ", which is how a value prints. Each of those
// signs needs at least one space on each side, so 2027-01-09 is malformed. But "10 - 20" is -10, so
// use `parse` for a client's single numeral. The budget only applies to the total.
pub fn SparseDecimal.parse_sum(text: Str, budget: Size) -> SparseDecimal fails Refusal {
  claim if succeeds { read_sum(text.bytes) == :number(result.value()) }
  claim if succeeds { has_spaced_joins(text.bytes, 0) }
  claim if succeeds { result.block_count() <= budget }
  claim if fails refusal { read_sum(text.bytes).calls_for(refusal, budget) }
  claim never panics
  claim terminates

  proof if read_sum(text.bytes) is :number(_) {
    grammar.sums_have_spaced_joins(text.bytes, 0, 1, 0)
  }

  SparseDecimal { packed: Packed.of(parsing.parse_sum(text, budget)) }
}

// The smallest budget that this value fits in.
pub fn SparseDecimal.block_count(self) -> Size {
  claim result == needs.positions_of(@value()).size
  claim never panics
  claim terminates

  proof needs.needs_its_blocks(@packed.listed())
  @packed.block_count()
}

pub fn SparseDecimal.is_zero(self) -> Bool {
  claim result == (@value() == 0)
  claim never panics
  claim terminates

  @packed.is_zero()
}

// Returns -1, 0 or 1.
pub fn SparseDecimal.sign(self) -> Int {
  claim result == @value().sign()
  claim never panics
  claim terminates

  @packed.sign()
}

// The result has as many blocks as this value does, so it needs no budget.
pub fn SparseDecimal.negated(self) -> SparseDecimal {
  claim result.value() == -@value() and result.block_count() == @block_count()
  claim never panics
  claim terminates

  SparseDecimal { packed: @packed.negated() }
}

// Returns -1, 0 or 1 as this value is less than, equal to or greater than the other.
pub inline fn SparseDecimal.compare(self, other: SparseDecimal) -> Int {
  claim result == (@value() - other.value()).sign()
  claim (result == 0) == (self == other)
  claim never panics
  claim terminates

  @packed.compare(other.packed)
}

// Puts values in rising order. It's about three times as quick as `sort_with` on a long list of
// shuffled prices, and about as quick on one of huge, tiny or very close values.
pub fn SparseDecimal.sort(edit values: [SparseDecimal]) {
  claim is_permutation(values, old values)
  claim every i in 1..values.size { values[i - 1].value() <= values[i].value() }
  claim never panics
  claim terminates

  prove every a in values {
    every b in values {
      if a.value() <= b.value() { a.packed.sort_key() <= b.packed.sort_key() }
    }
  } by {
    packed.keys_are_in_order(a.packed, b.packed)
  }

  sorting.sort(edit values, value => value.packed.sort_key(), (a, b) => a.compare(b) < 0)
}

pub fn SparseDecimal.plus(self, other: SparseDecimal, budget: Size) -> SparseDecimal fails Refusal {
  claim if succeeds { result.value() == @value() + other.value() }
  claim if succeeds { result.block_count() <= budget }
  claim if fails refusal { is_due(refusal, @value() + other.value(), budget) }
  claim never panics
  claim terminates

  SparseDecimal { packed: sums.sum(@packed, other.packed, 1, budget) }
}

pub fn SparseDecimal.minus(self, other: SparseDecimal, budget: Size) -> SparseDecimal
    fails Refusal {
  claim if succeeds { result.value() == @value() - other.value() }
  claim if succeeds { result.block_count() <= budget }
  claim if fails refusal { is_due(refusal, @value() - other.value(), budget) }
  claim never panics
  claim terminates

  SparseDecimal { packed: sums.sum(@packed, other.packed, -1, budget) }
}

// Like `plus`, but changes this value. It's quicker for a running total that has many blocks,
// though an addition that gains or loses a block has to move those above it.
pub fn SparseDecimal.add(edit self, other: SparseDecimal, budget: Size) fails Refusal {
  claim if succeeds { @value() == (old self).value() + other.value() }
  claim if succeeds { @block_count() <= budget } else { self == old self }
  claim if fails refusal { is_due(refusal, (old self).value() + other.value(), budget) }
  claim never panics
  claim terminates

  totals.add_to(edit @packed, other.packed, budget)
}

// Takes time in proportion to the two block counts multiplied together, at worst.
pub fn SparseDecimal.times(self, other: SparseDecimal, budget: Size) -> SparseDecimal
    fails Refusal {
  claim if succeeds { result.value() * one() == @value() * other.value() }
  claim if succeeds { result.block_count() <= budget }
  claim if fails refusal { is_due(refusal, product_of(@value(), other.value()), budget) }
  claim never panics
  claim terminates

  SparseDecimal { packed: products.product(@packed, other.packed, budget) }
}

// The exact quotient, rounded once. The divisor is limited as in `is_multiple_of`, and can't be
// zero. Only the result counts against the budget, so any precision is safe.
pub fn SparseDecimal.divided_by(
  self,
  divisor: SparseDecimal,
  precision: Precision,
  budget: Size,
  rounding: Round = :half_even,
  max_digits: Size = 100,
) -> SparseDecimal fails Refusal {
  spec fault = refusal_of(divisor.value(), max_digits)
  spec wanted = rounded_ratio(@value() * one(), divisor.value(), precision, rounding)

  claim if fault is some(due) { fails refusal and refusal == due }
  claim if succeeds { result.value() == wanted }
  claim if succeeds { result.block_count() <= budget }
  claim if fails refusal and fault is none { is_due(refusal, wanted, budget) }
  claim never panics except ["deep recursion"]
  claim terminates

  SparseDecimal {
    packed: quotients.quotient(@packed, divisor.packed, precision, budget, rounding, max_digits),
  }
}

// What's left after taking out the divisor a whole number of times, as in SQL. It's zero or has
// this value's sign. The divisor is limited as in `is_multiple_of`, and can't be zero.
pub fn SparseDecimal.remainder(
  self,
  divisor: SparseDecimal,
  budget: Size,
  max_digits: Size = 100,
) -> SparseDecimal fails Refusal {
  spec fault = refusal_of(divisor.value(), max_digits)

  claim if fault is some(due) { fails refusal and refusal == due }
  claim if succeeds { result.value() == @value() % divisor.value() }
  claim if succeeds { result.block_count() <= budget }
  claim if fails refusal and fault is none { is_due(refusal, @value() % divisor.value(), budget) }
  claim never panics except [divisors.divisor_is_terabytes_long, "deep recursion"]
  claim terminates

  SparseDecimal { packed: remainders.remainder(@packed, divisor.packed, budget, max_digits) }
}

// Whether this value is a whole number times the divisor. Only zero is a multiple of zero.
//
// The divisor may have any exponent, but its own digits are written out. So it's refused if it has
// more than `max_digits` significant digits, counting those in its gaps. Time grows with the square
// of those digits, so keep that limit small for a divisor that you don't trust.
pub fn SparseDecimal.is_multiple_of(self, divisor: SparseDecimal, max_digits: Size = 100) -> Bool
    fails Refusal {
  claim if succeeds { result == divides(divisor.value(), @value()) }
  claim fails == (significant_digits(divisor.value()) > max_digits)
  claim if fails refusal { refusal == :long_divisor(max_digits) }
  claim never panics except [divisors.divisor_is_terabytes_long, "deep recursion"]
  claim terminates

  multiples.is_multiple(@packed, divisor.packed, max_digits)
}

// Rounds once. Gaps among the digits that are kept stay gaps, so any precision is safe.
pub fn SparseDecimal.rounded(
  self,
  precision: Precision,
  budget: Size,
  rounding: Round = :half_even,
) -> SparseDecimal fails Refusal {
  spec wanted = rounded_ratio(@value(), 1, precision, rounding)

  claim if succeeds { result.value() == wanted }
  claim if succeeds { result.block_count() <= budget }
  claim if fails refusal { is_due(refusal, wanted, budget) }
  claim never panics
  claim terminates

  SparseDecimal { packed: rounded_value(@packed, precision, budget, rounding) }
}

// Rounds to at most `digits` significant digits, and writes one numeral with no trailing zeros.
// Each 18 significant digits of that text count as a block, so even a huge `digits` is safe.
pub fn SparseDecimal.rounded_text(
  self,
  digits: DigitCount,
  budget: Size,
  rounding: Round = :half_even,
) -> Text fails Refusal {
  spec wanted = rounded_ratio(@value(), 1, :digits(digits), rounding)

  claim if succeeds {
    read_numeral(result.bytes) == :number(wanted) and result.bytes == numeral_of(wanted)
  }

  claim if succeeds {
    significant_digits(wanted) <= 18 * budget and result.size <= 18 * budget + 23
  }

  claim if fails refusal { is_due_for_text(refusal, wanted, budget) }
  claim never panics
  claim terminates

  proof if notation.is_writable(wanted) { notation.numeral_is_right(wanted) }
  rounded_text(@packed, digits, budget, rounding)
}

// Rounds to `places` decimal places, and writes a plain numeral with just that many, such as 19.90.
// Each 18 digits of that text count as a block, zeros included, so a huge value or `places` is
// safe.
pub fn SparseDecimal.fixed_text(
  self,
  places: PlaceCount,
  budget: Size,
  rounding: Round = :half_even,
) -> Text fails Refusal {
  spec wanted = rounded_ratio(@value(), 1, :places(places), rounding)
  spec digits = whole_digits(wanted) + places

  claim if succeeds { is_plain_numeral(result.bytes, places) }
  claim if succeeds { read_numeral(result.bytes) == :number(wanted) }
  claim if succeeds { (result.bytes.get(0) == '-') == (wanted < 0) }
  claim if succeeds {
    digits <= 18 * budget and result.size == Int(wanted < 0) + digits + Int(places > 0)
  }

  claim if fails refusal { is_due_for_fixed_text(refusal, wanted, places, budget) }
  claim never panics
  claim terminates

  proof rounded_to_places(@value(), places, rounding)
  proof notation.fixed_numeral_is_right(wanted, places)
  fixed_text(@packed, places, budget, rounding)
}

// A value prints exactly, and as a sum if it has gaps, such as "1e1000000000 - 0.25".
pub SparseDecimal is Shown {
  fn text(self) -> Text {
    claim read_sum(result.bytes) == :number(@value())
    claim result.size <= 44 * max(@block_count(), 1)
    claim never panics
    claim terminates

    proof packed.is_well_listed(@packed)
    proof notation.sum_is_right(@packed.listed())
    printing.exact_text(@packed)
  }
}
