// The claims limit how many blocks a value has. These tests measure the memory that it holds.
import random
import runtime
import tasks
import ../sparsedecimal { Precision, Refusal, SparseDecimal }
import ./model { ample, from_columns, number, random_column, sum_of }

// The runtime counts memory a few KB at a time, so each measure is of this many values.
const copies = 200
const counting_slack = 4096

// A total may have spare room, so that `add` seldom has to move it.
const total_room = 4 * 16

fn memory_left() -> Int {
  runtime.read(:memory_left) else panic("the task has a memory limit")
}

// Expects what `make` returns to hold no more than README.md says, with `room` for each block.
fn expect_compact(make: fn() -> SparseDecimal fails Refusal, room: Int = 16) {
  (held, block_count) = tasks.isolated(limits: tasks.Limits { memory: 1 << 30 }, () => {
    var kept = List.filled(copies, SparseDecimal.zero())
    before = memory_left()
    for edit value in kept { value = make() }
    (before - memory_left(), kept[0].block_count())
  })

  // The allocator rounds a request up by less than half.
  expect held <= copies * (32 + room * block_count) * 3 / 2 + counting_slack
}

// Returns a value with this many blocks, which all have gaps between them.
fn sparse(count: Int) -> SparseDecimal {
  sum_of(List.filled_by(count, i => "1e{i * 1_000_000}").join(" + "))
}

test "the tiny value that's left of a sum holds none of the huge one's memory" {
  (huge, tiny) = (sparse(100), number("3e-1000000000"))
  expect_compact(() => huge.plus(tiny, ample).minus(huge, ample))
}

test "nor does a total that the huge one has been taken from" {
  (huge, tiny) = (sparse(100), number("3e-1000000000"))
  expect_compact(() => {
    var total = huge.plus(tiny, ample)
    total.add(huge.negated(), ample)
    total
  })
}

test "a numeral's zeros take no memory" { expect_compact(() => number("1{"0".repeat(1800)}")) }

// Returns a value with up to `most` blocks, some of which have gaps between them.
fn random_long(edit rng: random.Rng, most: Int) -> SparseDecimal {
  var position = rng.below(100) - 50
  from_columns(List.filled_by(rng.below(most + 1), _ => {
    position += 1 + rng.below(2)
    (position, random_column(edit rng))
  }))
}

test "each call's result holds memory for its own blocks, however many cancel" (seed: u64) {
  var rng = random.new(seed)
  (shared, rest) = (random_long(edit rng, 40), random_long(edit rng, 1 << rng.below(6)))
  both = shared.plus(rest, ample)
  (opposite, terms) = (shared.negated(), "{both} + {shared.negated()}")
  padding = "0".repeat(rng.below(500))
  (whole, numeral) = (Int.wrap(seed), "{padding}{seed}{padding}.{padding}e{rng.below(400)}")

  expect_compact(() => SparseDecimal.from_int(whole, ample))
  expect_compact(() => SparseDecimal.parse(numeral, ample))
  expect_compact(() => sum_of(terms))
  expect_compact(() => both.plus(opposite, ample))
  expect_compact(() => both.minus(shared, ample))
  expect_compact(() => both.negated())
}

test "a product holds memory for its own blocks, however many cancel" {
  // (1 + x + … + x^(count - 1)) * (x - 1) is x^count - 1.
  (series, factor) = (sparse(each(1, 3, 40)), SparseDecimal.parse_sum("1e1000000 - 1", 2))
  expect_compact(() => series.times(factor, ample))

  // A factor of one block takes another path.
  expect_compact(() => series.times(number("3"), ample))
}

test "a running total holds memory for the blocks that it has now" (seed: u64) {
  var rng = random.new(seed)
  terms = List.filled_by(1 + rng.below(12), _ => random_long(edit rng, 8))
  removed = terms[rng.below(terms.size)..].map(term => term.negated())
  expect_compact(() => {
    var total = SparseDecimal.zero()
    for term in terms + removed { total.add(term, ample) }
    total
  }, room: total_room)
}

test "a rounded value, a quotient and a remainder hold none of a long operand's memory" {
  (value, divisor) = (sparse(100), number("7e200"))
  expect_compact(() => value.rounded(:digits(40), ample))
  expect_compact(() => value.divided_by(divisor, :digits(40), ample))
  expect_compact(() => value.remainder(divisor, ample))
}

test "a quotient that would fill a gap is refused in little memory" {
  (dividend, divisor) = (number("1e1000000000"), number(each("3", "9".repeat(100))))
  precision = each(Precision.places(0), :places(Int.max_value()), :digits(Int.max_value()))
  tasks.isolated(limits: tasks.Limits { memory: 1 << 20 }, () => {
    expect dividend.divided_by(divisor, precision, 1000) fails :over_budget(1000)
  })
}

test "text with fixed places that would be huge is refused in little memory" {
  (text, places) = each(("1e1000000000", 2), ("1", 1_000_000_000), ("0", Int.max_value()))
  tasks.isolated(limits: tasks.Limits { memory: 1 << 20 }, () => {
    expect number(text).fixed_text(places, 1000) fails :over_budget(1000)
  })
}
