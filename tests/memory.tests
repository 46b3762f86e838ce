// The claims limit how many blocks a value has. These tests measure the memory that it holds.
import runtime
import tasks
import ../sparsedecimal { Refusal, SparseDecimal }
import ./model { ample, number }

// The runtime counts memory a few KB at a time, so each measure is of this many values.
const copies = 200
const counting_slack = 4096

fn memory_left() -> Int {
  runtime.read(:memory_left) else panic("the task has a memory limit")
}

// Expects what `make` returns to hold no more than README.md says.
fn expect_compact(make: fn() -> SparseDecimal fails Refusal) {
  (held, block_count) = tasks.isolated(limits: tasks.Limits { memory: 1 << 30 }, () => {
    var kept = List.filled(copies, SparseDecimal.zero())
    before = memory_left()
    for edit value in kept { value = make() }
    (before - memory_left(), kept[0].block_count())
  })

  // The allocator rounds a request up by less than half.
  expect held <= copies * (32 + 16 * block_count) * 3 / 2 + counting_slack
}

// Returns a value with this many blocks, which all have gaps between them.
fn sparse(count: Int) -> SparseDecimal {
  SparseDecimal.parse_sum(List.filled_by(count, i => "1e{i * 1_000_000}").join(" + "), ample)
}

test "the tiny value that's left of a sum holds none of the huge one's memory" {
  (huge, tiny) = (sparse(100), number("3e-1000000000"))
  expect_compact(() => huge.plus(tiny, ample).minus(huge, ample))
}

test "nor does a total that the huge one has been taken from" {
  (huge, tiny) = (sparse(100), number("3e-1000000000"))
  expect_compact(() => {
    var total = huge.plus(tiny, ample)
    total.add(huge.negated(), ample)
    total
  })
}

test "a numeral's zeros take no memory" { expect_compact(() => number("1{"0".repeat(1800)}")) }
