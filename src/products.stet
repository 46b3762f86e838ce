// Multiplies from the lowest position up, so that a product is refused as soon as it's over budget.
//
// A short factor takes one pass over the other. Otherwise each block of the shorter factor makes a
// row of partial products, as in long multiplication. They are added up one window of positions at
// a time, and a heap finds the rows that reach the next window. So a gap is skipped in one step,
// dense factors pay for the heap once per row and window, and no partial product is ever stored.
import ./blocks { Block, is_canonical }
import ./packed { Packed, Short }
import ./wide { WideBuilder, split, split_under }

// One more column holds the window's carry, and each column has a bit in a u64.
const window_width = 63

// A partial product is at most 2.5e35, and an i128 holds 680 of those.
const rows_between_carries = 512

// The next partial product of a row is `shorter[left] * longer[right]`, at `position`.
type Row { position: Int, left: Size, right: Size }

type Window {
  start: Int = 0,
  columns: [i128; window_width + 1] = [0; window_width + 1],
  // Has a bit for each column that may not be 0.
  used: u64 = 0,
  uncarried_rows: Int = 0,
}

pub fn product(left: Packed, right: Packed, budget: Size) -> Packed {
  claim if succeeds { result.block_count() <= budget }

  if left.is_short() and right.is_short() {
    return short_product(left.short(), right.short()).within(budget)
  }

  left.with_blocks(ours => right.with_blocks(theirs => long_product(ours, theirs, budget)))
}

inline fn short_product(left: Short, right: Short) -> Packed {
  claim result.block_count() <= 4

  sign = left.sign * right.sign
  (high, low) = (sign * right.high, sign * right.low)
  middle = i128(left.high) * low + i128(left.low) * high
  upper = i128(left.high) * high
  (first_carry, first) = split_under(i128(left.low) * low, middle)
  (second_carry, second) = split_under(middle + first_carry, upper)
  (fourth, third) = split_under(upper + second_carry, 0)
  Packed.of_four(left.position + right.position - 2, [first, second, third, fourth])
}

fn long_product(left: [Block], right: [Block], budget: Size) -> Packed {
  proved require is_canonical(left) and is_canonical(right)

  claim if succeeds { result.block_count() <= budget }

  (shorter, longer) = if left.size <= right.size { (left, right) } else { (right, left) }
  Packed.of(match shorter {
    [] => []
    [factor] => one_pass_product(0, factor, longer, budget)
    [low, high] if low.position + 1 == high.position =>
      one_pass_product(low.digits, high, longer, budget)
    else => windowed_product(shorter, longer, budget)
  })
}

// With a factor at two neighboring positions, the partial products already come in order.
inline fn one_pass_product(low: Int, high: Block, blocks: [Block], budget: Size) -> List<Block> {
  claim if succeeds { is_canonical(result) and result.size <= budget }

  var builder = WideBuilder.new(budget, blocks.size + 2)
  for block in blocks {
    position = block.position + high.position
    if low != 0 { builder.add(position - 1, i128(low) * block.digits) }
    builder.add(position, i128(high.digits) * block.digits)
  }

  builder.finish()
}

fn windowed_product(shorter: [Block], longer: [Block], budget: Size) -> List<Block> {
  claim if succeeds { is_canonical(result) and result.size <= budget }

  first_rows = List.filled_by(shorter.size, i => row_at(shorter, longer, i, 0))
  var rows = Heap.of(first_rows, is_lower), window = Window {}
  var builder = WideBuilder.new(budget, shorter.size + longer.size)
  while rows.peek()?.position is some(start) {
    window.start = start
    while rows.peek() is some(row) and row.position < start + window_width {
      next = row.right + window.add_row(shorter[row.left], longer[row.right..])
      if next < longer.size {
        rows.replace_first(row_at(shorter, longer, row.left, next), is_lower)
      } else {
        rows.pop(is_lower)
      }
    }

    window.empty_into(edit builder)
  }

  builder.finish()
}

fn row_at(shorter: [Block], longer: [Block], left: Size, right: Size) -> Row {
  Row { position: shorter[left].position + longer[right].position, left, right }
}

fn is_lower(a: Row, b: Row) -> Bool { a.position < b.position }

// Adds `factor` times each block until a product is past the window, and returns how many it added.
fn Window.add_row(edit self, factor: Block, blocks: [Block]) -> Size {
  if @uncarried_rows == rows_between_carries { @carry() }
  @uncarried_rows += 1

  shift = factor.position - @start
  for count, block in blocks {
    at = block.position + shift
    if at >= window_width { return count }
    @columns[at] += i128(factor.digits) * block.digits
    @used |= u64(1) << at
  }

  blocks.size
}

// Makes room for more rows, by moving most of each column into the one above it.
fn Window.carry(edit self) {
  for at in 0..window_width {
    (carry, column) = split(@columns[at])
    @columns[at] = column
    @columns[at + 1] += carry
  }

  @used = u64.max_value()
  @uncarried_rows = 0
}

fn Window.empty_into(edit self, edit builder: WideBuilder) {
  while @used != 0 {
    at = @used.trailing_zeros()
    builder.add(@start + at, replace(edit @columns[at], 0))
    @used &= @used - 1
  }

  @uncarried_rows = 0
}
