// Multiplies from the lowest position up, so that a product is refused as soon as it's over budget.
//
// A short factor takes one pass over the other. Otherwise each block of the shorter factor makes a
// row of partial products, as in long multiplication. They are added up one window of positions at
// a time, and a heap finds the rows that reach the next window. So a gap is skipped in one step,
// dense factors pay for the heap once per row and window, and no partial product is ever stored.
import ./blocks {
  Amount, Block, Digits, base, half, is_canonical, max_position, next_weight, value_of, weight,
}
import ./packed { Packed, Short }
import ./specs/divisibility { is_whole_at }
import ./specs/needs { is_due }
import ./specs/tens { product_of }
import ./wide { WideBuilder, magnitude, max_carry, split, split_under }

part proofs/products

// One more column holds the window's carry, and each column has a bit in a u64.
const window_width = 63

// A partial product is at most 2.5e35, and an i128 holds 680 of those.
const rows_between_carries = 512

// Each row is added to a window once, and may cause one carry into the last column.
const max_last_column = max_carry * Size.max_items()

// The next partial product of a row is `shorter[left] * longer[right]`, at `position`.
type Row { position: Int, left: Size, right: Size }

type Window {
  start: Int = 0,
  columns: [i128; window_width + 1] = [0; window_width + 1],
  // Has a bit for each column that may not be 0.
  used: u64 = 0,
  uncarried_rows: Int = 0,
}
  claim @marks_its_columns() and 0 <= @uncarried_rows <= rows_between_carries
  claim every at in 0..window_width { magnitude(@columns[at]) <= most_after(@uncarried_rows) }

// The most that a column can hold, this many rows after it was carried.
spec fn most_after(rows: Int) -> Int { half + rows * half * half }

spec fn Window.last_column(self) -> Int { magnitude(@columns[window_width]) }

spec fn Window.marks_its_columns(self) -> Bool {
  every at in 0..64 { @columns[at] == 0 or (@used >> at) & 1 == 1 }
}

pub fn product(left: Packed, right: Packed, budget: Size) -> Packed {
  claim if succeeds { result.value() * weight(0) == left.value() * right.value() }
  claim if succeeds { result.block_count() <= budget }
  claim if fails refusal {
    is_due(refusal, product_of(left.value(), right.value()), budget)
  }

  if left.is_short() and right.is_short() {
    proof packed.short_value(left)
    proof packed.short_value(right)
    return short_product(left.short(), right.short()).within(budget)
  }

  left.with_blocks(ours => right.with_blocks(theirs => long_product(ours, theirs, budget)))
}

inline fn short_product(left: Short, right: Short) -> Packed {
  proved require left.high <= half and right.high <= half

  claim result.value() * weight(0) == left.value() * right.value()
  claim result.value() == product_of(left.value(), right.value())
  claim result.block_count() <= 4

  sign = left.sign * right.sign
  (high, low) = (sign * right.high, sign * right.low)
  middle = i128(left.high) * low + i128(left.low) * high
  upper = i128(left.high) * high
  (first_carry, first) = split_under(i128(left.low) * low, middle)
  (second_carry, second) = split_under(middle + first_carry, upper)
  (fourth, third) = split_under(upper + second_carry, 0)
  position = left.position + right.position - 2
  proof {
    next_weight(left.position - 1)
    next_weight(right.position - 1)
    next_weight(position)
    next_weight(position + 2)
    weights_multiply(left.position - 1, right.position - 1)
    ours = left.sign * (left.high * base + left.low)
    theirs = right.sign * (right.high * base + right.low)

    // The four digits are the product of the two pairs.
    prove ours * theirs == first + base * (second + base * (third + base * fourth))
    is_the_product(ours * theirs * weight(position), left.value(), right.value())
  }

  Packed.of_four(position, [first, second, third, fourth])
}

fn long_product(left: [Block], right: [Block], budget: Size) -> Packed {
  proved require is_canonical(left) and is_canonical(right)

  claim if succeeds {
    result.value() * weight(0) == value_of(left) * value_of(right)
  }

  claim if succeeds { result.block_count() <= budget }
  claim if fails refusal {
    is_due(refusal, product_of(value_of(left), value_of(right)), budget)
  }

  (shorter, longer) = if left.size <= right.size { (left, right) } else { (right, left) }
  prove product_of(value_of(shorter), value_of(longer))
    == product_of(value_of(left), value_of(right))
  prove if shorter is [only] { value_of(shorter) == only.digits * weight(only.position) }
  prove if shorter is [lower, upper] {
    value_of(shorter)
      == lower.digits * weight(lower.position) + upper.digits * weight(upper.position)
  }

  Packed.of(match shorter {
    [] => []
    [factor] => one_pass_product(0, factor, longer, budget)
    [low, high] if low.position + 1 == high.position =>
      one_pass_product(low.digits, high, longer, budget)
    else => windowed_product(shorter, longer, budget)
  })
}

// With a factor at two neighboring positions, the partial products already come in order.
inline fn one_pass_product(low: Digits, high: Block, blocks: [Block], budget: Size) -> List<Block> {
  proved require is_canonical(blocks)
  spec factor = low * weight(high.position - 1) + high.digits * weight(high.position)

  claim if succeeds { is_canonical(result) and result.size <= budget }
  claim if succeeds { value_of(result) * weight(0) == factor * value_of(blocks) }
  claim if fails refusal {
    is_due(refusal, product_of(factor, value_of(blocks)), budget)
  }

  spec exact = pair_rest(low, high, blocks, 0, 0)
  proof {
    partial_products_add_up(low, high.position - 1, blocks, 0)
    partial_products_add_up(high.digits, high.position, blocks, 0)
    is_the_product(exact, factor, value_of(blocks))
  }

  var builder = WideBuilder.new(budget, blocks.size + 2, proof_only(Amount { value: exact }))
  for i, block in blocks {
    invariant builder.is_for(exact, budget) and builder.rest() == pair_rest(low, high, blocks, i, i)
    invariant builder.position
      <= if i == 0 { Int.min_value() } else { blocks[i - 1].position + high.position }
    invariant magnitude(builder.pending) <= max_carry + half * half

    position = block.position + high.position
    proof {
      pair_rest_is_whole(low, high, blocks, i, i, position - 1)
      pair_rest_is_whole(low, high, blocks, i + 1, i, position)
    }

    if low != 0 { builder.add(position - 1, i128(low) * block.digits) }
    builder.add(position, i128(high.digits) * block.digits)
  }

  builder.finish()
}

fn windowed_product(shorter: [Block], longer: [Block], budget: Size) -> List<Block> {
  proved require is_canonical(longer) and longer.size > 0

  claim if succeeds { is_canonical(result) and result.size <= budget }
  claim if succeeds {
    value_of(result) * weight(0) == value_of(shorter) * value_of(longer)
  }

  claim if fails refusal {
    is_due(refusal, product_of(value_of(shorter), value_of(longer)), budget)
  }

  claim never panics
  claim terminates

  first_rows = List.filled_by(shorter.size, i => row_at(shorter, longer, i, 0))
  spec exact = rows_rest(first_rows, shorter, longer)
  proof rows_add_up(first_rows, shorter, longer)

  var rows = Heap.of(first_rows, is_lower), window = Window {}
  var builder =
    WideBuilder.new(budget, shorter.size + longer.size, proof_only(Amount { value: exact }))
  spec var lowest = -2 * max_position
  while rows.peek()?.position is some(start) {
    invariant builder.is_for(exact, budget)
      and builder.rest() == rows_rest(rows.items(), shorter, longer)
    invariant window.is_empty() and are_rows(rows.items(), shorter, longer, lowest)
    decreases 2 * max_position + window_width - lowest

    window.start = start
    proof empty_columns(window.columns, start)
    prove every i in 0..rows.size { start <= rows.items()[i].position }

    window.fill(edit rows, shorter, longer)
    proof rows_are_whole(rows.items(), shorter, longer, start + window_width)
    window.empty_into(edit builder)
    spec lowest = start + window_width
  }

  builder.finish()
}

// Whether these are a heap of rows that have no partial product left below `lowest`.
spec fn are_rows(rows: [Row], shorter: [Block], longer: [Block], lowest: Int) -> Bool {
  is_heap(rows, is_lower)
    and every row in rows { is_row(row, shorter, longer) and row.position >= lowest }
}

// Whether the builder has room for a column at this position.
spec fn is_ready_for(builder: WideBuilder, position: Int) -> Bool {
  builder.position <= position and builder.most_pending_at(position) <= max_last_column + max_carry
}

inline fn row_at(shorter: [Block], longer: [Block], left: Size, right: Size) -> Row {
  require left < shorter.size, right < longer.size

  Row { position: shorter[left].position + longer[right].position, left, right }
}

fn is_lower(a: Row, b: Row) -> Bool { a.position < b.position }

spec fn Window.value(self) -> Int { columns_value(@columns, @start) }

spec fn Window.is_empty(self) -> Bool {
  every column in @columns { column == 0 }
}

spec fn rows_below(rows: [Row], position: Int) -> Int { rows.count(row => row.position < position) }

// Adds all the partial products that are in the window, and moves their rows past it.
inline fn Window.fill(edit self, edit rows: Heap<Row>, shorter: [Block], longer: [Block]) {
  proved require is_canonical(longer) and are_rows(rows.items(), shorter, longer, @start)
  proved require @start.abs() <= 2 * max_position and @last_column() == 0

  claim @start == old @start and are_rows(rows.items(), shorter, longer, @start + window_width)
  claim @last_column() <= max_last_column
  claim @value() + rows_rest(rows.items(), shorter, longer)
    == (old self).value() + rows_rest((old rows).items(), shorter, longer)
  claim never panics
  claim terminates

  while rows.peek() is some(row) and row.position < @start + window_width {
    invariant @start == old @start and are_rows(rows.items(), shorter, longer, @start)
    invariant @value() + rows_rest(rows.items(), shorter, longer)
      == (old self).value() + rows_rest((old rows).items(), shorter, longer)
    invariant @last_column() + max_carry * rows_below(rows.items(), @start + window_width)
      <= max_last_column
    decreases rows_below(rows.items(), @start + window_width)

    next = @add_row(shorter[row.left], longer, row.right)
    if next < longer.size {
      rows.replace_first(row_at(shorter, longer, row.left, next), is_lower)
    } else {
      rows.pop(is_lower)
    }
  }

  prove every i in 0..rows.size { @start + window_width <= rows.items()[i].position }
}

// Adds `factor` times each block from `first` on, and returns the index of the first one whose
// product is past the window.
fn Window.add_row(edit self, factor: Block, blocks: [Block], first: Size) -> Size {
  require first < blocks.size
  proved require is_canonical(blocks) and factor.position + blocks[first].position >= @start
  proved require @start.abs() <= 2 * max_position and @last_column() <= max_last_column

  claim first <= result <= blocks.size and @start == old @start
  claim @last_column() <= (old self).last_column() + max_carry
  claim result == blocks.size or factor.position + blocks[result].position >= @start + window_width
  claim @value() + partial_products(factor.digits, factor.position, blocks, result)
    == (old self).value() + partial_products(factor.digits, factor.position, blocks, first)
  claim never panics
  claim terminates

  if @uncarried_rows == rows_between_carries { @carry() }
  @uncarried_rows += 1

  shift = factor.position - @start
  for i in first..blocks.size {
    invariant @start == old @start and @marks_its_columns()

    // Each partial product moves from the row into the window.
    invariant @value() + partial_products(factor.digits, factor.position, blocks, i)
      == (old self).value() + partial_products(factor.digits, factor.position, blocks, first)

    // The columns that this row hasn't reached yet still have room for it.
    invariant every at in 0..window_width {
      magnitude(@columns[at])
        <= most_after(@uncarried_rows - Int(i < blocks.size and at >= blocks[i].position + shift))
    }

    at = blocks[i].position + shift
    if at >= window_width { return i }
    column = @columns[at] + i128(factor.digits) * blocks[i].digits
    proof column_changes(@columns, @start, at, column)
    @columns[at] = column
    @used |= u64(1) << at
  }

  blocks.size
}

// Makes room for more rows, by moving most of each column into the one above it.
fn Window.carry(edit self) {
  proved require @start.abs() <= 2 * max_position and @last_column() <= max_last_column

  claim @value() == (old self).value() and @start == old @start and @uncarried_rows == 0
  claim @last_column() <= (old self).last_column() + max_carry
  claim never panics
  claim terminates

  for at in 0..window_width {
    invariant columns_value(@columns, @start) == (old self).value()
    invariant every i in 0..at { magnitude(@columns[i]) <= half }
    invariant every i in at + 1..window_width + 1 { @columns[i] == (old @columns)[i] }
    invariant magnitude(@columns[at]) <= magnitude((old @columns)[at]) + max_carry

    (carry, column) = split(@columns[at])
    proof next_weight(@start + at)
    proof column_changes(@columns, @start, at, column)
    @columns[at] = column
    prove magnitude(carry) <= max_carry
      and magnitude(@columns[at + 1]) <= most_after(rows_between_carries)
    above = @columns[at + 1] + carry
    proof column_changes(@columns, @start, at + 1, above)
    @columns[at + 1] = above
  }

  @used = u64.max_value()
  @uncarried_rows = 0
}

fn Window.empty_into(edit self, edit builder: WideBuilder) {
  proved require is_ready_for(builder, @start) and @start.abs() <= 2 * max_position
  proved require @last_column() <= max_last_column
  proved require is_whole_at(builder.rest() - @value(), @start + window_width)
  spec goal = old builder.builder.goal.value
  spec budget = old builder.builder.budget

  claim if succeeds {
    builder.rest() == (old builder).rest() - (old self).value() and @is_empty()
  }

  claim if succeeds {
    builder.is_for(goal, budget) and is_ready_for(builder, old @start + window_width)
  }

  claim if fails refusal { is_due(refusal, goal, budget) }
  claim never panics
  claim terminates

  spec later = builder.rest() - @value()
  while @used != 0 {
    invariant builder.is_for(goal, budget) and builder.rest() == later + @value()
    invariant @start == old @start and @marks_its_columns()
    invariant every i in 0..window_width + 1 {
      @columns[i] == 0 or @columns[i] == (old @columns)[i]
    }

    invariant is_ready_for(builder, @start + window_width)
    invariant builder.position < @start + @used.trailing_zeros() or is_ready_for(builder, @start)
    decreases @used

    at = @used.trailing_zeros()
    proof {
      window_is_whole(@columns, @start, @start + at)
      divisibility.is_whole_lower(later, @start + window_width, @start + at)
      divisibility.divides_sum(weight(@start + at), later, @value())
      column_changes(@columns, @start, at, 0)
    }

    prove builder.position <= @start + at
    column = replace(edit @columns[at], 0)
    @used &= @used - 1
    builder.add(@start + at, column)
  }

  proof empty_columns(@columns, @start)
  @uncarried_rows = 0
}
