// Long multiplication, for the proofs in products.stet. None of this is compiled.
part of products

pub proof fn weights_multiply(first: Int, second: Int) {
  require first.abs() <= 2 * max_position, second.abs() <= 2 * max_position
  claim weight(first + second) * weight(0) == weight(first) * weight(second)

  if second < 0 {
    divisibility.weights_apart(second, 0)
    divisibility.weights_apart(first + second, first)
  }
}

proof fn is_the_product(value: Int, left: Int, right: Int) {
  require value * weight(0) == left * right
  claim value == product_of(left, right) and value == product_of(right, left)
}

// The total of `digits * weight(position)` times each block from `start` on.
spec fn partial_products(digits: Int, position: Int, blocks: [Block], start: Int) -> Int {
  opaque

  decreases blocks.size - start

  if not (0 <= start < blocks.size) { return 0 }
  digits * blocks[start].digits * weight(position + blocks[start].position)
    + partial_products(digits, position, blocks, start + 1)
}

proof fn partial_products_add_up(digits: Int, position: Int, blocks: [Block], start: Int) {
  require position.abs() <= 2 * max_position, 0 <= start <= blocks.size
  decreases blocks.size - start
  claim partial_products(digits, position, blocks, start) * weight(0)
    == digits * weight(position) * (value_of(blocks) - value_of(blocks[..start]))

  if start < blocks.size {
    partial_products_add_up(digits, position, blocks, start + 1)
    weights_multiply(position, blocks[start].position)
  }
}

proof fn partial_products_are_whole(
  digits: Int,
  position: Int,
  blocks: [Block],
  start: Int,
  lowest: Int,
) {
  require is_canonical(blocks), 0 <= start, lowest >= Int.min_value()
  require start >= blocks.size or lowest <= position + blocks[start].position
  decreases blocks.size - start
  claim is_whole_at(partial_products(digits, position, blocks, start), lowest)

  if start < blocks.size {
    (first, at) = (digits * blocks[start].digits, position + blocks[start].position)
    partial_products_are_whole(digits, position, blocks, start + 1, lowest)
    divisibility.digits_are_whole(first, at, lowest)
  }
}

proof fn pair_rest_is_whole(
  low: Int,
  high: Block,
  blocks: [Block],
  low_start: Int,
  high_start: Int,
  lowest: Int,
) {
  require is_canonical(blocks), 0 <= low_start, 0 <= high_start, lowest >= Int.min_value()
  require low_start >= blocks.size or lowest <= high.position - 1 + blocks[low_start].position
  require high_start >= blocks.size or lowest <= high.position + blocks[high_start].position
  claim is_whole_at(pair_rest(low, high, blocks, low_start, high_start), lowest)

  partial_products_are_whole(low, high.position - 1, blocks, low_start, lowest)
  partial_products_are_whole(high.digits, high.position, blocks, high_start, lowest)
}

// What's left of the two rows of `one_pass_product`.
spec fn pair_rest(low: Int, high: Block, blocks: [Block], low_start: Int, high_start: Int) -> Int {
  partial_products(low, high.position - 1, blocks, low_start)
    + partial_products(high.digits, high.position, blocks, high_start)
}

spec fn is_row(row: Row, shorter: [Block], longer: [Block]) -> Bool {
  row.left < shorter.size
    and row.right < longer.size
    and row.position == shorter[row.left].position + longer[row.right].position
}

spec fn row_rest(row: Row, shorter: [Block], longer: [Block]) -> Int {
  factor = shorter.get(row.left) else return 0
  partial_products(factor.digits, factor.position, longer, row.right)
}

// The total of the partial products that these rows have left.
spec fn rows_rest(rows: [Row], shorter: [Block], longer: [Block]) -> Int {
  rows.sum(row => row_rest(row, shorter, longer))
}

proof fn rows_add_up(rows: [Row], shorter: [Block], longer: [Block]) {
  require rows.size <= shorter.size, every i, row in rows { row.left == i and row.right == 0 }
  decreases rows.size
  claim rows_rest(rows, shorter, longer) * weight(0)
    == value_of(shorter[..rows.size]) * value_of(longer)

  if rows.size > 0 {
    last = rows.size - 1
    rows_add_up(rows[..last], shorter, longer)
    partial_products_add_up(shorter[last].digits, shorter[last].position, longer, 0)
  }
}

proof fn rows_are_whole(rows: [Row], shorter: [Block], longer: [Block], lowest: Int) {
  require is_canonical(longer), lowest >= Int.min_value()
  require every row in rows { is_row(row, shorter, longer) and row.position >= lowest }
  decreases rows.size
  claim is_whole_at(rows_rest(rows, shorter, longer), lowest)

  if rows.last() is some(row) {
    (factor, earlier) = (shorter[row.left], rows[..rows.size - 1])
    rows_are_whole(earlier, shorter, longer, lowest)
    partial_products_are_whole(factor.digits, factor.position, longer, row.right, lowest)
  }
}

// What the columns are worth, if the first is at `start`.
spec fn columns_value(columns: [i128], start: Int) -> Int {
  opaque

  top = columns.last() else return 0
  columns_value(columns[..columns.size - 1], start) + top * weight(start + columns.size - 1)
}

proof fn column_changes(columns: [i128], start: Int, at: Int, column: i128) {
  require 0 <= at < columns.size
  decreases columns.size
  claim columns_value(columns.with_item_at(at, column), start)
    == columns_value(columns, start) + (column - columns[at]) * weight(start + at)

  if at < columns.size - 1 {
    column_changes(columns[..columns.size - 1], start, at, column)
  }
}

proof fn window_is_whole(columns: [i128], start: Int, lowest: Int) {
  require every at, column in columns { column == 0 or start + at >= lowest },
    lowest >= Int.min_value()
  decreases columns.size
  claim is_whole_at(columns_value(columns, start), lowest)

  if columns.last() is some(top) {
    (lower, at) = (columns[..columns.size - 1], start + columns.size - 1)
    window_is_whole(lower, start, lowest)
    if top != 0 { divisibility.digits_are_whole(top, at, lowest) }
  }
}

proof fn empty_columns(columns: [i128], start: Int) {
  require every column in columns { column == 0 }
  decreases columns.size
  claim columns_value(columns, start) == 0

  if columns.size > 0 { empty_columns(columns[..columns.size - 1], start) }
}
