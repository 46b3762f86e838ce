// Adds to a running total in place, for `add`. It takes the first of four routes that applies:
//
// 1. `add_to_pair`, if the addend is short and only changes the digits of two of a long total's
//    blocks. That's the usual case for a price. Route 3 could take most of these, but it has to
//    list the addend's blocks and go over them twice, which is about a third more work.
// 2. `sum`, if the total is short. It has no list to edit, so it's replaced by a new sum.
// 3. `add_to_run`, if the addend has no gaps and only changes the digits of the total's blocks at
//    its own positions.
// 4. `merge_into` otherwise, as when the total gains or loses a block, or a carry goes further.
//
// Routes 1 and 3 never refuse. They're only tried if the total is within its budget, and they leave
// it as it was if they don't apply. They only reach the run of neighboring blocks that's nearest
// the point, since finding that takes no search.
//
// `Packed.edit_run` and `Packed.edit_blocks` aren't routes. They lend a route the total's blocks,
// and afterward bring the rest of its packing up to date.
import ./blocks { Block, base, half, is_canonical, next_weight, value_of, weight }
import ./lemmas
import ./packed { Packed, Short, short_value }
import ./refusal { Refusal }
import ./specs/needs { is_due }
import ./sums { Merged, carry_under, is_below_sum, merge, sum }

part proofs/totals

pub inline fn add_to(edit total: Packed, addend: Packed, budget: Size) {
  claim if succeeds { total.value() == (old total).value() + addend.value() }
  claim if succeeds { total.block_count() <= budget } else { total == old total }
  claim if fails refusal {
    is_due(refusal, (old total).value() + addend.value(), budget)
  }

  if addend.is_short() and total.block_count() <= budget {
    Short { sign, position, high, low } = addend.short()
    proof short_value(addend)
    is_added =
      total.edit_run(position - 1, 2, (edit run) => add_to_pair(edit run, sign * low, sign * high))
    if is_added { return }
  }

  add_by_later_routes(edit total, addend, budget)
}

// Routes 2 to 4 are kept out of line, so that only the first is copied into each caller.
fn add_by_later_routes(edit total: Packed, addend: Packed, budget: Size) {
  claim if succeeds { total.value() == (old total).value() + addend.value() }
  claim if succeeds { total.block_count() <= budget } else { total == old total }
  claim if fails refusal {
    is_due(refusal, (old total).value() + addend.value(), budget)
  }

  if total.is_short() {
    total = sum(total, addend, 1, budget)
    return
  }

  addend.with_blocks(blocks => {
    if blocks.first() is some(bottom) and total.block_count() <= budget {
      is_added =
        total.edit_run(bottom.position, blocks.size, (edit run) => add_to_run(edit run, blocks))
      if is_added { return }
    }

    total.edit_blocks((edit list) => merge_into(edit list, blocks, budget))
  })
}

// Whether digits are a block's, and are canonical whatever is above them.
inline fn is_ordinary(digits: Int) -> Bool { digits != 0 and -half < digits < half }

// Adds to two neighboring blocks. Returns false, and leaves them, unless only their digits change.
inline fn add_to_pair(edit run: [Block], low: Int, high: Int) -> Bool {
  require run.size == 2
  proved require run[1].position == run[0].position + 1

  claim if result { has_new_digits(old run, run) } else { run == old run }
  claim if result {
    value_of(run)
      == value_of(old run) + low * weight(run[0].position) + high * weight(run[1].position)
  }

  proof next_weight(run[0].position)
  (carry, lower) = carry_under(run[0].digits + low, 0)
  upper = run[1].digits + high + carry
  if not (is_ordinary(lower) and is_ordinary(upper)) { return false }
  (run[0].digits, run[1].digits) = (lower, upper)
  true
}

// Like `add_to_pair`, for any number of blocks. The first pass only checks, and the second writes.
fn add_to_run(edit run: [Block], addend: [Block]) -> Bool {
  require run.size == addend.size, run.size > 0
  proved require every i in 0..run.size { run[i].position == run[0].position + i }

  claim if result { has_new_digits(old run, run) } else { run == old run }
  claim if result { value_of(run) == value_of(old run) + value_of(addend) }

  var carry = 0, digits = 0
  for i, block in addend {
    invariant carry == carry_into(run, addend, i)
    invariant every j in 0..i {
      addend[j].position == run[j].position and is_ordinary(digits_after(run, addend, j))
    }

    (carry, digits) = carry_under(run[i].digits + block.digits + carry, 0)
    if block.position != run[i].position or not is_ordinary(digits) { return false }
  }

  if carry != 0 { return false }
  for i, block in addend {
    invariant carry == carry_into(old run, addend, i) and run[i..] == (old run)[i..]

    // What's been written is ordinary, and with the carry it's the sum so far.
    invariant has_new_digits((old run)[..i], run[..i])
    invariant value_of(run[..i]) + carry * weight((old run)[0].position + i)
      == value_of((old run)[..i]) + value_of(addend[..i])

    (carry, run[i].digits) = carry_under(run[i].digits + block.digits + carry, 0)
  }

  true
}

// Adds to a total in place, and works out only the blocks that the addend and its carry reach.
fn merge_into(edit total: List<Block>, addend: [Block], budget: Size) {
  proved require is_canonical(total) and is_canonical(addend)

  claim if succeeds { is_canonical(total) and total.size <= budget } else { total == old total }
  claim if succeeds { value_of(total) == value_of(old total) + value_of(addend) }
  claim if fails refusal {
    is_due(refusal, value_of(old total) + value_of(addend), budget)
  }

  (start, count) = nearby_blocks(total, addend)
  proof lower_blocks_stay(total, start, addend, budget)
  room = Size.of(budget - start) else fail Refusal.over_budget(budget)
  Merged { blocks, taken } = merge(total[start..], addend, 1, room, count) catch :over_budget(_) {
    fail Refusal.over_budget(budget)
  }

  end = start + taken
  proof lemmas.splice(total, start, end, blocks)
  proof needs.due_if_over(total[..start] + blocks + total[end..], budget)
  if total.size - taken + blocks.size > budget { fail Refusal.over_budget(budget) }
  total.replace_range(start, end, blocks)
}

// Where the blocks that are near the addend start, and how many there are. They start one position
// below it, where a block of half the base may change sign, and end one above it, for a carry.
fn nearby_blocks(total: [Block], addend: [Block]) -> (Size, Size) {
  proved require is_canonical(total) and is_canonical(addend)

  claim result.0 + result.1 <= total.size
  claim result.0 == 0 or is_below_sum(total[result.0 - 1], total[result.0..], addend)

  proof lemmas.each_follows_all_below(total)
  proof lemmas.each_follows_all_below(addend)

  top = addend.last() else return (0, 0)
  start = total.partition_point(block => block.position < addend[0].position - 1)
  higher = total[start..]
  (start, higher.find_where(block => block.position > top.position + 1) else higher.size)
}
