// Adds and subtracts by merging lists of blocks.
import ./blocks { Amount, Block, Builder, Position, Sign, is_canonical, may_follow, value_of }
import ./lemmas
import ./refusal { Refusal }
import ./specs/divisibility { is_whole_at }
import ./specs/needs { is_due }

// Returns `left + sign * right`.
pub fn sum(left: [Block], right: [Block], sign: Sign, budget: Size) -> List<Block> {
  proved require is_canonical(left) and is_canonical(right)
  spec exact = value_of(left) + sign * value_of(right)

  claim if succeeds { is_canonical(result) and result.size <= budget }
  claim if succeeds { value_of(result) == exact }
  claim if fails refusal { is_due(refusal, exact, budget) }

  merge(left, right, sign, budget, left.size).blocks
}

// The lowest blocks of a sum. Its others are the left operand's, after the first `taken`.
type Merged { blocks: List<Block>, taken: Size }

// Merges all of `right` with at least `count` of `left`'s blocks, and with any more that change.
inline fn merge(left: [Block], right: [Block], sign: Sign, budget: Size, count: Size) -> Merged {
  proved require is_canonical(left) and is_canonical(right) and count <= left.size
  spec exact = value_of(left) + sign * value_of(right)

  claim if succeeds { is_canonical(result.blocks) and result.blocks.size <= budget }
  claim if succeeds { count <= result.taken <= left.size }
  claim if succeeds {
    value_of(result.blocks) == value_of(left[..result.taken]) + sign * value_of(right)
  }

  claim if fails refusal { is_due(refusal, exact, budget) }
  claim if succeeds and result.blocks.first() is some(bottom) {
    every lower: Block {
      if is_below_sum(lower, left, right) { may_follow(lower, bottom) }
    }
  }

  claim if succeeds and result.blocks.last() is some(top) and result.taken < left.size {
    may_follow(top, left[result.taken])
  }

  var builder = Builder.new(budget, count + right.size, proof_only(Amount { value: exact }))
  var i = 0, j = 0
  while i < count or j < right.size or (i < left.size and not builder.ends_under(left[i])) {
    invariant builder.value() == value_of(left[..i]) + sign * value_of(right[..j])
    invariant i == left.size or builder.next <= left[i].position
    invariant j == right.size or builder.next <= right[j].position
    invariant every lower: Block {
      if is_below_sum(lower, left, right) { builder.follows(lower) }
    }

    if j == right.size or (i < left.size and left[i].position < right[j].position) {
      proof rest_is_above(left, i + 1, right, j, sign, left[i].position)
      builder.push(left[i].position, left[i].digits)
      i += 1
    } else if i == left.size or right[j].position < left[i].position {
      proof rest_is_above(left, i, right, j + 1, sign, right[j].position)
      builder.push(right[j].position, sign * right[j].digits)
      j += 1
    } else {
      proof rest_is_above(left, i + 1, right, j + 1, sign, left[i].position)
      builder.push(left[i].position, left[i].digits + sign * right[j].digits)
      i += 1
      j += 1
    }
  }

  Merged { blocks: builder.finish(), taken: i }
}

// Adds to a total in place, and works out only the blocks that the addend and its carry reach.
pub fn add_to(edit total: List<Block>, addend: [Block], budget: Size) {
  proved require is_canonical(total) and is_canonical(addend)

  claim if succeeds { is_canonical(total) and total.size <= budget } else { total == old total }
  claim if succeeds { value_of(total) == value_of(old total) + value_of(addend) }
  claim if fails refusal {
    is_due(refusal, value_of(old total) + value_of(addend), budget)
  }

  (start, count) = nearby_blocks(total, addend)
  proof lower_blocks_stay(total, start, addend, budget)
  room = Size.of(budget - start) else fail Refusal.over_budget(budget)
  Merged { blocks, taken } = merge(total[start..], addend, 1, room, count) catch :over_budget(_) {
    fail Refusal.over_budget(budget)
  }

  end = start + taken
  proof lemmas.splice(total, start, end, blocks)
  proof needs.due_if_over(total[..start] + blocks + total[end..], budget)
  if total.size - taken + blocks.size > budget { fail Refusal.over_budget(budget) }
  total.replace_range(start, end, blocks)
}

// Where the blocks that are near the addend start, and how many there are. They start one position
// below it, where a block of half the base may change sign, and end one above it, for a carry.
fn nearby_blocks(total: [Block], addend: [Block]) -> (Size, Size) {
  proved require is_canonical(total) and is_canonical(addend)

  claim result.0 + result.1 <= total.size
  claim result.0 == 0 or is_below_sum(total[result.0 - 1], total[result.0..], addend)

  proof lemmas.each_follows_all_below(total)
  proof lemmas.each_follows_all_below(addend)

  top = addend.last() else return (0, 0)
  start = total.partition_point(block => block.position < addend[0].position - 1)
  higher = total[start..]
  (start, higher.find_where(block => block.position > top.position + 1) else higher.size)
}

// Whether a block is too low for the sum of `left` and `right` to affect it.
pub spec fn is_below_sum(lower: Block, left: [Block], right: [Block]) -> Bool {
  (every block in left { may_follow(lower, block) })
    and every block in right { lower.position + 1 < block.position }
}

// What hasn't been merged yet has no digits at or below the position that's being pushed.
proof fn rest_is_above(
  left: [Block],
  i: Int,
  right: [Block],
  j: Int,
  sign: Sign,
  position: Position,
) {
  require is_canonical(left), 0 <= i <= left.size, i == left.size or left[i].position > position
  require is_canonical(right), 0 <= j <= right.size, j == right.size or right[j].position > position
  claim is_whole_at(
    value_of(left) - value_of(left[..i]) + sign * (value_of(right) - value_of(right[..j])),
    position + 1,
  )

  divisibility.upper_blocks_are_whole(left, i, position + 1)
  divisibility.upper_blocks_are_whole(right, j, position + 1)
}

// The whole sum needs the blocks before `start`, and those that the sum of the rest needs.
proof fn lower_blocks_stay(total: [Block], start: Int, addend: [Block], budget: Size) {
  require is_canonical(total), 0 <= start <= total.size, is_canonical(addend)
  require start == 0 or is_below_sum(total[start - 1], total[start..], addend)

  spec whole = value_of(total) + value_of(addend)
  spec part = value_of(total[start..]) + value_of(addend)
  spec room = budget - start

  claim if room < 0 { is_due(:over_budget(budget), whole, budget) }
  claim every refusal: Refusal {
    if is_due(refusal, part, room) {
      is_due(if refusal is :over_budget(_) { :over_budget(budget) } else { refusal }, whole, budget)
    }
  }

  (lower, upper) = (total[..start], total[start..])
  lemmas.value_of_join(lower, upper)
  if lower.last() is some(top) {
    needs.sits_on_blocks(top, upper)
    needs.sits_on_blocks(top, addend)
    needs.needs_lower_blocks(lower, part)
  }
}
