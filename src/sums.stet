// Adds and subtracts by merging lists of blocks.
import ./blocks { Block, Builder, Sign, is_canonical, may_follow, value_of }
import ./lemmas
import ./refusal { Refusal }

// Returns `left + sign * right`.
pub fn sum(left: [Block], right: [Block], sign: Sign, budget: Size) -> List<Block> {
  claim if succeeds { is_canonical(result) and result.size <= budget }
  claim if succeeds { value_of(result) == value_of(left) + sign * value_of(right) }
  claim if succeeds and result.first() is some(bottom) {
    every lower: Block {
      if is_below_sum(lower, left, right) { may_follow(lower, bottom) }
    }
  }

  claim if succeeds and result.last() is some(top) {
    every upper: Block {
      if is_above_sum(upper, left, right) { may_follow(top, upper) }
    }
  }

  var builder = Builder.new(budget, left.size + right.size), i = 0, j = 0
  while i < left.size or j < right.size {
    invariant builder.value() == value_of(left[..i]) + sign * value_of(right[..j])
    invariant every lower: Block {
      if is_below_sum(lower, left, right) { builder.follows(lower) }
    }

    invariant every upper: Block {
      if is_above_sum(upper, left, right) { builder.next < upper.position }
    }

    if j == right.size or (i < left.size and left[i].position < right[j].position) {
      builder.push(left[i].position, left[i].digits)
      i += 1
    } else if i == left.size or right[j].position < left[i].position {
      builder.push(right[j].position, sign * right[j].digits)
      j += 1
    } else {
      builder.push(left[i].position, left[i].digits + sign * right[j].digits)
      i += 1
      j += 1
    }
  }

  builder.finish()
}

// Adds to a total in place, and works out only the blocks that the addend can affect.
pub fn add_to(edit total: List<Block>, addend: [Block], budget: Size) {
  proved require is_canonical(total) and is_canonical(addend)

  claim if succeeds { is_canonical(total) and total.size <= budget } else { total == old total }
  claim if succeeds { value_of(total) == value_of(old total) + value_of(addend) }

  (start, end) = affected_range(total, addend)
  untouched = total.size - (end - start)
  room = Size.of(budget - untouched) else fail Refusal.over_budget(budget)
  replacement = sum(total[start..end], addend, 1, room) catch :over_budget(_) {
    fail Refusal.over_budget(budget)
  }

  proof lemmas.splice(total, start, end, replacement)
  total.replace_range(start, end, replacement)
}

// The range starts one position below the addend, where a block of half the base may change sign.
// It ends at the first gap above the addend, which stops any carry.
fn affected_range(total: [Block], addend: [Block]) -> (Size, Size) {
  proved require is_canonical(total) and is_canonical(addend)

  claim result.0 <= result.1 <= total.size
  claim result.0 == 0 or is_below_sum(total[result.0 - 1], total[result.0..result.1], addend)
  claim result.1 == total.size or is_above_sum(total[result.1], total[result.0..result.1], addend)

  proof lemmas.each_follows_all_below(total)
  proof lemmas.each_follows_all_below(addend)

  if addend.is_empty() { return (0, 0) }
  start = total.partition_point(block => block.position < addend[0].position - 1)
  var end = start, top = addend[addend.size - 1].position
  while end < total.size and total[end].position <= top + 1 {
    invariant start <= end <= total.size and top >= addend[addend.size - 1].position

    top = max(top, total[end].position)
    end += 1
  }

  (start, end)
}

// Whether a block is too low for the sum of `left` and `right` to affect it.
pub spec fn is_below_sum(lower: Block, left: [Block], right: [Block]) -> Bool {
  (every block in left { may_follow(lower, block) })
    and every block in right { lower.position + 1 < block.position }
}

// Whether a block is too high for the sum of `left` and `right` to affect it.
pub spec fn is_above_sum(upper: Block, left: [Block], right: [Block]) -> Bool {
  (every block in left { block.position + 1 < upper.position })
    and every block in right { block.position + 1 < upper.position }
}
