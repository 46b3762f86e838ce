// Adds and subtracts by merging lists of blocks.
import ./blocks { Block, Builder, is_canonical, value_of }
import ./refusal { Refusal }

pub type Sign = Int where it == -1 or it == 1

// Returns `left + sign * right`.
pub fn sum(left: [Block], right: [Block], sign: Sign, budget: Size) -> List<Block> {
  claim if succeeds { is_canonical(result) and result.size <= budget }
  claim if succeeds { value_of(result) == value_of(left) + sign * value_of(right) }

  var builder = Builder.new(budget, left.size + right.size), i = 0, j = 0
  while i < left.size or j < right.size {
    invariant builder.budget == budget
    invariant builder.value() == value_of(left[..i]) + sign * value_of(right[..j])

    if j == right.size or (i < left.size and left[i].position < right[j].position) {
      builder.push(left[i].position, left[i].digits)
      i += 1
    } else if i == left.size or right[j].position < left[i].position {
      builder.push(right[j].position, sign * right[j].digits)
      j += 1
    } else {
      builder.push(left[i].position, left[i].digits + sign * right[j].digits)
      i += 1
      j += 1
    }
  }

  builder.finish()
}

// Adds to a total in place, and works out only the blocks that the addend can affect.
pub fn add_to(edit total: List<Block>, addend: [Block], budget: Size) {
  (start, end) = affected_range(total, addend)
  untouched = total.size - (end - start)
  room = Size.of(budget - untouched) else fail Refusal.over_budget(budget)
  replacement = sum(total[start..end], addend, 1, room) catch :over_budget(_) {
    fail Refusal.over_budget(budget)
  }

  total.replace_range(start, end, replacement)
}

// The range starts one position below the addend, where a block of half the base may change sign.
// It ends at the first gap above the addend, which stops any carry.
fn affected_range(total: [Block], addend: [Block]) -> (Size, Size) {
  if addend.is_empty() { return (0, 0) }
  start = total.partition_point(block => block.position < addend[0].position - 1)
  var end = start, top = addend[addend.size - 1].position
  while end < total.size and total[end].position <= top + 1 {
    top = max(top, total[end].position)
    end += 1
  }

  (start, end)
}
