// Makes a new sum or difference, for `plus` and `minus`. Two short values that are close in size
// are added in words, and any others by merging their blocks. totals.stet adds in place.
import ./blocks {
  Amount, Block, Builder, Digits, Position, Sign, base, half, is_canonical, may_follow, next_weight,
  value_of,
}
import ./packed { Packed, Short, short_value }
import ./specs/divisibility { is_whole_at }
import ./specs/needs { is_due }

// Returns `left + sign * right`.
pub fn sum(left: Packed, right: Packed, sign: Sign, budget: Size) -> Packed {
  claim if succeeds { result.value() == left.value() + sign * right.value() }
  claim if succeeds { result.block_count() <= budget }
  claim if fails refusal { is_due(refusal, left.value() + sign * right.value(), budget) }

  if left.is_short() and right.is_short() {
    (ours, theirs) = (left.short(), right.short())
    proof short_value(left)
    proof short_value(right)
    if (ours.position - theirs.position).abs() <= 1 {
      return short_sum(ours, theirs, sign).within(budget)
    }
  }

  Packed.of(
    left.with_blocks(ours => right.with_blocks(theirs => merged_sum(ours, theirs, sign, budget)))
  )
}

inline fn short_sum(left: Short, right: Short, sign: Sign) -> Packed {
  proved require (left.position - right.position).abs() <= 1
  proved require left.high <= half and right.high <= half

  claim result.value() == left.value() + sign * right.value() and result.block_count() <= 4

  top = max(left.position, right.position)
  proof next_weight(top - 2)
  proof next_weight(top - 1)
  proof next_weight(top)
  (ours, theirs) = (digits_up_to(top, left, 1), digits_up_to(top, right, sign))
  (middle, upper) = (ours[1] + theirs[1], ours[2] + theirs[2])
  (first_carry, first) = carry_under(ours[0] + theirs[0], middle)
  (second_carry, second) = carry_under(middle + first_carry, upper)
  (fourth, third) = carry_under(upper + second_carry, 0)
  Packed.of_four(top - 2, [first, second, third, fourth])
}

// The digits of `sign * value` at three positions. Its own highest is `top` or the one below.
inline fn digits_up_to(top: Int, value: Short, sign: Sign) -> [Int; 3] {
  (high, low) = (sign * value.sign * value.high, sign * value.sign * value.low)
  if value.position == top { [0, low, high] } else { [low, high, 0] }
}

// Returns a column's carry and its digits. Half the base is carried if that makes `above` even.
pub inline fn carry_under(column: Int, above: Int) -> (Int, Digits) {
  limit = half - above.floor_mod(2)
  carry = Int(column > limit) - Int(column < -limit)
  (carry, column - carry * base)
}

// Returns the blocks of `left + sign * right`.
pub fn merged_sum(left: [Block], right: [Block], sign: Sign, budget: Size) -> List<Block> {
  proved require is_canonical(left) and is_canonical(right)
  spec exact = value_of(left) + sign * value_of(right)

  claim if succeeds { is_canonical(result) and result.size <= budget }
  claim if succeeds { value_of(result) == exact }
  claim if fails refusal { is_due(refusal, exact, budget) }

  merge(left, right, sign, budget, left.size).blocks
}

// The lowest blocks of a sum. Its others are the left operand's, after the first `taken`.
pub data Merged { blocks: List<Block>, taken: Size }

// Merges all of `right` with at least `count` of `left`'s blocks, and with any more that change.
pub inline fn merge(
  left: [Block],
  right: [Block],
  sign: Sign,
  budget: Size,
  count: Size,
) -> Merged {
  proved require is_canonical(left) and is_canonical(right) and count <= left.size
  spec exact = value_of(left) + sign * value_of(right)

  claim if succeeds { is_canonical(result.blocks) and result.blocks.size <= budget }
  claim if succeeds { count <= result.taken <= left.size }
  claim if succeeds {
    value_of(result.blocks) == value_of(left[..result.taken]) + sign * value_of(right)
  }

  claim if fails refusal { is_due(refusal, exact, budget) }
  claim if succeeds and result.blocks.first() is some(bottom) {
    every lower: Block {
      if is_below_sum(lower, left, right) { may_follow(lower, bottom) }
    }
  }

  claim if succeeds and result.blocks.last() is some(top) and result.taken < left.size {
    may_follow(top, left[result.taken])
  }

  var builder = Builder.new(budget, count + right.size, proof_only(Amount { value: exact }))
  var i = 0, j = 0
  while i < count or j < right.size or (i < left.size and not builder.ends_under(left[i])) {
    invariant builder.value() == value_of(left[..i]) + sign * value_of(right[..j])
    invariant i == left.size or builder.next <= left[i].position
    invariant j == right.size or builder.next <= right[j].position
    invariant every lower: Block {
      if is_below_sum(lower, left, right) { builder.follows(lower) }
    }

    if j == right.size or (i < left.size and left[i].position < right[j].position) {
      proof rest_is_above(left, i + 1, right, j, sign, left[i].position)
      builder.push(left[i].position, left[i].digits)
      i += 1
    } else if i == left.size or right[j].position < left[i].position {
      proof rest_is_above(left, i, right, j + 1, sign, right[j].position)
      builder.push(right[j].position, sign * right[j].digits)
      j += 1
    } else {
      proof rest_is_above(left, i + 1, right, j + 1, sign, left[i].position)
      builder.push(left[i].position, left[i].digits + sign * right[j].digits)
      i += 1
      j += 1
    }
  }

  Merged { blocks: builder.finish(), taken: i }
}

// Whether a block is too low for the sum of `left` and `right` to affect it.
pub spec fn is_below_sum(lower: Block, left: [Block], right: [Block]) -> Bool {
  (every block in left { may_follow(lower, block) })
    and every block in right { lower.position + 1 < block.position }
}

// What hasn't been merged yet has no digits at or below the position that's being pushed.
proof fn rest_is_above(
  left: [Block],
  i: Int,
  right: [Block],
  j: Int,
  sign: Sign,
  position: Position,
) {
  require is_canonical(left), 0 <= i <= left.size, i == left.size or left[i].position > position
  require is_canonical(right), 0 <= j <= right.size, j == right.size or right[j].position > position
  claim is_whole_at(
    value_of(left) - value_of(left[..i]) + sign * (value_of(right) - value_of(right[..j])),
    position + 1,
  )

  divisibility.upper_blocks_are_whole(left, i, position + 1)
  divisibility.upper_blocks_are_whole(right, j, position + 1)
}
