// Facts about lists of blocks that the proofs use. None of this is compiled.
import ./blocks {
  Block, base, fits_above, half, is_canonical, may_follow, next_weight, value_of, weight,
}

pub proof fn each_follows_all_below(blocks: [Block]) {
  require is_canonical(blocks)
  claim every j in 0..blocks.size {
    every i in 0..j { blocks[i].position + (j - i) <= blocks[j].position }
  }

  claim every j in 0..blocks.size {
    every i in 0..j { may_follow(blocks[i], blocks[j]) }
  }
}

pub proof fn value_of_join(lower: [Block], upper: [Block]) {
  claim value_of(lower + upper) == value_of(lower) + value_of(upper)
}

// Replacing a range keeps a list canonical if the new blocks fit at both of its ends.
pub proof fn splice(blocks: [Block], start: Int, end: Int, middle: [Block]) {
  require 0 <= start <= end <= blocks.size, is_canonical(blocks), is_canonical(middle)
  require start == 0 or middle.size == 0 or may_follow(blocks[start - 1], middle[0])
  require end == blocks.size or middle.size == 0 or may_follow(middle[middle.size - 1], blocks[end])

  claim is_canonical(blocks[..start] + middle + blocks[end..])
  claim value_of(blocks[..start] + middle + blocks[end..])
    == value_of(blocks) - value_of(blocks[start..end]) + value_of(middle)

  each_follows_all_below(blocks)
  value_of_join(blocks[..start], middle)
  value_of_join(blocks[..end], blocks[end..])
}

pub proof fn weights_grow(low: Int, high: Int) {
  require low <= high
  claim weight(low) <= weight(high)
}

// Whether canonical blocks could have these digits above them.
pub spec fn fits_on(blocks: [Block], position: Int, digits: Int) -> Bool {
  is_canonical(blocks) and if blocks.last() is some(top) { fits_above(top, position, digits) }
}

// The blocks under an even digit are worth less than `half / (base - 1)` at its position, and those
// under an odd digit less than `(half - 1) / (base - 1)`. The two bounds add up to exactly 1.
pub proof fn lower_blocks_are_small(blocks: [Block], position: Int, digits: Int) {
  require fits_on(blocks, position, digits)
  decreases blocks.size
  claim (base - 1) * value_of(blocks).abs() < half * weight(position)
  claim if digits % 2 != 0 {
    (base - 1) * value_of(blocks).abs() < (half - 1) * weight(position)
  }

  if blocks.last() is some(top) {
    lower_blocks_are_small(blocks[..blocks.size - 1], top.position, top.digits)
    next_weight(top.position)
    if position > top.position + 1 { weights_grow(top.position + 2, position) }
    unit = weight(top.position)
    prove if top.digits.abs() < half - 1 { (top.digits * unit).abs() <= (half - 2) * unit }
  }
}

// A larger digit at one position outweighs whatever is below it.
proof fn larger_digit_wins(
  left: [Block],
  larger: Int,
  right: [Block],
  smaller: Int,
  position: Int,
) {
  require fits_on(left, position, larger), fits_on(right, position, smaller), larger > smaller
  claim value_of(left) + larger * weight(position) > value_of(right) + smaller * weight(position)

  lower_blocks_are_small(left, position, larger)
  lower_blocks_are_small(right, position, smaller)
}

// If `left` reaches at least as high as `right`, their digits at its top position give their order.
pub proof fn top_decides(left: [Block], right: [Block]) {
  require is_canonical(left), is_canonical(right)
  claim if left.last() is some(top)
      and (right.size == 0 or right[right.size - 1].position < top.position) {
    (value_of(left) - value_of(right)).sign() == top.digits.sign()
  }

  claim if left.last() is some(ours)
      and right.last() is some(theirs)
      and ours.position == theirs.position
      and ours.digits > theirs.digits {
    value_of(left) > value_of(right)
  }

  if left.last() is some(top) {
    rest = left[..left.size - 1]
    if right.last() is some(other) and other.position >= top.position {
      if other.position == top.position and top.digits > other.digits {
        larger_digit_wins(rest, top.digits, right[..right.size - 1], other.digits, top.position)
      }
    } else if top.digits > 0 {
      larger_digit_wins(rest, top.digits, right, 0, top.position)
    } else {
      larger_digit_wins(right, 0, rest, top.digits, top.position)
    }
  }
}

// Whether this is the first block that isn't below the point, or else the last block.
pub spec fn is_at_point(blocks: [Block], i: Int) -> Bool {
  0 <= i < blocks.size
    and (i == 0 or blocks[i - 1].position < 0)
    and (i == blocks.size - 1 or blocks[i].position >= 0)
}

pub proof fn has_point(blocks: [Block]) {
  require blocks.size > 0
  decreases blocks.size
  claim any i in 0..blocks.size { is_at_point(blocks, i) }

  if not is_at_point(blocks, blocks.size - 1) { has_point(blocks[..blocks.size - 1]) }
}

// Changing the digits in a range keeps a list canonical, if there's no half the base in it or under
// it.
pub proof fn new_digits(before: [Block], after: [Block], start: Int, end: Int) {
  require is_canonical(before), 0 <= start < end <= before.size, after.size == before.size
  require before[..start] == after[..start], before[end..] == after[end..]
  require every i in start..end {
    after[i].position == before[i].position and 0 < after[i].digits.abs() < half
  }

  require start == 0 or before[start - 1].digits.abs() < half

  claim is_canonical(after)
  claim every i in 0..after.size { after[i].position == before[i].position }
  claim value_of(after)
    == value_of(before) - value_of(before[start..end]) + value_of(after[start..end])

  splice(before, start, end, after[start..end])
}
