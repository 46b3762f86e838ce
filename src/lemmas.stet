// Facts about lists of blocks that the proofs use. None of this is compiled.
import ./blocks { Block, is_canonical, may_follow, value_of }

pub proof fn each_follows_all_below(blocks: [Block]) {
  require is_canonical(blocks)
  claim every j in 0..blocks.size {
    every i in 0..j { blocks[i].position + (j - i) <= blocks[j].position }
  }

  claim every j in 0..blocks.size {
    every i in 0..j { may_follow(blocks[i], blocks[j]) }
  }
}

pub proof fn value_of_join(lower: [Block], upper: [Block]) {
  claim value_of(lower + upper) == value_of(lower) + value_of(upper)
}

pub proof fn canonical_join(lower: [Block], upper: [Block]) {
  require is_canonical(lower), is_canonical(upper)
  require lower.size == 0 or upper.size == 0 or may_follow(lower[lower.size - 1], upper[0])
  claim is_canonical(lower + upper)
}

// Replacing a range keeps a list canonical if the new blocks fit at both of its ends.
pub proof fn splice(blocks: [Block], start: Int, end: Int, middle: [Block]) {
  require 0 <= start <= end <= blocks.size, is_canonical(blocks), is_canonical(middle)
  require start == 0 or middle.size == 0 or may_follow(blocks[start - 1], middle[0])
  require end == blocks.size or middle.size == 0 or may_follow(middle[middle.size - 1], blocks[end])

  claim is_canonical(blocks[..start] + middle + blocks[end..])
  claim value_of(blocks[..start] + middle + blocks[end..])
    == value_of(blocks) - value_of(blocks[start..end]) + value_of(middle)

  each_follows_all_below(blocks)
  canonical_join(blocks[..start], middle)
  canonical_join(blocks[..start] + middle, blocks[end..])
  value_of_join(blocks[..start], middle)
  value_of_join(blocks[..start] + middle, blocks[end..])
  value_of_join(blocks[..start], blocks[start..end])
  value_of_join(blocks[..end], blocks[end..])
  prove blocks[..start] + blocks[start..end] == blocks[..end]
  prove blocks[..end] + blocks[end..] == blocks
}
