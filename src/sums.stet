// Adds and subtracts by merging lists of blocks.
import ./blocks { Block, Builder }

pub type Sign = Int where it == -1 or it == 1

// Returns `left + sign * right`.
pub fn sum(left: [Block], right: [Block], sign: Sign, budget: Size) -> List<Block> {
  var builder = Builder.new(budget, left.size + right.size), i = 0, j = 0
  while i < left.size or j < right.size {
    if j == right.size or (i < left.size and left[i].position < right[j].position) {
      builder.push(left[i].position, left[i].digits)
      i += 1
    } else if i == left.size or right[j].position < left[i].position {
      builder.push(right[j].position, sign * right[j].digits)
      j += 1
    } else {
      builder.push(left[i].position, left[i].digits + sign * right[j].digits)
      i += 1
      j += 1
    }
  }

  builder.finish()
}
