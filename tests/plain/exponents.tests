// Finds where a value's digits would start and end if it were written out.
import /src/blocks { Block, digits_per_block, sign_of }

// The power of ten of the first digit that isn't 0.
pub fn highest_exponent(blocks: [Block]) -> Int {
  require not blocks.is_empty()

  top = blocks[blocks.size - 1]
  borrow = Int(sign_of(blocks[..blocks.size - 1]) == -top.digits.sign())
  leading = top.digits.abs() - borrow

  // If the borrow empties the top block, the position below is left with all of its 18 digits.
  top.position * digits_per_block + if leading == 0 { -1 } else { leading.ilog10() }
}

// The power of ten of the last digit that isn't 0.
pub fn lowest_exponent(blocks: [Block]) -> Int {
  require not blocks.is_empty()

  blocks[0].position * digits_per_block + trailing_zeros(blocks[0])
}

// How many digits there are from the first that isn't 0 to the last, with the gaps filled in.
pub fn significant_digit_count(blocks: [Block]) -> Int {
  if blocks.is_empty() { 0 } else { highest_exponent(blocks) - lowest_exponent(blocks) + 1 }
}

fn trailing_zeros(block: Block) -> Int {
  var rest = block.digits
  for zeros in 0..digits_per_block {
    if rest % 10 != 0 { return zeros }
    rest /= 10
  }

  panic("a block is never 0")
}
