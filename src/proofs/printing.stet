// Lemmas for printing.stet. None of this is compiled.
part of printing

// `padded` has the digits between zeros, and `text` is what's kept of it once its point is put in.
proof fn point_is_placed(padded: [u8], text: [u8], digits: [u8], exponent: Int) {
  spec (first, point) = (max(-exponent, 0), max(exponent, 0) + 1)
  spec end = first + digits.size

  require digits.size > 0, max(end, point) <= padded.size, padded[first..end] == digits
  require every i in 0..padded.size { first <= i < end or padded[i] == '0' }
  require text.size == if end > point { end + 1 } else { point }
  require every i in 0..text.size {
    text[i] == if i < point { padded[i] } else if i == point { '.' } else { padded[i - 1] }
  }

  claim text == plainly(digits, exponent)
}

// If 18 digits spell a number and then zeros, the first of them spell that number.
proof fn spelled_start(digits: [u8], count: Int, number: Int) {
  require are_digits(digits),
    0 <= count <= digits.size,
    spelled(digits) == number * pow10(digits.size - count)
  claim spelled(digits[..count]) == number and every i in count..digits.size { digits[i] == '0' }
}

proof fn same_run_start(blocks: [Block], end: Int, i: Int) {
  require 0 <= i < end <= blocks.size
  decreases i
  claim run_start(blocks[..end], i) == run_start(blocks, i)

  if i > 0 { same_run_start(blocks, end, i - 1) }
}

// How many more reads it takes to get to the lowest block.
spec fn positions_left(reader: Reader) -> Int {
  bottom = reader.rest.first() else return 0
  max(reader.position + 1 - bottom.position, 0)
}
