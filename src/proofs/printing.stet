// Lemmas for printing.stet. None of this is compiled.
part of printing

// `padded` has the digits between zeros, and `text` is what's kept of it once its point is put in.
proof fn point_is_placed(padded: [u8], text: [u8], digits: [u8], exponent: Int) {
  spec (first, point) = (max(-exponent, 0), max(exponent, 0) + 1)
  spec end = first + digits.size

  require digits.size > 0, max(end, point) <= padded.size, padded[first..end] == digits
  require every i in 0..padded.size { first <= i < end or padded[i] == '0' }
  require text.size == if end > point { end + 1 } else { point }
  require every i in 0..text.size {
    text[i] == if i < point { padded[i] } else if i == point { '.' } else { padded[i - 1] }
  }

  claim text == plainly(digits, exponent)
}

// The same for a numeral with fixed places, where `text` has its sign too.
proof fn fixed_point_is_placed(padded: [u8], text: [u8], value: Int, places: Int) {
  spec (start, point) = (Int(value < 0), whole_digits(value))

  require fits_places(value, places), point + places <= padded.size
  require if value == 0 {
    every byte in padded { byte == '0' }
  } else {
    holds_digits(padded, value, first_exponent(value))
  }

  require text.size == start + point + Int(places > 0) + places, value >= 0 or text[0] == '-'
  require every i in 0..text.size - start {
    text[start + i] == if i < point { padded[i] } else if i == point { '.' } else { padded[i - 1] }
  }

  claim text == fixed_numeral_of(value, places)

  notation.fixed_digits_are_right(value, places)
}

// Whether some bytes are a value's digits between zeros, with the first where 10^exponent goes.
spec fn holds_digits(padded: [u8], value: Int, exponent: Int) -> Bool {
  first = max(-exponent, 0)
  end = first + digits_of(value.abs()).size
  end <= padded.size
    and padded[first..end] == digits_of(value.abs())
    and every i in 0..padded.size { first <= i < end or padded[i] == '0' }
}

// If 18 digits spell a number and then zeros, the first of them spell that number.
proof fn spelled_start(digits: [u8], count: Int, number: Int) {
  require are_digits(digits),
    0 <= count <= digits.size,
    spelled(digits) == number * pow10(digits.size - count)
  claim spelled(digits[..count]) == number and every i in count..digits.size { digits[i] == '0' }
}

proof fn same_run_start(blocks: [Block], end: Int, i: Int) {
  require 0 <= i < end <= blocks.size
  decreases i
  claim run_start(blocks[..end], i) == run_start(blocks, i)

  if i > 0 { same_run_start(blocks, end, i - 1) }
}

// How many more reads it takes to get to the lowest block.
spec fn positions_left(reader: Reader) -> Int {
  bottom = reader.rest.first() else return 0
  max(reader.position + 1 - bottom.position, 0)
}
