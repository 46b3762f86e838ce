// Lemmas for parsing.stet. None of this is compiled.
part of parsing

spec fn Numeral.value(self) -> Int {
  @sign * spelled(@whole + @fraction) * ten_to(@exponent - @fraction.size)
}

// What the digits at a position and above are worth.
spec fn Numeral.value_from(self, position: Int) -> Int {
  opaque

  @sign * (
    digits_from(@whole, @exponent, position)
      + digits_from(@fraction, @exponent - @fraction.size, position)
  )
}

// The same for `digits * 10^exponent`.
spec fn digits_from(digits: [u8], exponent: Int, position: Int) -> Int {
  count = min(max(digits.size + exponent - position * digits_per_block, 0), digits.size)
  spelled(digits[..count]) * ten_to(exponent + digits.size - count)
}

// The 18 digits before an index, with zeros for any that are outside the text.
spec fn block_before(digits: [u8], point: Int) -> Int {
  (start, end) = (max(point - digits_per_block, 0), min(point, digits.size))
  if start >= end { 0 } else { spelled(digits[start..end]) * pow10(point - end) }
}

// A block's digits leave room for those that follow the text, and it's short if the text starts
// late.
proof fn block_is_small(digits: [u8], point: Int) {
  require are_digits(digits)

  spec block = block_before(digits, point)
  claim 0 <= block < base and block < pow10(point)
  claim block == 0 or block + pow10(point - digits.size) <= base

  (start, end) = (max(point - digits_per_block, 0), min(point, digits.size))
  if start < end {
    tens.spelled_is_small(digits[start..end])
    pow10_of_sum(end - start, point - end)
    pow10_grows(point - start, digits_per_block)
  }
}

proof fn one_more_block(digits: [u8], exponent: Int, position: Int) {
  require exponent >= tens.unit_exponent(), position >= Int.min_value()

  spec point = digits.size + exponent - position * digits_per_block
  claim digits_from(digits, exponent, position)
    == digits_from(digits, exponent, position + 1) + block_before(digits, point) * weight(position)

  (start, end) = (max(point - digits_per_block, 0), min(point, digits.size))
  if start < end {
    tens.spelled_join(digits[..start], digits[start..end])
    tens.weight_is_ten_to(position)
    tens.tens_apart(position * digits_per_block, exponent + digits.size - end)
    tens.tens_apart(exponent + digits.size - end, exponent + digits.size - start)
  }
}

proof fn has_all_or_none(numeral: Numeral, position: Int) {
  spec (exponent, places) = (numeral.exponent, numeral.fraction.size)
  claim if position * digits_per_block <= exponent - places {
    numeral.value_from(position) == numeral.value()
  }

  claim if position * digits_per_block >= exponent + numeral.whole.size {
    numeral.value_from(position) == 0
  }

  unfold numeral.value_from(position)
  tens.spelled_join(numeral.whole, numeral.fraction)
  tens.tens_apart(exponent - places, exponent)
}

proof fn rest_is_whole(numeral: Numeral, position: Int) {
  require position >= Int.min_value()
  claim is_whole_at(numeral.value_from(position), position)

  (whole, fraction, exponent) = (numeral.whole, numeral.fraction, numeral.exponent)
  digits_from_are_whole(whole, exponent, position)
  digits_from_are_whole(fraction, exponent - fraction.size, position)
}

proof fn digits_from_are_whole(digits: [u8], exponent: Int, position: Int) {
  require position >= Int.min_value()
  claim is_whole_at(digits_from(digits, exponent, position), position)

  count = min(max(digits.size + exponent - position * digits_per_block, 0), digits.size)
  if count > 0 {
    last = exponent + digits.size - count
    tens.weight_is_ten_to(position)
    tens.tens_apart(position * digits_per_block, last)
  }
}

spec fn total_of_columns(columns: [(ColumnPosition, Column)]) -> Int {
  columns.sum(column => column.1 * weight(column.0))
}

proof fn columns_are_whole(columns: [(ColumnPosition, Column)], lowest: ColumnPosition) {
  require every column in columns { column.0 >= lowest }
  decreases columns.size
  claim is_whole_at(total_of_columns(columns), lowest)

  if columns.last() is some(last) {
    earlier = columns[..columns.size - 1]
    columns_are_whole(earlier, lowest)
    divisibility.digits_are_whole(last.1, last.0, lowest)
  }
}

// Whether only the top bit of each byte may be set.
spec fn is_marking(marks: u64) -> Bool { marks & 0x7f7f_7f7f_7f7f_7f7f == 0 }

// `point` is the index of the one byte that's marked, or 24 if there's none.
proof fn one_mark(marks: (u64, u64, u64), mark: u64, point: Int) {
  require is_marking(marks.0), is_marking(marks.1), is_marking(marks.2)
  require mark == (marks.0 >> 2) | (marks.1 >> 1) | marks.2, mark & (mark -% 1) == 0
  require point
    == if mark == 0 {
      24
    } else {
      8 * (mark.trailing_zeros() % 8) + mark.trailing_zeros() / 8 - 40
    }

  claim 0 <= point <= 24
  claim every i in 0..24 { (byte_in(marks, i) != 0) == (i == point) }

  bit = mark.trailing_zeros()
  if mark != 0 {
    prove marks.2 == mark & 0x8080_8080_8080_8080 by bits
    prove bit % 8 >= 5
  }
}

proof fn all_but_one_are_digits(words: (u64, u64, u64), marks: (u64, u64, u64), point: Int) {
  require marks == (non_digits(words.0), non_digits(words.1), non_digits(words.2))
  require 0 <= point <= 24, every i in 0..24 { (byte_in(marks, i) != 0) == (i == point) }
  claim every i in 0..24 { (byte_in(words, i) > 9) == (i == point) }
}

// With its point cleared, a text's words spell its whole part, a 0 and its fraction.
proof fn everyday_digits(text: [u8], loaded: (u64, u64, u64), digits: (u64, u64, u64), point: Int) {
  require 1 <= text.size <= 24,
    24 - text.size <= point <= 24,
    point == 24 or text[text.size - 24 + point] == '.'
  require every i in 0..24 {
    byte_in(loaded, i) == digit_or_zero(text, text.size - 24 + i)
  }

  require every i in 0..24 { (byte_in(loaded, i) > 9) == (i == point) }
  require every i in 0..24 {
    byte_in(digits, i) == if i == point { byte_in(loaded, i) & 0x80 } else { byte_in(loaded, i) }
  }

  spec at = text.size - 24 + point
  spec cleared = if point == 24 { text } else { text.with_item_at(at, '0') }
  claim are_digits(cleared) and words.first_digits(digits, 24) == spelled(cleared)
  claim words.has_digits(digits.0) and words.has_digits(digits.1) and words.has_digits(digits.2)

  prove every i in 0..text.size { cleared[i] is '0'..='9' } by { words.digit_bytes(text[i]) }

  words.words_hold_digits(digits, cleared)
}

proof fn everyday_parts(text: [u8], whole_end: Int, places: Int, whole: Int, rest: Int) {
  require 0 <= whole_end,
    0 <= places <= digits_per_block,
    whole_end + places + 1 == text.size or (whole_end == text.size and places == 0)

  spec cleared = if whole_end == text.size { text } else { text.with_item_at(whole_end, '0') }
  spec unit = pow10(text.size - whole_end)

  require are_digits(cleared), whole * unit + rest == spelled(cleared), 0 <= rest < unit

  claim are_digits(text[..whole_end]) and are_digits(text[text.size - places..])
  claim whole == spelled(text[..whole_end]) and rest == spelled(text[text.size - places..])
  claim rest * pow10(digits_per_block - places) < base

  fraction = text[text.size - places..]
  tens.spelled_is_small(fraction)
  if whole_end < text.size {
    tens.spelled_join(text[..whole_end] + ['0'], fraction)
    prove spelled(cleared) == spelled(text[..whole_end]) * unit + spelled(fraction)
  }

  pow10_of_sum(places, digits_per_block - places)
}

proof fn everyday_value(bytes: [u8], whole_end: Int, places: Int) {
  spec start = Int(bytes.first() == '-')
  spec text = bytes[start..]

  require 0 <= whole_end, 0 <= places <= digits_per_block, whole_end + places > 0
  require (whole_end + places + 1 == text.size and text[whole_end] == '.')
    or (whole_end == text.size and places == 0)

  spec (whole, fraction) = (text[..whole_end], text[text.size - places..])

  require are_digits(whole), are_digits(fraction)

  claim read_numeral(bytes) == :number(
    sign_at(bytes, 0) * (
      spelled(whole) * weight(0) + spelled(fraction) * pow10(digits_per_block - places) * weight(-1)
    )
  )

  prove bytes[start..start + whole_end] == whole and bytes[bytes.size - places..] == fraction
  prove read_numeral(bytes)
    == :number(sign_at(bytes, 0) * spelled(whole + fraction) * ten_to(-places))

  tens.spelled_join(whole, fraction)
  tens.weight_is_ten_to(0)
  tens.tens_apart(-places, 0)
  tens.tens_apart(-digits_per_block, -places)
}
