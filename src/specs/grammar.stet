// What a text means as a number, for claims. It reads a byte at a time, and shares no code with
// parsing.stet. None of this is compiled.
import ../blocks { digits_per_block, max_position }
import ../refusal { Refusal }
import ./needs { is_due }
import ./tens { are_digits, spelled, ten_to }

pub spec type Reading =
  | number(Int)
  // The text stops being a number at this offset.
  | malformed(Int)
  // A numeral that isn't 0 has an exponent beyond ±3.6e18.
  | huge_exponent

// Whether a refusal tells the truth about a text.
pub spec fn Reading.calls_for(self, refusal: Refusal, budget: Int) -> Bool {
  match self {
    :number(value) => is_due(refusal, value, budget)
    :malformed(at) => refusal is :malformed(named) and named == at
    :huge_exponent => refusal is :out_of_range
  }
}

// Reads a text that should be one numeral.
pub spec fn read_numeral(text: [u8]) -> Reading {
  (reading, end) = numeral_at(text, 0)
  if reading is :number(_) and end < text.size { :malformed(end) } else { reading }
}

// Whether a text is an optional minus sign, a whole part with no leading zeros, and then a point
// and just this many digits. With no places, it has no point.
pub spec fn is_plain_numeral(text: [u8], places: Int) -> Bool {
  start = Int(text.get(0) == '-')
  point = text.size - places - Int(places > 0)
  places >= 0
    and start < point
    and are_digits(text[start..point])
    and (text[start] != '0' or point == start + 1)
    and (places == 0 or (text[point] == '.' and are_digits(text[point + 1..])))
}

// Reads numerals that are joined by + or -, with at least one space on each side of those.
pub spec fn read_sum(text: [u8]) -> Reading { sum_from(text, 0, 1, 0) }

// The terms before `start` came to `total`, and the next one is added with this sign.
pub spec fn sum_from(text: [u8], start: Int, sign: Int, total: Int) -> Reading {
  opaque

  require 0 <= start <= text.size
  decreases text.size - start

  (reading, end) = numeral_at(text, start)
  :number(term) = reading else return reading
  if end == text.size { return :number(total + sign * term) }

  operator = spaces_end(text, end)
  if operator == end or not has_sign(text, operator) { return :malformed(operator) }
  if text.get(operator + 1) != ' ' { return :malformed(operator + 1) }
  sum_from(text, spaces_end(text, operator + 1), sign_at(text, operator), total + sign * term)
}

// Whether each sign that comes after a digit or a point has a space on both sides, from `start` on.
// That's what tells a sum from a date or a range, and it doesn't depend on how numerals are read.
pub spec fn has_spaced_joins(text: [u8], start: Int) -> Bool {
  require 0 <= start

  every at in start..text.size { is_spaced_after(text, at) }
}

spec fn is_spaced_after(text: [u8], at: Int) -> Bool {
  require 0 <= at < text.size

  next = spaces_end(text, at + 1)
  if text[at] is '0'..='9' | '.' and has_sign(text, next) {
    next > at + 1 and text.get(next + 1) == ' '
  } else {
    true
  }
}

// Reads the numeral that begins at `start`, and says where it ends.
pub spec fn numeral_at(text: [u8], start: Int) -> (Reading, Int) {
  opaque

  require 0 <= start <= text.size
  claim start <= result.1 <= text.size

  whole_start = start + Int(has_sign(text, start))
  whole_end = digits_end(text, whole_start)
  fraction_start = whole_end + Int(text.get(whole_end) == '.')
  fraction_end = digits_end(text, fraction_start)
  digits = text[whole_start..whole_end] + text[fraction_start..fraction_end]
  if digits.size == 0 { return (:malformed(fraction_end), fraction_end) }

  (written, end) = exponent_at(text, fraction_end)
  exponent = written else return (:malformed(end), end)
  if spelled(digits) == 0 { return (:number(0), end) }
  if exponent.abs() > 2 * max_position * digits_per_block { return (:huge_exponent, end) }

  places = fraction_end - fraction_start
  (:number(sign_at(text, start) * spelled(digits) * ten_to(exponent - places)), end)
}

// An exponent that's left out is 0, and one with no digits is none.
pub spec fn exponent_at(text: [u8], start: Int) -> (Int?, Int) {
  require 0 <= start <= text.size
  claim start <= result.1 <= text.size

  if text.get(start) != 'e' and text.get(start) != 'E' { return (0, start) }
  first = start + 1 + Int(has_sign(text, start + 1))
  end = digits_end(text, first)
  if end == first { return (none, end) }
  (sign_at(text, start + 1) * spelled(text[first..end]), end)
}

pub spec fn has_sign(text: [u8], at: Int) -> Bool { text.get(at) == '+' or text.get(at) == '-' }

pub spec fn sign_at(text: [u8], at: Int) -> Int {
  if text.get(at) == '-' { -1 } else { 1 }
}

pub spec fn digits_end(text: [u8], start: Int) -> Int {
  require 0 <= start <= text.size
  decreases text.size - start
  claim start <= result <= text.size and are_digits(text[start..result])
  claim result == text.size or text[result] is not '0'..='9'

  if start < text.size and text[start] is '0'..='9' { digits_end(text, start + 1) } else { start }
}

pub spec fn spaces_end(text: [u8], start: Int) -> Int {
  require 0 <= start <= text.size
  decreases text.size - start
  claim start <= result <= text.size and every i in start..result { text[i] == ' ' }
  claim result == text.size or text[result] != ' '

  if text.get(start) == ' ' { spaces_end(text, start + 1) } else { start }
}

pub proof fn digits_end_at(text: [u8], start: Int, end: Int) {
  require 0 <= start <= end <= text.size, are_digits(text[start..end])
  require end == text.size or text[end] is not '0'..='9'
  decreases end - start
  claim digits_end(text, start) == end

  if start < end { digits_end_at(text, start + 1, end) }
}

pub proof fn sums_have_spaced_joins(text: [u8], start: Int, sign: Int, total: Int) {
  require 0 <= start <= text.size, sum_from(text, start, sign, total) is :number(_)
  decreases text.size - start
  claim has_spaced_joins(text, start)

  (reading, end) = numeral_at(text, start)
  if reading is :number(term) and end < text.size {
    operator = spaces_end(text, end)
    next = spaces_end(text, operator + 1)
    sums_have_spaced_joins(text, next, sign_at(text, operator), total + sign * term)
  }
}
