// How a value should be written, for claims, and why that reads back as the same value. It shares
// no code with printing.stet. None of this is compiled.
import ../blocks { Block, digits_per_block, is_canonical, max_position, next_weight, value_of }
import ../exponents
import ../lemmas
import ./divisibility
import ./grammar { exponent_at, is_plain_numeral, numeral_at, read_numeral, read_sum, sum_from }
import ./tens {
  are_digits, first_exponent, last_exponent, significant_digits, spelled, ten_to, unit_exponent,
}

// A value as one numeral.
pub spec fn numeral_of(value: Int) -> [u8] {
  opaque

  if value == 0 { return "0" }
  (if value < 0 { ['-'] } else { [] })
    + with_point(digits_of(value.abs()), first_exponent(value.abs()))
}

// A value's digits, from the first that isn't 0 to the last.
pub spec fn digits_of(magnitude: Int) -> [u8] {
  opaque

  decimal(magnitude / ten_to(last_exponent(magnitude)))
}

// Writes digits whose first stands for 10^exponent.
pub spec fn with_point(digits: [u8], exponent: Int) -> [u8] {
  opaque

  if -6 <= exponent <= 20 { return plainly(digits, exponent) }
  plainly(digits, 0) + ['e'] + signed_decimal(exponent)
}

// The same with no `e`, however many zeros that takes.
pub spec fn plainly(digits: [u8], exponent: Int) -> [u8] {
  point = max(exponent, 0) + 1
  padded = zeros(-exponent) + digits + zeros(point - digits.size)
  if padded.size > point { padded[..point] + ['.'] + padded[point..] } else { padded }
}

// A value as one numeral with this many places, and no exponent.
pub spec fn fixed_numeral_of(value: Int, places: Int) -> [u8] {
  opaque

  (digits, point) = (fixed_digits(value, places), whole_digits(value))
  (if value < 0 { ['-'] } else { [] })
    + digits[..point]
    + if places > 0 { ['.'] + digits[point..] } else { [] }
}

// All of that numeral's digits.
pub spec fn fixed_digits(value: Int, places: Int) -> [u8] {
  claim result.size >= whole_digits(value) + max(places, 0)

  own = if value == 0 { [] } else { zeros(-first_exponent(value)) + digits_of(value.abs()) }
  own + zeros(whole_digits(value) + max(places, 0) - own.size)
}

// How many of them are before the point. There's a 0 there if there's no whole part.
pub spec fn whole_digits(value: Int) -> Int {
  if value == 0 { 1 } else { max(first_exponent(value), 0) + 1 }
}

// Whether a value has no digits after this many places.
pub spec fn fits_places(value: Int, places: Int) -> Bool {
  0 <= places <= -unit_exponent() and (value == 0 or last_exponent(value) >= -places)
}

pub spec fn zeros(count: Int) -> [u8] {
  claim result.size == max(count, 0) and every byte in result { byte == '0' }

  repeated_byte('0', max(count, 0))
}

pub proof fn digits_are_right(magnitude: Int) {
  require magnitude > 0

  spec digits = digits_of(magnitude)
  claim are_digits(digits) and digits.size == significant_digits(magnitude) and digits.size > 0
  claim spelled(digits) * ten_to(last_exponent(magnitude)) == magnitude

  last = last_exponent(magnitude)
  tens.last_exponent_reaches(magnitude, last)
  starts_at_first_digit(digits, last)
}

// Digits have no leading zero just if the first of them is their value's first.
proof fn starts_at_first_digit(digits: [u8], exponent: Int) {
  require are_digits(digits), digits.size > 0, exponent >= unit_exponent(), spelled(digits) > 0
  claim (digits[0] != '0')
    == (first_exponent(spelled(digits) * ten_to(exponent)) == exponent + digits.size - 1)

  (value, first) = (spelled(digits) * ten_to(exponent), exponent + digits.size - 1)
  tens.spelled_is_small(digits[1..])
  tens.spelled_join(digits[..1], digits[1..])
  tens.tens_apart(exponent, first)
  tens.first_exponent_reaches(value, first)
  tens.first_exponent_reaches(value, first + 1)
}

// Any digits that spell a value from its first digit on are `digits_of` it, and then zeros.
pub proof fn trimmed_digits(digits: [u8], count: Int, magnitude: Int) {
  spec exponent = first_exponent(magnitude) - digits.size + 1

  require are_digits(digits),
    exponent >= unit_exponent(),
    spelled(digits) * ten_to(exponent) == magnitude
  require 0 < count <= digits.size,
    digits[count - 1] != '0',
    every i in count..digits.size { digits[i] == '0' }

  claim digits[..count] == digits_of(magnitude)

  (kept, last) = (digits[..count], exponent + digits.size - count)
  tens.spelled_join(kept, digits[count..])
  tens.spelled_is_small(digits[count..])
  tens.tens_apart(exponent, last)
  prove spelled(kept) * ten_to(last) == magnitude and spelled(kept) % 10 != 0
  starts_at_first_digit(kept, last)
  one_decimal(kept)

  tens.last_exponent_reaches(magnitude, last)
  tens.last_exponent_reaches(magnitude, last + 1)
  divisibility.divides_scaled(10, spelled(kept), ten_to(last))
  prove last_exponent(magnitude) == last and magnitude / ten_to(last) == spelled(kept)
}

pub proof fn sign_leaves_digits(value: Int) {
  decreases value.abs()
  claim first_exponent(-value) == first_exponent(value)
    and last_exponent(-value) == last_exponent(value)

  if value != 0 { sign_leaves_digits(value / 10) }
}

// Whether a value's numeral has an exponent that can be read.
pub spec fn is_writable(value: Int) -> Bool {
  value == 0 or first_exponent(value).abs() <= 2 * max_position * digits_per_block
}

pub proof fn blocks_are_writable(blocks: [Block]) {
  require is_canonical(blocks)
  claim is_writable(value_of(blocks))
  claim if blocks.last() is some(top) {
    first_exponent(value_of(blocks)) < (top.position + 1) * digits_per_block
  }

  if blocks.last() is some(top) {
    lemmas.lower_blocks_are_small(blocks[..blocks.size - 1], top.position, top.digits)
    next_weight(top.position - 1)
    next_weight(top.position)
    tens.weight_is_ten_to(top.position - 1)
    tens.weight_is_ten_to(top.position + 1)
    tens.first_exponent_reaches(value_of(blocks), (top.position - 1) * digits_per_block)
    tens.first_exponent_reaches(value_of(blocks), (top.position + 1) * digits_per_block)
  }
}

pub proof fn numeral_is_right(value: Int) {
  require is_writable(value)
  claim read_numeral(numeral_of(value)) == :number(value)
  claim numeral_of(value).size <= significant_digits(value) + 23

  reads_back(numeral_of(value), 0, value)
  if value != 0 {
    sign_leaves_digits(value)
    digits_are_right(value.abs())
  }
}

pub proof fn fixed_numeral_is_right(value: Int, places: Int) {
  require fits_places(value, places)

  spec text = fixed_numeral_of(value, places)
  claim is_plain_numeral(text, places) and (text.get(0) == '-') == (value < 0)
  claim read_numeral(text) == :number(value)
  claim text.size == Int(value < 0) + whole_digits(value) + Int(places > 0) + places

  fixed_digits_are_right(value, places)
  start = Int(value < 0)
  point = start + whole_digits(value)
  prove text[start..point] + text[point + Int(places > 0)..] == fixed_digits(value, places)
  reads_parts(text, 0, start, point, text.size, 0, text.size)
}

pub proof fn fixed_digits_are_right(value: Int, places: Int) {
  require fits_places(value, places)

  spec digits = fixed_digits(value, places)
  claim are_digits(digits) and digits.size == whole_digits(value) + places
  claim digits[0] != '0' or whole_digits(value) == 1
  claim spelled(digits) * ten_to(-places) == value.abs()

  if value == 0 {
    tens.spelled_is_small(digits)
    return
  }

  sign_leaves_digits(value)
  digits_are_right(value.abs())
  (own, last) = (digits_of(value.abs()), last_exponent(value))
  starts_at_first_digit(own, last)
  (before, behind) = (zeros(-first_exponent(value)), zeros(last + places))
  tens.spelled_is_small(before)
  tens.spelled_is_small(behind)
  tens.spelled_join(before + own, behind)
  tens.tens_apart(-places, last)
}

// A numeral reads back in a longer text too, if a space follows it.
pub proof fn reads_back(text: [u8], start: Int, value: Int) {
  spec end = start + numeral_of(value).size

  require is_writable(value), 0 <= start, end <= text.size, text[start..end] == numeral_of(value)
  require end == text.size or text[end] == ' '

  claim numeral_at(text, start).0 == :number(value) and numeral_at(text, start).1 == end

  if value == 0 {
    prove spelled(text[start..end] + text[end..end]) == 0
    return
  }

  sign_leaves_digits(value)
  digits_are_right(value.abs())
  (digits, exponent) = (digits_of(value.abs()), first_exponent(value))
  shown = if -6 <= exponent <= 20 { exponent } else { 0 }
  whole_start = start + Int(value < 0)
  digits_end = whole_start + plainly(digits, shown).size
  prove text[whole_start..end] == with_point(digits, exponent) and (value > 0 or text[start] == '-')
  if shown != exponent { reads_exponent(text, digits_end, end, exponent) }

  reads_plainly(text, start, whole_start, digits, shown, exponent - shown, end)
}

pub proof fn reads_whole_number(text: [u8], number: Int) {
  require text == signed_decimal(number)
  claim read_numeral(text) == :number(number * ten_to(0))

  (start, digits) = (Int(number < 0), decimal(number.abs()))
  decimal_back(number.abs())
  reads_parts(text, 0, start, text.size, text.size, 0, text.size)
}

proof fn reads_exponent(text: [u8], start: Int, end: Int, exponent: Int) {
  require 0 <= start <= end <= text.size, text[start..end] == ['e'] + signed_decimal(exponent)
  require end == text.size or text[end] == ' '
  claim text[start] == 'e' and exponent_at(text, start) == (some(exponent), end)

  decimal_back(exponent.abs())
}

proof fn reads_plainly(
  text: [u8],
  start: Int,
  whole_start: Int,
  digits: [u8],
  shown: Int,
  exponent: Int,
  end: Int,
) {
  spec after = whole_start + plainly(digits, shown).size
  spec last = exponent + shown - digits.size + 1

  require 0 <= start,
    after <= text.size,
    are_digits(digits),
    digits.size > 0,
    last >= unit_exponent()
  require whole_start == start or (whole_start == start + 1 and text.get(start) == '-')
  require text[whole_start..after] == plainly(digits, shown)
  require after == text.size or text[after] is ' ' | 'e'
  require exponent_at(text, after) == (some(exponent), end),
    exponent.abs() <= 2 * max_position * digits_per_block

  claim numeral_at(text, start).0
    == :number((if whole_start > start { -1 } else { 1 }) * spelled(digits) * ten_to(last))
  claim numeral_at(text, start).1 == end

  point = max(shown, 0) + 1
  (before, behind) = (zeros(-shown), zeros(point - digits.size))
  padded = before + digits + behind
  prove text[whole_start..whole_start + point] == padded[..point]
  reads_parts(text, start, whole_start, whole_start + point, after, exponent, end)
  tens.spelled_is_small(before)
  tens.spelled_is_small(behind)
  tens.spelled_join(before, digits)
  tens.spelled_join(before + digits, behind)
  tens.tens_apart(exponent - (padded.size - point), last)
}

// What `numeral_at` gives, once it's known where a numeral's parts are.
proof fn reads_parts(
  text: [u8],
  start: Int,
  whole_start: Int,
  whole_end: Int,
  after: Int,
  exponent: Int,
  end: Int,
) {
  spec fraction_start = whole_end + Int(after > whole_end)

  require 0 <= start <= whole_start < whole_end <= after <= text.size
  require whole_start == start or (whole_start == start + 1 and text[start] == '-')
  require are_digits(text[whole_start..whole_end]), are_digits(text[fraction_start..after])
  require after == whole_end or text[whole_end] == '.',
    after == text.size or text[after] is ' ' | 'e'
  require exponent_at(text, after) == (some(exponent), end),
    exponent.abs() <= 2 * max_position * digits_per_block

  spec coefficient = spelled(text[whole_start..whole_end] + text[fraction_start..after])
  claim numeral_at(text, start).0 == :number(
    (if whole_start > start { -1 } else { 1 }) * coefficient
      * ten_to(exponent - (after - fraction_start))
  )
  claim numeral_at(text, start).1 == end
}

// A numeral for each run of neighboring blocks, with " + " or " - " in place of each gap.
pub spec fn exact_text_of(blocks: [Block]) -> [u8] {
  start = run_start(blocks, blocks.size - 1)
  numeral_of(value_of(blocks[start..])) + later_terms(blocks[..start])
}

pub spec fn later_terms(blocks: [Block]) -> [u8] {
  opaque

  decreases blocks.size

  if blocks.size == 0 { return [] }
  start = run_start(blocks, blocks.size - 1)
  term = value_of(blocks[start..])
  [' ', if term < 0 { '-' } else { '+' }, ' ']
    + numeral_of(term.abs())
    + later_terms(blocks[..start])
}

// Where the run that has this index starts.
pub spec fn run_start(blocks: [Block], i: Int) -> Int {
  require i < blocks.size
  decreases i
  claim 0 <= result <= max(i, 0)
  claim i < 0 or blocks[i].position - blocks[result].position == i - result

  if i <= 0 { return 0 }
  if blocks[i - 1].position + 1 == blocks[i].position { run_start(blocks, i - 1) } else { i }
}

// A block's 18 digits, and the most that a run adds to them.
pub const max_bytes_per_block = digits_per_block + 3 + 23

pub proof fn sum_is_right(blocks: [Block]) {
  require is_canonical(blocks)
  claim read_sum(exact_text_of(blocks)) == :number(value_of(blocks))
  claim exact_text_of(blocks).size <= max(blocks.size, 1) * max_bytes_per_block

  start = run_start(blocks, blocks.size - 1)
  top_run(blocks)
  terms_read_back(exact_text_of(blocks), 0, 1, 0, value_of(blocks[start..]), blocks[..start])
}

proof fn top_run(blocks: [Block]) {
  require is_canonical(blocks)

  spec start = run_start(blocks, blocks.size - 1)
  spec term = value_of(blocks[start..])
  claim is_canonical(blocks[..start]) and value_of(blocks) == value_of(blocks[..start]) + term
  claim is_writable(term) and is_writable(term.abs())
  claim max(numeral_of(term).size, numeral_of(term.abs()).size) + 3
    <= max(blocks.size - start, 1) * max_bytes_per_block

  blocks_are_writable(blocks[start..])
  sign_leaves_digits(term)
  numeral_is_right(term)
  if blocks.size > 0 { exponents.ends_with(blocks[start..], 0) }
}

proof fn terms_read_back(text: [u8], at: Int, sign: Int, total: Int, term: Int, blocks: [Block]) {
  require is_canonical(blocks), is_writable(term), 0 <= at <= text.size
  require text[at..] == numeral_of(term) + later_terms(blocks)
  decreases blocks.size
  claim sum_from(text, at, sign, total) == :number(total + sign * term + value_of(blocks))
  claim later_terms(blocks).size <= blocks.size * max_bytes_per_block

  end = at + numeral_of(term).size
  prove text[at..end] == numeral_of(term) and text[end..] == later_terms(blocks)
  if blocks.size > 0 {
    start = run_start(blocks, blocks.size - 1)
    next = value_of(blocks[start..])
    top_run(blocks)
    numeral_has_no_space(next.abs())
    prove text[end + 3] == numeral_of(next.abs())[0]
    terms_read_back(
      text,
      end + 3,
      if next < 0 { -1 } else { 1 },
      total + sign * term,
      next.abs(),
      blocks[..start],
    )
  }

  reads_back(text, at, term)
}

pub proof fn numeral_has_no_space(value: Int) {
  claim numeral_of(value).size > 0 and every byte in numeral_of(value) { ' ' < byte < 0x80 }
}
