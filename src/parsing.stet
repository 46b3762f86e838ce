// Reads numerals, such as -12.5e1000000000, straight into blocks.
import ./blocks { Block, Builder, Sign, Unsigned, digits_per_block, is_canonical, max_position }
import ./packed { Packed }
import ./powers { divide, powers_of_ten }
import ./refusal { Refusal }
import ./wide { WideBuilder }
import ./words { end_of_digits, last_words, non_digits, words_value }

// Of 24 digits, these have to be 0 for the rest to fit in a u64.
const first_five_digits = 0xff_ffff_ffff

// No text is long enough for its digits to bring a larger exponent back into range.
const max_written_exponent = 2 * max_position * digits_per_block

type WrittenExponent = Int where -max_written_exponent <= it <= max_written_exponent

type Numeral { sign: Sign, whole: [u8], fraction: [u8], exponent: WrittenExponent }

type Scanner { bytes: [u8], at: Size = 0 } where at <= bytes.size

pub inline fn parse(text: Str, budget: Size) -> Packed {
  claim if succeeds { result.block_count() <= budget }

  if parse_everyday(text.bytes) is some(value) { return value.within(budget) }
  parse_any(text, budget)
}

// Reads a numeral with no exponent and up to 18 significant digits, with no loop over its bytes.
// Returns none for anything else, and for a few of those.
inline fn parse_everyday(bytes: [u8]) -> Packed? {
  claim if result is some(value) { value.is_short() }

  is_negative = bytes.first() == '-'
  text = bytes[Int(is_negative)..]
  if not (1 <= text.size <= 24) { return none }

  // One byte may be a point. Its mark's byte says where it is in its word, and its bit which word.
  (first, second, third) = last_words(text)
  marks = (non_digits(first), non_digits(second), non_digits(third))
  mark = (marks.0 >> 2) | (marks.1 >> 1) | marks.2
  bit = mark.trailing_zeros()
  has_point = mark != 0
  places = if has_point { 63 - 8 * (bit % 8) - bit / 8 } else { 0 }
  if mark & (mark -% 1) != 0 or places > digits_per_block or text.size == Int(has_point) {
    return none
  }

  if has_point & (text[text.size - 1 - places] != '.') { return none }

  // The point is read as a 0, which the division then drops.
  digits = (without(first, marks.0), without(second, marks.1), without(third, marks.2))
  if digits.0 & first_five_digits != 0 { return none }
  number = words_value(digits)
  unit = u64(powers_of_ten[places]) * if has_point { 10 } else { 1 }
  (whole, rest) = divide(number, unit)
  fraction = Int(rest) * powers_of_ten[digits_per_block - places]
  Packed.of_magnitude(1 - 2 * Int(is_negative), 0, try Unsigned.of(try Int.of(whole)), fraction)
}

inline fn without(word: u64, marks: u64) -> u64 { word & ~(marks - (marks >> 7)) }

fn parse_any(text: Str, budget: Size) -> Packed {
  claim if succeeds { result.block_count() <= budget }

  var scanner = Scanner { bytes: text.bytes }
  numeral = scanner.numeral()
  if not scanner.is_done() { fail Refusal.malformed(scanner.at) }

  (low, high) = numeral.positions()
  if high - low <= 1 {
    (upper, lower) = (numeral.digits_at(high), numeral.digits_at(high - 1))
    if Packed.of_magnitude(numeral.sign, high, upper, lower) is some(value) {
      return value.within(budget)
    }
  }

  var builder = Builder.new(budget, high - low + 1)
  for position in low..=high {
    builder.push(position, numeral.sign * numeral.digits_at(position))
  }

  Packed.of(builder.finish())
}

// The terms may overlap and come in any order, so their columns are sorted before any is carried.
pub fn parse_sum(text: Str, budget: Size) -> List<Block> {
  claim if succeeds { is_canonical(result) and result.size <= budget }

  var scanner = Scanner { bytes: text.bytes }, columns = List<(Int, Int)>(), sign = 1
  loop {
    numeral = scanner.numeral()
    (low, high) = numeral.positions()
    for position in low..=high {
      columns.push((position, sign * numeral.sign * numeral.digits_at(position)))
    }

    if scanner.is_done() { break }
    sign = scanner.operator()
  }

  columns.sort_by_int(((position, _)) => position)
  var builder = WideBuilder.new(budget, columns.size)
  for (position, column) in columns { builder.add(position, column) }
  builder.finish()
}

// Reads the + or - between two terms, with any spaces around it, and returns it as a sign.
fn Scanner.operator(edit self) -> Int {
  @at = @bytes.skip(@at, " ")
  sign = if @accept('+') { 1 } else if @accept('-') { -1 } else { fail Refusal.malformed(@at) }
  @at = @bytes.skip(@at, " ")
  sign
}

inline fn Scanner.numeral(edit self) -> Numeral {
  sign = @sign()
  whole = @digits()
  fraction = if @accept('.') { @digits() } else { [] }
  if whole.is_empty() and fraction.is_empty() { fail Refusal.malformed(@at) }

  written = if @accept('e') or @accept('E') { @exponent() } else { 0 }
  if written is some(exponent) { return Numeral { sign, whole, fraction, exponent } }

  // Zero is zero whatever its exponent is.
  is_zero = whole.all(digit => digit == '0') and fraction.all(digit => digit == '0')
  if not is_zero { fail Refusal.out_of_range }
  Numeral { sign, whole, fraction, exponent: 0 }
}

// Returns none for an exponent that's well formed, but too large.
inline fn Scanner.exponent(edit self) -> WrittenExponent? {
  sign = @sign()
  digits = @digits()
  if digits.is_empty() { fail Refusal.malformed(@at) }
  if digits.size <= digits_per_block { return sign * Int(words_value(last_words(digits))) }
  WrittenExponent.of(sign * try digits.parse_digits(10))
}

inline fn Scanner.sign(edit self) -> Sign {
  if @accept('-') { return -1 }
  _ = @accept('+')
  1
}

inline fn Scanner.digits(edit self) -> [u8] {
  start = @at
  @at = end_of_digits(@bytes, start)
  @bytes[start..@at]
}

inline fn Scanner.accept(edit self, byte: u8) -> Bool {
  if @bytes.get(@at) != byte { return false }
  @at += 1
  true
}

fn Scanner.is_done(self) -> Bool { @at == @bytes.size }

// The lowest and highest positions that the written digits fall in.
fn Numeral.positions(self) -> (Int, Int) {
  lowest = @exponent - @fraction.size
  highest = @exponent + @whole.size - 1
  (lowest.floor_div(digits_per_block), highest.floor_div(digits_per_block))
}

inline fn Numeral.digits_at(self, position: Int) -> Unsigned {
  shift = @exponent - position * digits_per_block
  units_block(@whole, shift) + units_block(@fraction, shift - @fraction.size)
}

// Returns the 18 digits that are just before the point in `digits * 10^shift`.
inline fn units_block(digits: [u8], shift: Int) -> Int {
  point = digits.size + shift
  start = max(point - digits_per_block, 0)
  end = min(point, digits.size)
  if start >= end { return 0 }
  Int(words_value(last_words(digits[start..end]))) * powers_of_ten[point - end]
}
