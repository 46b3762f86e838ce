// Reads numerals, such as -12.5e1000000000, straight into blocks.
import ./blocks {
  Amount, Block, Builder, Column, Sign, Unsigned, base, digits_per_block, is_canonical,
  max_position, value_of, weight,
}
import ./packed { Packed }
import ./powers { divide, powers_of_ten }
import ./refusal { Refusal }
import ./specs/divisibility { is_whole_at }
import ./specs/grammar {
  digits_end, has_sign, numeral_at, read_numeral, read_sum, sign_at, spaces_end, sum_from,
}
import ./specs/tens { are_digits, spelled, ten_to }
import ./wide { WideBuilder, magnitude, max_carry }
import ./words {
  byte_in, byte_of, digit_or_zero, digits_value, end_of_digits, last_words, non_digits, words_value,
}

part proofs/parsing

// Of 24 digits, these have to be 0 for the rest to fit in a u64.
const first_five_digits = 0xff_ffff_ffff

// No text is long enough for its digits to bring a larger exponent back into range.
const max_written_exponent = 2 * max_position * digits_per_block

type WrittenExponent = Int where -max_written_exponent <= it <= max_written_exponent

// Nor can its digits reach further than this.
const max_column_position = 2 * max_position + (1 << 53)

type ColumnPosition = Int where -max_column_position <= it <= max_column_position

type Numeral { sign: Sign, whole: [u8], fraction: [u8], exponent: WrittenExponent }
  claim are_digits(@whole) and are_digits(@fraction)

type Scanner { bytes: [u8], at: Size = 0 } where at <= bytes.size

pub inline fn parse(text: Str, budget: Size) -> Packed {
  claim if succeeds { read_numeral(text.bytes) == :number(result.value()) }
  claim if succeeds { result.block_count() <= budget }
  claim if fails refusal { read_numeral(text.bytes).calls_for(refusal, budget) }

  if parse_everyday(text.bytes) is some(value) { return value.within(budget) }
  parse_any(text, budget)
}

// Reads a numeral with no exponent and up to 18 significant digits, with no loop over its bytes.
// Returns none for anything else, and for a few of those.
inline fn parse_everyday(bytes: [u8]) -> Packed? {
  claim if result is some(value) {
    value.is_short() and read_numeral(bytes) == :number(value.value())
  }

  is_negative = bytes.first() == '-'
  text = bytes[Int(is_negative)..]
  if not (1 <= text.size <= 24) { return none }

  // One byte may be a point. Its mark's byte says where it is in its word, and its bit which word.
  (first, second, third) = last_words(text)
  marks = (non_digits(first), non_digits(second), non_digits(third))
  mark = (marks.0 >> 2) | (marks.1 >> 1) | marks.2
  bit = mark.trailing_zeros()
  has_point = mark != 0
  places = if has_point { 63 - 8 * (bit % 8) - bit / 8 } else { 0 }
  if mark & (mark -% 1) != 0 or places > digits_per_block or text.size == Int(has_point) {
    return none
  }

  spec point = if has_point { 23 - places } else { 24 }
  proof one_mark(marks, mark, point)
  proof all_but_one_are_digits((first, second, third), marks, point)
  if has_point & (text[text.size - 1 - places] != '.') { return none }

  // The point is read as a 0, which the division then drops.
  digits = (without(first, marks.0), without(second, marks.1), without(third, marks.2))
  if digits.0 & first_five_digits != 0 { return none }
  proof everyday_digits(text, (first, second, third), digits, point)
  proof words.nineteen_digits_fit(digits)
  number = words_value(digits)
  unit = u64(powers_of_ten[places]) * if has_point { 10 } else { 1 }
  (whole, rest) = divide(number, unit)
  spec whole_end = text.size - places - Int(has_point)
  proof {
    powers.table_is_right(places)
    powers.table_is_right(digits_per_block - places)
    everyday_parts(text, whole_end, places, whole, rest)
    everyday_value(bytes, whole_end, places)
  }

  fraction = Int(rest) * powers_of_ten[digits_per_block - places]
  Packed.of_magnitude(1 - 2 * Int(is_negative), 0, try Unsigned.of(try Int.of(whole)), fraction)
}

inline fn without(word: u64, marks: u64) -> u64 {
  claim if is_marking(marks) {
    every k in 0..8 {
      byte_of(result, k)
        == if byte_of(marks, k) == 0 { byte_of(word, k) } else { byte_of(word, k) & 0x80 }
    }
  }

  word & ~(marks - (marks >> 7))
}

fn parse_any(text: Str, budget: Size) -> Packed {
  claim if succeeds { read_numeral(text.bytes) == :number(result.value()) }
  claim if succeeds { result.block_count() <= budget }
  claim if fails refusal { read_numeral(text.bytes).calls_for(refusal, budget) }

  var scanner = Scanner { bytes: text.bytes }
  numeral = scanner.numeral()
  if not scanner.is_done() { fail Refusal.malformed(scanner.at) }

  (low, high) = numeral.positions()
  if high - low <= 1 {
    (upper, lower) = (numeral.digits_at(high), numeral.digits_at(high - 1))
    if Packed.of_magnitude(numeral.sign, high, upper, lower) is some(value) {
      return value.within(budget)
    }
  }

  var builder = Builder.new(budget, high - low + 1, proof_only(Amount { value: numeral.value() }))
  for position in low..high + 1 {
    invariant builder.rest() == numeral.value_from(position) and builder.next <= position

    proof rest_is_whole(numeral, position + 1)
    builder.push(position, numeral.sign * numeral.digits_at(position))
  }

  Packed.of(builder.finish())
}

// The terms may overlap and come in any order, so their columns are sorted before any is carried.
pub fn parse_sum(text: Str, budget: Size) -> List<Block> {
  claim if succeeds { read_sum(text.bytes) == :number(value_of(result)) }
  claim if succeeds { is_canonical(result) and result.size <= budget }
  claim if fails refusal { read_sum(text.bytes).calls_for(refusal, budget) }

  var scanner = Scanner { bytes: text.bytes }
  var columns = List<(ColumnPosition, Column)>()
  var sign: Sign = 1
  loop {
    invariant scanner.bytes == text.bytes
    invariant read_sum(text.bytes)
      == sum_from(text.bytes, scanner.at, sign, total_of_columns(columns))
    decreases text.size - scanner.at

    spec earlier = total_of_columns(columns)
    proof unfold sum_from(text.bytes, scanner.at, sign, earlier)
    numeral = scanner.numeral()
    (low, high) = numeral.positions()
    for position in low..high + 1 {
      invariant total_of_columns(columns) + sign * numeral.value_from(position)
        == earlier + sign * numeral.value()

      columns.push((position, sign * numeral.sign * numeral.digits_at(position)))
    }

    if scanner.is_done() { break }
    sign = scanner.operator()
  }

  spec exact = total_of_columns(columns)
  columns.sort_by_int(((position, _)) => position)
  var builder = WideBuilder.new(budget, columns.size, proof_only(Amount { value: exact }))
  for i, (position, column) in columns {
    invariant builder.is_for(exact, budget) and builder.rest() == total_of_columns(columns[i..])
    invariant builder.position <= if i < columns.size { columns[i].0 } else { max_column_position }
    invariant magnitude(builder.pending) <= max_carry + i * base

    proof columns_are_whole(columns[i..], position)
    builder.add(position, column)
  }

  builder.finish()
}

// Reads the + or - between two terms, with the spaces around it, and returns it as a sign.
fn Scanner.operator(edit self) -> Sign {
  spec operator = spaces_end(old @bytes, old @at)
  spec is_sign = operator > old @at and has_sign(old @bytes, operator)

  claim @bytes == old @bytes and succeeds == (is_sign and @bytes.get(operator + 1) == ' ')
  claim if succeeds {
    result == sign_at(@bytes, operator) and @at == spaces_end(@bytes, operator + 1)
  }

  claim if fails refusal { refusal is :malformed(at) and at == operator + Int(is_sign) }

  @spaces()
  sign = if @accept('+') { 1 } else if @accept('-') { -1 } else { fail Refusal.malformed(@at) }
  @spaces()
  sign
}

// There has to be at least one, or a date such as 2027-01-09 would be read as a sum.
fn Scanner.spaces(edit self) {
  claim @bytes == old @bytes and fails == (@bytes.get(old @at) != ' ')
  claim if succeeds { @at == spaces_end(@bytes, old @at) }
  claim if fails refusal { refusal is :malformed(at) and at == old @at }

  if @bytes.get(@at) != ' ' { fail Refusal.malformed(@at) }
  @at = @bytes.skip(@at, " ")
}

inline fn Scanner.numeral(edit self) -> Numeral {
  spec reading = numeral_at(old @bytes, old @at).0

  claim @bytes == old @bytes
  claim if succeeds {
    reading == :number(result.value()) and @at == numeral_at(@bytes, old @at).1
  }

  claim if fails refusal { reading is not :number(_) and reading.calls_for(refusal, 0) }

  sign = @sign()
  whole = @digits()
  fraction = if @accept('.') { @digits() } else { [] }
  if whole.is_empty() and fraction.is_empty() { fail Refusal.malformed(@at) }

  proof tens.spelled_is_small(whole + fraction)
  written = if @accept('e') or @accept('E') { @exponent() } else { 0 }
  if written is some(exponent) { return Numeral { sign, whole, fraction, exponent } }

  // Zero is zero whatever its exponent is.
  is_zero = whole.all(digit => digit == '0') and fraction.all(digit => digit == '0')
  if not is_zero { fail Refusal.out_of_range }
  Numeral { sign, whole, fraction, exponent: 0 }
}

// Returns none for an exponent that's well formed, but too large.
inline fn Scanner.exponent(edit self) -> WrittenExponent? {
  spec first = old @at + Int(has_sign(old @bytes, old @at))

  claim @bytes == old @bytes and @at == digits_end(@bytes, first) and fails == (@at == first)
  claim if fails refusal { refusal is :malformed(at) and at == @at }
  claim if succeeds {
    (result is none) == (spelled(@bytes[first..@at]) > max_written_exponent)
  }

  claim if succeeds and result is some(exponent) {
    exponent == sign_at(@bytes, old @at) * spelled(@bytes[first..@at])
  }

  sign = @sign()
  digits = @digits()
  if digits.is_empty() { fail Refusal.malformed(@at) }
  if digits.size <= digits_per_block { return sign * digits_value(digits) }
  WrittenExponent.of(sign * try digits.parse_digits(10))
}

inline fn Scanner.sign(edit self) -> Sign {
  if @accept('-') { return -1 }
  _ = @accept('+')
  1
}

inline fn Scanner.digits(edit self) -> [u8] {
  claim @bytes == old @bytes
    and @at == digits_end(@bytes, old @at)
    and result == @bytes[old @at..@at]

  start = @at
  @at = end_of_digits(@bytes, start)
  proof grammar.digits_end_at(@bytes, start, @at)
  @bytes[start..@at]
}

inline fn Scanner.accept(edit self, byte: u8) -> Bool {
  if @bytes.get(@at) != byte { return false }
  @at += 1
  true
}

fn Scanner.is_done(self) -> Bool { @at == @bytes.size }

// The lowest and highest positions that the written digits fall in.
fn Numeral.positions(self) -> (ColumnPosition, ColumnPosition) {
  claim result.0 <= result.1 + 1
    and result.0 > -max_column_position
    and result.1 > -max_column_position
  claim @value_from(result.0) == @value() and @value_from(result.0 - 1) == @value()
  claim @value_from(result.1 + 1) == 0

  lowest = @exponent - @fraction.size
  highest = @exponent + @whole.size - 1
  proof has_all_or_none(self, lowest.floor_div(digits_per_block) - 1)
  proof has_all_or_none(self, highest.floor_div(digits_per_block) + 1)
  (lowest.floor_div(digits_per_block), highest.floor_div(digits_per_block))
}

inline fn Numeral.digits_at(self, position: ColumnPosition) -> Unsigned {
  claim @value_from(position) == @value_from(position + 1) + @sign * result * weight(position)

  shift = @exponent - position * digits_per_block
  proof {
    unfold @value_from(position)
    one_more_block(@whole, @exponent, position)
    block_is_small(@whole, @whole.size + shift)
    block_is_small(@fraction, shift)
  }

  units_block(@whole, shift) + units_block(@fraction, shift - @fraction.size)
}

// Returns the 18 digits that are just before the point in `digits * 10^shift`.
inline fn units_block(digits: [u8], shift: Int) -> Int {
  proved require are_digits(digits) and shift.abs() <= 8 * base

  claim result == block_before(digits, digits.size + shift)

  point = digits.size + shift
  start = max(point - digits_per_block, 0)
  end = min(point, digits.size)
  if start >= end { return 0 }
  proof powers.table_is_right(point - end)
  proof block_is_small(digits, point)
  digits_value(digits[start..end]) * powers_of_ten[point - end]
}
