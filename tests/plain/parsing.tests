// Reads numerals, such as -12.5e1000000000, straight into blocks.
import /src/blocks { Block, Builder, Column, digits_per_block, is_canonical, max_position }
import /src/refusal { Refusal }
import ./wide { WideBuilder }

const decimal_digits = ascii_set("0123456789")

// No text is long enough for its digits to bring a larger exponent back into range.
const max_written_exponent = 2 * max_position * digits_per_block

type WrittenExponent = Int where -max_written_exponent <= it <= max_written_exponent

type Numeral { sign: Int, whole: [u8], fraction: [u8], exponent: WrittenExponent }

type Scanner { bytes: [u8], at: Size = 0 } where at <= bytes.size

pub fn parse(text: Str, budget: Size) -> List<Block> {
  var scanner = Scanner { bytes: text.bytes }
  numeral = scanner.numeral()
  if not scanner.is_done() { fail Refusal.malformed(scanner.at) }

  (low, high) = numeral.positions()
  var builder = Builder.new(budget, high - low + 1)
  for position in low..=high { builder.push(position, numeral.column(position)) }
  builder.finish()
}

// The terms may overlap and come in any order, so their columns are sorted before any is carried.
pub fn parse_sum(text: Str, budget: Size) -> List<Block> {
  var scanner = Scanner { bytes: text.bytes }, columns = List<(Int, Int)>(), sign = 1
  loop {
    numeral = scanner.numeral()
    (low, high) = numeral.positions()
    for position in low..=high { columns.push((position, sign * numeral.column(position))) }
    if scanner.is_done() { break }
    sign = scanner.operator()
  }

  columns.sort_by_int(((position, _)) => position)
  var builder = WideBuilder.new(budget, columns.size)
  for (position, column) in columns { builder.add(position, column) }
  builder.finish()
}

// Reads the + or - between two terms, with the spaces around it, and returns it as a sign.
fn Scanner.operator(edit self) -> Int {
  @spaces()
  sign = if @accept('+') { 1 } else if @accept('-') { -1 } else { fail Refusal.malformed(@at) }
  @spaces()
  sign
}

fn Scanner.spaces(edit self) {
  if not @accept(' ') { fail Refusal.malformed(@at) }
  while @accept(' ') {}
}

fn Scanner.numeral(edit self) -> Numeral {
  sign = @sign()
  whole = @digits()
  fraction = if @accept('.') { @digits() } else { [] }
  if whole.is_empty() and fraction.is_empty() { fail Refusal.malformed(@at) }

  written = if @accept('e') or @accept('E') { @exponent() } else { 0 }
  if written is some(exponent) { return Numeral { sign, whole, fraction, exponent } }

  // Zero is zero whatever its exponent is.
  is_zero = whole.all(digit => digit == '0') and fraction.all(digit => digit == '0')
  if not is_zero { fail Refusal.out_of_range }
  Numeral { sign, whole, fraction, exponent: 0 }
}

// Returns none for an exponent that's well formed, but too large.
fn Scanner.exponent(edit self) -> WrittenExponent? {
  sign = @sign()
  digits = @digits()
  if digits.is_empty() { fail Refusal.malformed(@at) }
  WrittenExponent.of(sign * try digits.parse_digits(10))
}

fn Scanner.sign(edit self) -> Int {
  if @accept('-') { return -1 }
  _ = @accept('+')
  1
}

fn Scanner.digits(edit self) -> [u8] {
  start = @at
  @at = @bytes.skip(start, decimal_digits)
  @bytes[start..@at]
}

fn Scanner.accept(edit self, byte: u8) -> Bool {
  if @bytes.get(@at) != byte { return false }
  @at += 1
  true
}

fn Scanner.is_done(self) -> Bool { @at == @bytes.size }

// The lowest and highest positions that the written digits fall in.
fn Numeral.positions(self) -> (Int, Int) {
  lowest = @exponent - @fraction.size
  highest = @exponent + @whole.size - 1
  (lowest.floor_div(digits_per_block), highest.floor_div(digits_per_block))
}

fn Numeral.column(self, position: Int) -> Column {
  shift = @exponent - position * digits_per_block
  @sign * (units_block(@whole, shift) + units_block(@fraction, shift - @fraction.size))
}

// Returns the 18 digits that are just before the point in `digits * 10^shift`.
fn units_block(digits: [u8], shift: Int) -> Int {
  point = digits.size + shift
  start = max(point - digits_per_block, 0)
  end = min(point, digits.size)
  if start >= end { return 0 }
  number = digits[start..end].parse_digits(10) else panic("18 digits fit in an Int")
  number * Int(10).pow(point - end)
}
