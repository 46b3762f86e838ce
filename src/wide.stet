// A builder for amounts that are wider than a column, or that share a position.
import ./blocks { Block, Builder, Digits, base, half }

pub type WideBuilder {
  builder: Builder,
  // `pending` is what has been added at `position`, or carried there, and not passed on yet.
  position: Int = Int.min_value(),
  pending: i128 = 0,
}

pub fn WideBuilder.new(budget: Size, expected: Int) -> WideBuilder {
  WideBuilder { builder: Builder.new(budget, expected) }
}

pub inline fn WideBuilder.add(edit self, position: Int, amount: i128) {
  require position >= @position

  while @pending != 0 and @position < position { @pass_on() }
  @position = position
  @pending += amount
}

pub fn WideBuilder.finish(take self) -> List<Block> {
  while @pending != 0 { @pass_on() }
  @builder.finish()
}

inline fn WideBuilder.pass_on(edit self) {
  (carry, column) = split(@pending)
  @builder.push(@position, column)
  @position += 1
  @pending = carry
}

// A few partial products add up to no more than this many bases.
const max_narrow_carry = 1 << 60
const narrow_limit = i128(base) * max_narrow_carry

const base_reciprocal = u64((i128(1) << 123) / base)

// Returns the nearest whole number of bases, and the digits that are left. So a negative carry dies
// out as soon as a positive one does.
pub inline fn split(amount: i128) -> (i128, Digits) {
  if -narrow_limit <= amount <= narrow_limit { return split_under(amount, 0) }
  (carry, digits) = split_under(amount % base, 0)
  (amount / base + carry, digits)
}

// Like `split`, but gives half the base the sign that makes the carry and `above` add up to an even
// number. So the digits are canonical if `above` is the amount at the next position.
pub inline fn split_under(amount: i128, above: i128) -> (Int, Digits) {
  require -narrow_limit <= amount <= narrow_limit

  claim result.0 * base + result.1 == amount
  claim result.1.abs() < half or (above + result.0) % 2 == 0

  // Multiplying is quicker than dividing. The estimate is the nearest number of bases or the one
  // below it, so the high words of the subtraction cancel and aren't worked out.
  positive = amount + narrow_limit
  estimate = u64(positive >> 57).mul_high(base_reciprocal) >> 2
  rest = u64.wrap(positive) -% estimate *% base
  is_low = Int(rest > half - ((estimate ^ u64(above & 1)) & 1))
  (Int(estimate) - max_narrow_carry + is_low, Int(rest) - is_low * base)
}
