// A builder for amounts that are wider than a column, or that share a position.
import hint
import ./blocks { Block, Builder, Digits, base, half }

pub type WideBuilder {
  builder: Builder,
  // `pending` is what has been added at `position`, or carried there, and not passed on yet.
  position: Int = Int.min_value(),
  pending: i128 = 0,
}

pub fn WideBuilder.new(budget: Size, expected: Int) -> WideBuilder {
  WideBuilder { builder: Builder.new(budget, expected) }
}

pub inline fn WideBuilder.add(edit self, position: Int, amount: i128) {
  require position >= @position

  while @pending != 0 and @position < position { @pass_on() }
  @position = position
  @pending += amount
}

pub fn WideBuilder.finish(take self) -> List<Block> {
  while @pending != 0 { @pass_on() }
  @builder.finish()
}

inline fn WideBuilder.pass_on(edit self) {
  (carry, column) = split(@pending)
  @builder.push(@position, column)
  @position += 1
  @pending = carry
}

// An amount whose carry fits in an Int, as that of a dozen partial products does.
const narrow_limit = i128(base) << 62

// Returns the nearest whole number of bases, and the digits that are left. So a negative carry dies
// out as soon as a positive one does.
pub inline fn split(amount: i128) -> (i128, Digits) {
  if -narrow_limit <= amount <= narrow_limit { return split_narrow(amount) }
  hint.cold_path()
  (carry, digits) = split_narrow(amount % base)
  (amount / base + carry, digits)
}

// The bias makes the amount positive, so that it takes just one unsigned division.
inline fn split_narrow(amount: i128) -> (Int, Digits) {
  require -narrow_limit <= amount <= narrow_limit

  biased = amount + (narrow_limit + half)
  (quotient, remainder) = u64(biased >> 64).div_wide(u64.wrap(biased), base)
  (Int(i128(quotient) - (1 << 62)), Int(remainder) - half)
}

// Like `split`, but gives half the base the sign that makes the carry and `above` add up to an even
// number. So the digits are canonical if `above` is the amount at the next position.
pub inline fn split_under(amount: i128, above: i128) -> (Int, Digits) {
  (carry, digits) = split_narrow(amount)
  if digits == -half and (above + carry) % 2 != 0 { (carry - 1, half) } else { (carry, digits) }
}
