// A builder for amounts that are wider than a column, or that share a position.
import /src/blocks { Block, Builder, Column, base }

pub type WideBuilder {
  builder: Builder,
  // `pending` is what has been added at `position`, or carried there, and not passed on yet.
  position: Int = Int.min_value(),
  pending: i128 = 0,
}

pub fn WideBuilder.new(budget: Size, expected: Int) -> WideBuilder {
  WideBuilder { builder: Builder.new(budget, expected) }
}

pub fn WideBuilder.add(edit self, position: Int, amount: i128) {
  require position >= @position

  while @pending != 0 and @position < position { @pass_on() }
  @position = position
  @pending += amount
}

pub fn WideBuilder.finish(take self) -> List<Block> {
  while @pending != 0 { @pass_on() }
  @builder.finish()
}

fn WideBuilder.pass_on(edit self) {
  (carry, column) = split(@pending)
  @builder.push(@position, column)
  @position += 1
  @pending = carry
}

// Returns `(amount / base, amount % base)`. Both have the sign of the amount, so a negative carry
// dies out as soon as a positive one does.
pub fn split(amount: i128) -> (i128, Column) {
  carry = amount / base
  (carry, Int(amount - carry * base))
}
