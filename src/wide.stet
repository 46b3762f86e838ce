// A builder for amounts that are wider than a column, or that share a position.
import ./blocks {
  Amount, Block, Builder, Digits, base, half, is_canonical, max_position, next_weight, value_of,
  weight,
}
import ./specs/divisibility { is_whole_at }
import ./specs/needs { is_due }

// No i128 has more bases than this.
pub const max_carry = i128(base) * 200

// A product or a numeral has no digits above this.
const max_wide_position = 3 * max_position

pub type WideBuilder {
  pub readonly builder: Builder,
  // `pending` is what has been added at `position`, or carried there, and not passed on yet.
  pub readonly position: Int = Int.min_value(),
  pub readonly pending: i128 = 0,
}
  claim @builder.next <= @position

// The total of the amounts that are still to come.
pub spec fn WideBuilder.rest(self) -> Int { @builder.rest() - @pending * weight(@position) }

// Whether it's building this value within this budget.
pub spec fn WideBuilder.is_for(self, goal: Int, budget: Int) -> Bool {
  @builder.goal.value == goal and @builder.budget == budget
}

// Like `abs`, but with no i128 that it can't take.
pub spec fn magnitude(amount: Int) -> Int { amount.abs() }

// The most that can be pending once the builder has moved on to a position.
pub spec fn WideBuilder.most_pending_at(self, position: Int) -> Int {
  if position == @position { magnitude(@pending) } else { max_carry }
}

spec fn WideBuilder.has_task_of(self, other: WideBuilder) -> Bool {
  @is_for(other.builder.goal.value, other.builder.budget)
}

pub fn WideBuilder.new(
  budget: Size,
  expected: Int,
  goal: ProofOnly<Amount> = blocks.no_goal(),
) -> WideBuilder {
  claim result.is_for(goal.value, budget) and result.rest() == goal.value
  claim result.position == Int.min_value() and result.pending == 0

  WideBuilder { builder: Builder.new(budget, expected, goal) }
}

pub inline fn WideBuilder.add(edit self, position: Int, amount: i128) {
  require position >= @position
  proved require position <= max_wide_position
  proved require @most_pending_at(position) + magnitude(amount) <= i128.max_value()

  claim @has_task_of(old self)
  claim if succeeds { @rest() == (old self).rest() - amount * weight(position) }
  claim if succeeds { @position == position }
  claim if succeeds {
    magnitude(@pending) <= (old self).most_pending_at(position) + magnitude(amount)
  }

  claim if fails refusal and is_whole_at((old self).rest(), position) {
    is_due(refusal, @builder.goal.value, @builder.budget)
  }

  claim never panics
  claim terminates

  while @pending != 0 and @position < position {
    invariant @rest() == (old self).rest() and @has_task_of(old self) and @position <= position
    invariant (@position == old @position and @pending == old @pending)
      or (@position > old @position and magnitude(@pending) <= max_carry)
    decreases position - @position

    proof if is_whole_at(@rest(), position) {
      divisibility.is_whole_lower(@rest(), position, @position + 1)
    }

    @pass_on()
  }

  @position = position
  @pending += amount
}

pub fn WideBuilder.finish(take self) -> List<Block> {
  proved require @position <= max_wide_position
  spec goal = old @builder.goal.value

  claim if succeeds { is_canonical(result) and result.size <= old @builder.budget }
  claim if succeeds { value_of(result) == goal - (old self).rest() }
  claim if fails refusal and (old self).rest() == 0 { is_due(refusal, goal, old @builder.budget) }
  claim never panics
  claim terminates

  while @pending != 0 {
    invariant @rest() == (old self).rest() and @has_task_of(old self)
    invariant @position + passes_left(@pending) <= max_wide_position + 3
    decreases passes_left(@pending)

    @pass_on()
  }

  @builder.finish()
}

// The most positions that an amount can take up.
spec fn passes_left(amount: Int) -> Int {
  Int(amount != 0) + Int(magnitude(amount) >= half) + Int(magnitude(amount) > max_carry)
}

inline fn WideBuilder.pass_on(edit self) {
  proved require @position < max_wide_position + 3

  claim magnitude(@pending) <= max_carry
    and passes_left(@pending) < max(passes_left(old @pending), 1)
  claim @has_task_of(old self)
  claim if succeeds {
    @rest() == (old self).rest() and @position == old @position + 1
  }

  claim if fails refusal and is_whole_at((old self).rest(), old @position + 1) {
    is_due(refusal, @builder.goal.value, @builder.budget)
  }

  claim never panics
  claim terminates

  (carry, column) = split(@pending)
  proof {
    next_weight(@position)
    if is_whole_at(@rest(), @position + 1) {
      divisibility.divides_sum(weight(@position + 1), @rest(), carry * weight(@position + 1))
    }
  }

  @position += 1
  @pending = carry
  @builder.push(@position - 1, column)
}

// A few partial products add up to no more than this many bases.
const max_narrow_carry = 1 << 60
const narrow_limit = i128(base) * max_narrow_carry

const base_reciprocal = u64((i128(1) << 123) / base)

// Returns the nearest whole number of bases, and the digits that are left. So a negative carry dies
// out as soon as a positive one does.
pub inline fn split(amount: i128) -> (i128, Digits) {
  claim result.0 * base + result.1 == amount
  claim never panics

  if -narrow_limit <= amount <= narrow_limit { return split_under(amount, 0) }
  (carry, digits) = split_under(amount % base, 0)
  (amount / base + carry, digits)
}

// Like `split`, but gives half the base the sign that makes the carry and `above` add up to an even
// number. So the digits are canonical if `above` is the amount at the next position.
pub inline fn split_under(amount: i128, above: i128) -> (Int, Digits) {
  require -narrow_limit <= amount <= narrow_limit

  claim result.0 * base + result.1 == amount
  claim result.1.abs() < half or (above + result.0) % 2 == 0
  claim never panics

  // Multiplying is quicker than dividing. The estimate is the nearest number of bases or the one
  // below it, so the high words of the subtraction cancel and aren't worked out.
  positive = amount + narrow_limit
  estimate = u64(positive >> 57).mul_high(base_reciprocal) >> 2
  rest = u64.wrap(positive) -% estimate *% base
  prove 0 <= positive - estimate * base < 2 * base
  is_low = Int(rest > half - ((estimate ^ u64(above & 1)) & 1))
  (Int(estimate) - max_narrow_carry + is_low, Int(rest) - is_low * base)
}
