// The stored form of a decimal, and the builder that puts every result into that form.
//
// A value is the sum of its blocks, and a block is worth `digits * base^position`. Digits are
// signed and at most half the base, so a subtraction never borrows across a gap: 1e1000000000 - 1
// is two blocks, and not a billion nines.
import ./refusal { Refusal }
import ./specs/divisibility { is_whole_at }
import ./specs/needs { is_due }

pub const digits_per_block = 18
pub const base = 1_000_000_000_000_000_000
pub const half = base / 2

// This leaves room in an Int for the distance between any two digits of a value.
pub const max_position = 100_000_000_000_000_000

pub type Position = Int where -max_position <= it <= max_position
pub type Digits = Int where -half <= it <= half
pub type Sign = Int where -1 <= it <= 1 and it != 0

// The 18 digits that would be at one position if a value were written out.
pub type Unsigned = Int where 0 <= it < base

// What an operation has at one position before carrying, such as the sum of two blocks' digits.
pub type Column = Int where -base <= it <= base

pub data Block { position: Position, digits: Digits }

// What a 1 is worth at a position. Claims have no fractions, so they count in units of the lowest
// position that an Int could name.
pub spec fn weight(position: Int) -> Int {
  opaque

  decreases position - Int.min_value()
  claim result >= 1

  if position <= Int.min_value() { 1 } else { base * weight(position - 1) }
}

pub spec fn value_of(blocks: [Block]) -> Int {
  top = blocks.last() else return 0
  value_of(blocks[..blocks.size - 1]) + top.digits * weight(top.position)
}

pub proof fn next_weight(position: Int) {
  require position >= Int.min_value()
  claim weight(position + 1) == base * weight(position)
}

// Each value has just one list of blocks in this form, so equal values have equal lists.
pub spec fn is_canonical(blocks: [Block]) -> Bool {
  (every block in blocks { block.digits != 0 })
    and every i in 1..blocks.size { may_follow(blocks[i - 1], blocks[i]) }
}

// Half the base could be written as +half, or as -half with one more in the position above. The
// form that leaves that position even is the one that's used. This rule is the same for both signs,
// so negating a value just negates its blocks.
pub spec fn may_follow(lower: Block, upper: Block) -> Bool {
  fits_above(lower, upper.position, upper.digits)
}

pub spec fn fits_above(lower: Block, position: Int, digits: Int) -> Bool {
  lower.position < position
    and if position == lower.position + 1 and lower.digits.abs() == half { digits % 2 == 0 }
}

// Takes columns from the lowest position up, and makes canonical blocks of them. It never takes a
// block back, so it can refuse at the first one that's over the budget.
pub type Builder {
  pub readonly blocks: List<Block> = [],
  pub readonly budget: Size,
  // The lowest position that can still take a column. The carry belongs there.
  pub readonly next: Int = Int.min_value(),
  carry: Carry = 0,
  // What all the columns will add up to. It's only there so that claims can justify a refusal.
  pub readonly goal: ProofOnly<Amount>,
}
  claim is_canonical(@blocks) and @blocks.size <= @budget
  claim if @blocks.last() is some(top) { top.position < @next }
  claim @carry == 0 or @next < Int.max_value()

// The total of the columns so far.
pub spec fn Builder.value(self) -> Int { value_of(@blocks) + @carry * weight(@next) }

// The total of the columns that are still to come.
pub spec fn Builder.rest(self) -> Int { @goal.value - @value() }

// A budget that's larger than any list can't run out.
pub spec fn Builder.can_refuse(self, refusal: Refusal) -> Bool {
  refusal is :out_of_range or @budget <= Size.max_items()
}

// A value of any size.
pub spec data Amount { value: Int }

// A builder works the same with the wrong goal, but nothing is then proved about its refusals.
pub fn no_goal() -> ProofOnly<Amount> { proof_only(Amount { value: 0 }) }

type Carry = Int where -1 <= it <= 1

// Whether the result so far could be joined on above `lower`.
pub spec fn Builder.follows(self, lower: Block) -> Bool {
  (@blocks.is_empty() or may_follow(lower, @blocks[0]))
    and (@carry == 0 or @next > lower.position + 1)
}

// Reserves room for `expected` blocks, as far as the budget allows.
pub fn Builder.new(budget: Size, expected: Int, goal: ProofOnly<Amount> = no_goal()) -> Builder {
  claim result.value() == 0 and result.budget == budget and result.next == Int.min_value()
  claim result.goal == goal
  claim every lower: Block { result.follows(lower) }

  var builder = Builder { budget, goal }
  builder.blocks.reserve_exact(min(expected, budget))
  builder
}

pub fn Builder.push(edit self, position: Int, column: Column) {
  require @next <= position < Int.max_value() - 1

  claim if succeeds { @value() == (old self).value() + column * weight(position) }
  claim if succeeds { @next == position + 1 } else { @next <= position + 1 }
  claim @budget == old @budget and @goal == old @goal
  claim if fails refusal { @can_refuse(refusal) }
  claim if fails refusal
      and is_whole_at((old self).rest() - column * weight(position), position + 1) {
    is_due(refusal, @goal.value, @budget)
  }

  claim every lower: Block {
    if succeeds and (old self).follows(lower) and fits_above(lower, position, column) {
      @follows(lower)
    }
  }

  spec later = @rest() - column * weight(position)
  proof if @next < position and is_whole_at(later, position + 1) {
    divisibility.is_whole_lower(later, position + 1, @next + 1)
    divisibility.digits_are_whole(column, position, @next + 1)
    divisibility.divides_sum(weight(@next + 1), later, column * weight(position))
  }

  if @carry != 0 and @next < position { @settle(@next, 0) }
  @settle(position, column)
}

// Whether there's nothing to carry, and a higher block could follow the result as it is.
pub inline fn Builder.ends_under(self, upper: Block) -> Bool {
  if @carry != 0 { return false }
  top = @blocks.last() else return true
  top.position + 1 < upper.position or top.digits.abs() < half or upper.digits % 2 == 0
}

pub fn Builder.finish(take self) -> List<Block> {
  claim if succeeds { is_canonical(result) and result.size <= old @budget }
  claim if succeeds { value_of(result) == (old self).value() }
  claim if fails refusal { (old self).can_refuse(refusal) }
  claim if fails refusal and (old self).rest() == 0 {
    is_due(refusal, (old self).value(), old @budget)
  }

  claim if succeeds and result.first() is some(bottom) {
    every lower: Block {
      if (old self).follows(lower) { may_follow(lower, bottom) }
    }
  }

  claim if old @carry == 0 { succeeds and result == old @blocks }

  if @carry != 0 { @settle(@next, 0) }
  @blocks
}

// Adds the carry to a column, stores what belongs at this position, and carries the rest.
fn Builder.settle(edit self, position: Int, column: Column) {
  proved require position == @next or (position > @next and @carry == 0)
  proved require position < Int.max_value() - Int(column != 0)

  claim if succeeds { @value() == (old self).value() + column * weight(position) }
  claim @next == position + 1 and @budget == old @budget and @goal == old @goal
  claim if fails refusal { @can_refuse(refusal) }
  claim if fails refusal
      and is_whole_at((old self).rest() - column * weight(position), position + 1) {
    is_due(refusal, @goal.value, @budget)
  }

  claim if column == 0 { @carry == 0 }
  claim if column == 0 and @blocks.last() is some(top) {
    top.position < position or top.digits.abs() < half
  }

  claim every lower: Block {
    if succeeds and (old self).follows(lower) and fits_above(lower, position, column) {
      @follows(lower)
    }
  }

  var total = column + @carry
  if edit @blocks.last() is some(below)
      and below.digits.abs() == half
      and below.position + 1 == position
      and total % 2 != 0 {
    total += below.digits.sign()
    below.digits = -below.digits
  }

  // Changing the sign of half the base only moved value between two positions.
  prove value_of(@blocks) + total * weight(position)
    == (old self).value() + column * weight(position)

  proof if total % base != 0
      and is_whole_at((old self).rest() - column * weight(position), position + 1) {
    needs.needs_next_block(@blocks, total, position, @goal.value, @budget)
  }

  @carry = Int(total > half) - Int(total < -half)
  @next = position + 1
  digits = total - @carry * base
  if digits == 0 { return }

  if @blocks.size >= @budget { fail Refusal.over_budget(@budget) }
  @blocks.push(Block { position: Position.of(position) else fail Refusal.out_of_range, digits })
}

// Like `sign`, but 1 for 0. It never becomes a branch.
pub inline fn sign_bit(number: Int) -> Sign { 1 + 2 * (number >> 63) }

// The highest block outweighs all the others together.
pub fn sign_of(blocks: [Block]) -> Int {
  top = blocks.last() else return 0
  top.digits.sign()
}

pub fn negation(blocks: [Block]) -> List<Block> {
  claim value_of(result) == -value_of(blocks) and result.size == blocks.size
  claim if is_canonical(blocks) { is_canonical(result) }
  claim every i in 0..blocks.size {
    result[i] == Block { ..blocks[i], digits: -blocks[i].digits }
  }

  blocks.map(block => Block { ..block, digits: -block.digits })
}
