// How a value's blocks are laid out in memory.
//
// Most numbers are short, with blocks at just two neighboring positions, and those need no heap. A
// long one keeps a list, but has its highest digits in the same two words as a short one does. So
// most comparisons look at one word, and don't care which kind of value they have.
import ./blocks {
  Block, Digits, Position, Sign, Unsigned, base, half, is_canonical, max_position, negation,
  next_weight, sign_bit, value_of, weight,
}
import ./lemmas
import ./order
import ./refusal { Refusal }
import ./specs/needs { is_due }

// A short value's highest block is in this range, which is from 1e-126 to 5e125.
const min_short_position = -7
const max_short_position = 6

pub type ShortPosition = Int where min_short_position <= it <= max_short_position

// A rank's magnitude has a tier in its top four bits, and anything up to half the base below them.
const tier_bits = 59
const tier_size = 1 << tier_bits
const top_tier = 15

// A sort key gives the bit width of a number in a tier, which is at most 59, in this many bits.
const width_bits = 6

type InTier = Int where 0 <= it < tier_size

// The blocks of a short value's magnitude. `high` is at `position`, and `low` is just below it.
// `high` is only 0 if `low` is too.
pub data Short { sign: Sign, position: Int where -8 <= it <= 7, high: InTier, low: Digits }

// Each value is packed in just one way, and values are in order of `rank` and then of `next`.
pub type Packed {
  // Has the value's sign. Its tier gives the highest block's position, and the rest gives that
  // block's digits. But the lowest and highest tiers have all the positions that aren't short, and
  // there the rest gives the position.
  rank: Int where it > Int.min_value() = 0,
  // The highest digits that aren't in the rank.
  next: Digits = 0,
  long: Box<Long>? = none,
}
  claim if @long is none { is_short_form(@rank, @next) }
  claim if @long is some(long) { is_canonical(long.blocks) and not fits_short(long.blocks) }
  claim if @long is some(long) { (@rank, @next) == rank_and_next(long.blocks) }
  claim if @long is some(long) { is_origin(long.blocks, long.origin) }

Packed is Equal

// The value's blocks, for claims.
pub spec fn Packed.listed(self) -> [Block] {
  if @long is some(long) { long.blocks } else { short_blocks(@rank, @next) }
}

pub spec fn Packed.value(self) -> Int { value_of(@listed()) }

spec fn is_short_form(rank: Int, next: Int) -> Bool {
  high = rank.abs() % tier_size
  if rank == 0 { return next == 0 }
  0 < rank.abs() / tier_size < top_tier
    and 0 < high <= half
    and (next.abs() < half or (next.abs() == half and high % 2 == 0))
}

spec fn short_blocks(rank: Int, next: Int) -> [Block] {
  if rank == 0 or not is_short_form(rank, next) { return [] }
  position = rank.abs() / tier_size + min_short_position - 1
  high = rank.abs() % tier_size
  top = Block { position, digits: if rank < 0 { -high } else { high } }
  if next == 0 { [top] } else { [Block { position: position - 1, digits: next }, top] }
}

// In the run of neighboring blocks that's around the point, or else next to it, a block's index is
// `origin` plus its position. So a running total needn't search for where an everyday value goes.
data Long { blocks: List<Block>, origin: Int }

spec fn is_origin(blocks: [Block], origin: Int) -> Bool {
  every i in 0..blocks.size {
    if lemmas.is_at_point(blocks, i) { origin == i - blocks[i].position }
  }
}

fn origin_of(blocks: [Block]) -> Int {
  require not blocks.is_empty()
  proved require is_canonical(blocks)

  claim is_origin(blocks, result)

  proof lemmas.each_follows_all_below(blocks)
  last = blocks.size - 1
  is_one_run = blocks[last].position - blocks[0].position == last
  at = if is_one_run { 0 } else { blocks[..last].partition_point(block => block.position < 0) }
  at - blocks[at].position
}

pub fn Packed.zero() -> Packed { Packed {} }

pub fn Packed.of(take blocks: List<Block>) -> Packed {
  proved require is_canonical(blocks)

  claim result.listed() == old blocks and result.block_count() == (old blocks).size

  (rank, next) = rank_and_next(blocks)
  if fits_short(blocks) { return Packed { rank, next } }

  // The list may have room for many blocks that canceled, and the value may be kept for good.
  blocks.shrink_to_fit()
  Packed { rank, next, long: Box.of(Long { origin: origin_of(blocks), blocks }) }
}

// Packs `high` at a position and `low` just below it, which are ordinary digits with no sign.
// Returns none if the highest block would be at another position than those two, or isn't short.
pub inline fn Packed.of_magnitude(
  sign: Sign,
  position: Int,
  high: Unsigned,
  low: Unsigned,
) -> Packed? {
  claim if result is some(value) { value.is_short() }
  claim if result is some(value) {
    value.value() == sign * (high * weight(position) + low * weight(position - 1))
  }

  proof if position > Int.min_value() { next_weight(position - 1) }
  carry = Int(low + high % 2 > half)
  (upper, lower) = (high + carry, low - carry * base)
  (top, next) = if upper == 0 { (lower, 0) } else { (upper, lower) }
  if top > half { return none }
  if top == 0 { return Packed {} }

  rank = tier_of(try ShortPosition.of(position - Int(upper == 0))) + top
  Packed { rank: sign * rank, next: sign * next }
}

// Packs the digits at four positions, from `position` up. Any of them may be 0.
pub inline fn Packed.of_four(position: Position, digits: [Digits; 4]) -> Packed {
  require position <= max_position - 3
  proved require every i in 0..3 { digits[i].abs() < half or digits[i + 1] % 2 == 0 }

  claim result.block_count() <= 4
  claim result.value()
    == digits[0] * weight(position)
      + digits[1] * weight(position + 1)
      + digits[2] * weight(position + 2)
      + digits[3] * weight(position + 3)

  // Which digits are the highest is hard to predict, so this takes no branch on it.
  top = 1 + Int(digits[3] != 0) + Int((digits[3] != 0) | (digits[2] != 0))
  (high, low) = (digits[top], digits[top - 1])
  has_more = ((top > 1) & (digits[0] != 0)) | ((top > 2) & (digits[1] != 0))
  if not has_more and high != 0 and ShortPosition.of(position + top) is some(highest) {
    return Packed { rank: short_rank(highest, high), next: low }
  }

  var blocks = List<Block>()
  for i in 0..4 {
    invariant blocks.size <= i and is_canonical(blocks)
    invariant if blocks.last() is some(below) {
      position <= below.position < position + i
        and below.digits == digits[below.position - position]
    }

    invariant value_of(blocks)
      == (if i > 0 { digits[0] * weight(position) } else { 0 })
        + (if i > 1 { digits[1] * weight(position + 1) } else { 0 })
        + (if i > 2 { digits[2] * weight(position + 2) } else { 0 })
        + (if i > 3 { digits[3] * weight(position + 3) } else { 0 })

    if digits[i] != 0 {
      blocks.push(Block { position: position + i, digits: digits[i] })
    }
  }

  Packed.of(blocks)
}

// Refuses a value of up to four blocks if it's over its budget.
pub inline fn Packed.within(take self, budget: Size) -> Packed {
  proved require @block_count() <= 4

  claim if succeeds { result == old self and result.block_count() <= budget }
  claim if fails refusal { is_due(refusal, (old self).value(), budget) }

  proof needs.due_if_over(@listed(), budget)
  if budget < 4 and @block_count() > budget { fail Refusal.over_budget(budget) }
  self
}

inline fn fits_short(blocks: [Block]) -> Bool {
  top = blocks.last() else return true
  min_short_position <= top.position <= max_short_position
    and blocks[0].position >= top.position - 1
}

inline fn tier_of(position: ShortPosition) -> Int {
  (position - min_short_position + 1) * tier_size
}

inline fn short_rank(position: ShortPosition, high: Digits) -> Int {
  sign_bit(high) * tier_of(position) + high
}

inline fn rank_and_next(blocks: [Block]) -> (Int, Digits) {
  top = blocks.last() else return (0, 0)
  if ShortPosition.of(top.position) is some(position) {
    below = blocks[max(blocks.size - 2, 0)]
    next = if below.position == position - 1 { below.digits } else { 0 }
    return (short_rank(position, top.digits), next)
  }

  tier = if top.position < 0 { 0 } else { top_tier }
  (top.digits.sign() * (tier * tier_size + top.position + max_position + 1), top.digits)
}

pub inline fn Packed.is_short(self) -> Bool { @long is none }

// Only means anything for a short value. Zero is at a position just below those of the others.
pub inline fn Packed.short(self) -> Short {
  sign = sign_bit(@rank)
  size = @rank.abs()
  Short {
    sign,
    position: (size >> tier_bits) + min_short_position - 1,
    high: size & (tier_size - 1),
    low: sign * @next,
  }
}

// Lends the value's blocks to `visit`, without allocating.
pub inline fn Packed.with_blocks<T: Owned, E>(self, visit: fn([Block]) -> T fails E) -> T fails E {
  var pair = [Block { position: 0, digits: 0 }; 2]
  if @is_short() {
    Short { sign, position, high, .. } = @short()
    pair = [
      Block { position: position - 1, digits: @next },
      Block { position, digits: sign * high },
    ]
  }

  visit(if @long is some(long) { long.blocks[..] } else { pair[2 - @block_count()..] })
}

pub fn Packed.blocks(self) -> List<Block> { @with_blocks(blocks => copy blocks) }

pub fn Packed.block_count(self) -> Size {
  if @long is some(long) { long.blocks.size } else { Int(@rank != 0) + Int(@next != 0) }
}

pub fn Packed.is_zero(self) -> Bool {
  claim result == (@value() == 0)

  proof lemmas.top_decides(@listed(), [])
  @rank == 0
}

pub fn Packed.sign(self) -> Int {
  claim result == @value().sign()

  proof lemmas.top_decides(@listed(), [])
  @rank.sign()
}

pub fn Packed.negated(self) -> Packed {
  claim result.value() == -@value() and result.block_count() == @block_count()

  long = @long else return Packed { rank: -@rank, next: -@next }
  Packed {
    rank: -@rank,
    next: -@next,
    long: Box.of(Long { blocks: negation(long.blocks), origin: long.origin }),
  }
}

pub inline fn Packed.compare(self, other: Packed) -> Int {
  claim result == (@value() - other.value()).sign()
  claim (result == 0) == (self == other)

  proof words_decide(self, other)
  proof words_decide(other, self)
  if @rank != other.rank {
    return if @rank < other.rank { -1 } else { 1 }
  }

  if @next != other.next {
    return if @next < other.next { -1 } else { 1 }
  }

  if @is_short() & other.is_short() { return 0 }
  proof has_one_packing(self, other)
  @compare_blocks(other)
}

// A larger value never has a smaller key, as `keys_are_in_order` shows. The ranks of 1.2 and 1.3
// are the same, so like a float, the key drops the rank's leading zeros to make room for some of
// the next digits.
pub inline fn Packed.sort_key(self) -> Int {
  Short { sign, position, high, low } = @short()
  sign * ((position - min_short_position + 1) * tier_size + key_in_tier(high, low))
}

// The width is like a float's exponent, and the leading bits fill the rest of the tier below it.
inline fn key_in_tier(high: InTier, low: Digits) -> Int {
  claim 0 <= result < tier_size

  width = high.bit_width()
  (width << (tier_bits - width_bits)) + (leading_bits(high, low, width) >> width_bits)
}

inline fn leading_bits(high: InTier, low: Digits, width: Int) -> Int {
  require 0 <= width <= tier_bits
  proved require high >> width == 0

  claim 0 <= result < tier_size

  (high << (tier_bits - width)) + (((low + half) / 2) >> width)
}

fn Packed.compare_blocks(self, other: Packed) -> Int {
  claim result == (@value() - other.value()).sign()
  claim (result == 0) == (@listed() == other.listed())

  @with_blocks(ours => other.with_blocks(theirs => order.compare(ours, theirs)))
}

// Lets `change` edit the value's blocks. If it fails, it has to leave them as they were.
pub inline fn Packed.edit_blocks<E>(edit self, change: fn(edit List<Block>) fails E) fails E {
  if edit @long is some(long) {
    size_before = long.blocks.size
    change(edit long.blocks)

    // Spare room is freed when the size falls below a power of two, so that's seldom, and a list
    // that grows by doubling never has room for over four times its blocks.
    if long.blocks.size.bit_width() < size_before.bit_width() { long.blocks.shrink_to_fit() }
    (@rank, @next) = rank_and_next(long.blocks)
    if fits_short(long.blocks) { @long = none } else { long.origin = origin_of(long.blocks) }
  } else {
    var blocks = @blocks()
    change(edit blocks)
    self = Packed.of(blocks)
  }
}

// Lets `change` edit the digits at `count` positions from `position` up, and returns its answer. It
// mustn't make any of them 0 or half the base. Returns false, and doesn't call it, unless the value
// is long and has those blocks where `origin` says, with no half of the base under them.
pub inline fn Packed.edit_run(
  edit self,
  position: Position,
  count: Size,
  change: fn(edit [Block]) -> Bool,
) -> Bool {
  require count > 0

  edit long = @long else return false
  start = long.origin + position
  if start < 0 or start > long.blocks.size - count { return false }
  end = start + count
  if long.blocks[start].position != position
      or long.blocks[end - 1].position != position + count - 1 {
    return false
  }

  if start > 0 and long.blocks[start - 1].digits.abs() == half { return false }
  proof lemmas.each_follows_all_below(long.blocks)
  spec before = long.blocks
  if not change(edit long.blocks[start..end]) { return false }

  proof lemmas.new_digits(before, long.blocks, start, end)
  if end >= long.blocks.size - 1 { (@rank, @next) = rank_and_next(long.blocks) }
  true
}

pub proof fn is_well_listed(value: Packed) {
  claim is_canonical(value.listed()) and value.block_count() == value.listed().size
  claim value.is_short() == fits_short(value.listed())
  claim (value.rank, value.next) == rank_and_next(value.listed())
}

pub proof fn short_value(value: Packed) {
  require value.is_short()
  claim value.value() == value.short().value()
  claim value.short().high <= half and (value.short().high > 0 or value.short().low == 0)
}

pub spec fn Short.value(self) -> Int {
  @sign * (@high * weight(@position) + @low * weight(@position - 1))
}

// The rank, and then the next digits, put two values in order unless both are the same.
proof fn words_decide(left: Packed, right: Packed) {
  claim if (left.rank, left.next) > (right.rank, right.next) { left.value() > right.value() }

  is_well_listed(left)
  is_well_listed(right)
  (ours, theirs) = (left.listed(), right.listed())
  lemmas.top_decides(ours, theirs)
  lemmas.top_decides(theirs, ours)
  if ours.size > 0 and theirs.size > 0 {
    lemmas.top_decides(ours[..ours.size - 1], theirs[..theirs.size - 1])
    lemmas.top_decides(theirs[..theirs.size - 1], ours[..ours.size - 1])
  }
}

proof fn has_one_packing(left: Packed, right: Packed) {
  claim (left.listed() == right.listed()) == (left == right)

  // The blocks decide the two words, and whether there's a list. They decide its origin too.
  is_well_listed(left)
  is_well_listed(right)
  if left.long is some(long) { lemmas.has_point(long.blocks) }
}

pub proof fn keys_are_in_order(left: Packed, right: Packed) {
  claim if left.value() <= right.value() { left.sort_key() <= right.sort_key() }

  words_decide(left, right)
  (ours, theirs) = (left.short(), right.short())
  keys_in_tier_are_in_order(ours.high, ours.low, theirs.high, theirs.low)
  keys_in_tier_are_in_order(theirs.high, theirs.low, ours.high, ours.low)
}

proof fn keys_in_tier_are_in_order(
  high: InTier,
  low: Digits,
  other_high: InTier,
  other_low: Digits,
) {
  claim if (high, low) <= (other_high, other_low) {
    key_in_tier(high, low) <= key_in_tier(other_high, other_low)
  }

  width = high.bit_width()
  if (high, low) <= (other_high, other_low) and width == other_high.bit_width() {
    prove leading_bits(high, low, width) <= leading_bits(other_high, other_low, width)
  }
}
