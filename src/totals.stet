// Adds and subtracts packed values. Everyday sums take a shortcut, and the rest merge their lists.
import ./blocks { Block, Digits, Sign, base, half, next_weight, value_of, weight }
import ./packed { Packed, Short, short_value }
import ./specs/needs { is_due }
import ./sums

// Returns `left + sign * right`.
pub fn sum(left: Packed, right: Packed, sign: Sign, budget: Size) -> Packed {
  claim if succeeds { result.value() == left.value() + sign * right.value() }
  claim if succeeds { result.block_count() <= budget }
  claim if fails refusal { is_due(refusal, left.value() + sign * right.value(), budget) }

  if left.is_short() and right.is_short() {
    (ours, theirs) = (left.short(), right.short())
    proof short_value(left)
    proof short_value(right)
    if (ours.position - theirs.position).abs() <= 1 {
      return short_sum(ours, theirs, sign).within(budget)
    }
  }

  Packed.of(
    left.with_blocks(ours => right.with_blocks(theirs => sums.sum(ours, theirs, sign, budget)))
  )
}

inline fn short_sum(left: Short, right: Short, sign: Sign) -> Packed {
  proved require (left.position - right.position).abs() <= 1
  proved require left.high <= half and right.high <= half

  claim result.value() == left.value() + sign * right.value() and result.block_count() <= 4

  top = max(left.position, right.position)
  proof next_weight(top - 2)
  proof next_weight(top - 1)
  proof next_weight(top)
  (ours, theirs) = (digits_up_to(top, left, 1), digits_up_to(top, right, sign))
  (middle, upper) = (ours[1] + theirs[1], ours[2] + theirs[2])
  (first_carry, first) = carry_under(ours[0] + theirs[0], middle)
  (second_carry, second) = carry_under(middle + first_carry, upper)
  (fourth, third) = carry_under(upper + second_carry, 0)
  Packed.of_four(top - 2, [first, second, third, fourth])
}

// The digits of `sign * value` at three positions. Its own highest is `top` or the one below.
inline fn digits_up_to(top: Int, value: Short, sign: Sign) -> [Int; 3] {
  (high, low) = (sign * value.sign * value.high, sign * value.sign * value.low)
  if value.position == top { [0, low, high] } else { [low, high, 0] }
}

// Returns a column's carry and its digits. Half the base is carried if that makes `above` even.
inline fn carry_under(column: Int, above: Int) -> (Int, Digits) {
  limit = half - above.floor_mod(2)
  carry = Int(column > limit) - Int(column < -limit)
  (carry, column - carry * base)
}

pub inline fn add_to(edit total: Packed, addend: Packed, budget: Size) {
  claim if succeeds { total.value() == (old total).value() + addend.value() }
  claim if succeeds { total.block_count() <= budget } else { total == old total }
  claim if fails refusal {
    is_due(refusal, (old total).value() + addend.value(), budget)
  }

  if addend.is_short() and total.block_count() <= budget {
    Short { sign, position, high, low } = addend.short()
    proof short_value(addend)
    if total.edit_run(position - 1, 2, (edit run) => add_pair(edit run, sign * low, sign * high)) {
      return
    }
  }

  add_any(edit total, addend, budget)
}

fn add_any(edit total: Packed, addend: Packed, budget: Size) {
  claim if succeeds { total.value() == (old total).value() + addend.value() }
  claim if succeeds { total.block_count() <= budget } else { total == old total }
  claim if fails refusal {
    is_due(refusal, (old total).value() + addend.value(), budget)
  }

  if total.is_short() {
    total = sum(total, addend, 1, budget)
    return
  }

  addend.with_blocks(blocks => {
    if blocks.first() is some(bottom)
        and total.block_count() <= budget
        and total.edit_run(bottom.position, blocks.size, (edit run) => add_run(edit run, blocks)) {
      return
    }

    total.edit_blocks((edit list) => sums.add_to(edit list, blocks, budget))
  })
}

// Whether digits are a block's, and are canonical whatever is above them.
inline fn is_ordinary(digits: Int) -> Bool { digits != 0 and -half < digits < half }

spec fn has_new_digits(before: [Block], after: [Block]) -> Bool {
  after.size == before.size and every i in 0..after.size {
    after[i].position == before[i].position and is_ordinary(after[i].digits)
  }
}

// Adds to two neighboring blocks. Returns false, and leaves them, unless only their digits change.
inline fn add_pair(edit run: [Block], low: Int, high: Int) -> Bool {
  require run.size == 2
  proved require run[1].position == run[0].position + 1

  claim if result { has_new_digits(old run, run) } else { run == old run }
  claim if result {
    value_of(run)
      == value_of(old run) + low * weight(run[0].position) + high * weight(run[1].position)
  }

  proof next_weight(run[0].position)
  (carry, lower) = carry_under(run[0].digits + low, 0)
  upper = run[1].digits + high + carry
  if not (is_ordinary(lower) and is_ordinary(upper)) { return false }
  (run[0].digits, run[1].digits) = (lower, upper)
  true
}

// Like `add_pair`, for any number of blocks. The first pass only checks, and the second writes.
fn add_run(edit run: [Block], addend: [Block]) -> Bool {
  require run.size == addend.size, run.size > 0
  proved require every i in 0..run.size { run[i].position == run[0].position + i }

  claim if result { has_new_digits(old run, run) } else { run == old run }
  claim if result { value_of(run) == value_of(old run) + value_of(addend) }

  var carry = 0, digits = 0
  for i, block in addend {
    invariant carry == carry_into(run, addend, i)
    invariant every j in 0..i {
      addend[j].position == run[j].position and is_ordinary(digits_after(run, addend, j))
    }

    (carry, digits) = carry_under(run[i].digits + block.digits + carry, 0)
    if block.position != run[i].position or not is_ordinary(digits) { return false }
  }

  if carry != 0 { return false }
  for i, block in addend {
    invariant carry == carry_into(old run, addend, i) and run[i..] == (old run)[i..]

    // What's been written is ordinary, and with the carry it's the sum so far.
    invariant has_new_digits((old run)[..i], run[..i])
    invariant value_of(run[..i]) + carry * weight((old run)[0].position + i)
      == value_of((old run)[..i]) + value_of(addend[..i])

    (carry, run[i].digits) = carry_under(run[i].digits + block.digits + carry, 0)
  }

  true
}

spec fn carry_into(run: [Block], addend: [Block], i: Int) -> Int {
  require 0 <= i <= run.size, run.size == addend.size
  decreases i
  claim -1 <= result <= 1

  if i == 0 { return 0 }
  column = run[i - 1].digits + addend[i - 1].digits + carry_into(run, addend, i - 1)
  Int(column > half) - Int(column < -half)
}

spec fn digits_after(run: [Block], addend: [Block], i: Int) -> Int {
  require 0 <= i < run.size, run.size == addend.size

  run[i].digits
    + addend[i].digits
    + carry_into(run, addend, i)
    - base * carry_into(run, addend, i + 1)
}
