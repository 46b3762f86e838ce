// Lemmas for totals.stet. None of this is compiled.
part of totals

spec fn has_new_digits(before: [Block], after: [Block]) -> Bool {
  after.size == before.size and every i in 0..after.size {
    after[i].position == before[i].position and is_ordinary(after[i].digits)
  }
}

spec fn carry_into(run: [Block], addend: [Block], i: Int) -> Int {
  require 0 <= i <= run.size, run.size == addend.size
  decreases i
  claim -1 <= result <= 1

  if i == 0 { return 0 }
  column = run[i - 1].digits + addend[i - 1].digits + carry_into(run, addend, i - 1)
  Int(column > half) - Int(column < -half)
}

spec fn digits_after(run: [Block], addend: [Block], i: Int) -> Int {
  require 0 <= i < run.size, run.size == addend.size

  run[i].digits
    + addend[i].digits
    + carry_into(run, addend, i)
    - base * carry_into(run, addend, i + 1)
}

// The whole sum needs the blocks before `start`, and those that the sum of the rest needs.
proof fn lower_blocks_stay(total: [Block], start: Int, addend: [Block], budget: Size) {
  require is_canonical(total), 0 <= start <= total.size, is_canonical(addend)
  require start == 0 or is_below_sum(total[start - 1], total[start..], addend)

  spec whole = value_of(total) + value_of(addend)
  spec part = value_of(total[start..]) + value_of(addend)
  spec room = budget - start

  claim if room < 0 { is_due(:over_budget(budget), whole, budget) }
  claim every refusal: Refusal {
    if is_due(refusal, part, room) {
      is_due(if refusal is :over_budget(_) { :over_budget(budget) } else { refusal }, whole, budget)
    }
  }

  (lower, upper) = (total[..start], total[start..])
  lemmas.value_of_join(lower, upper)
  if lower.last() is some(top) {
    needs.sits_on_blocks(top, upper)
    needs.sits_on_blocks(top, addend)
    needs.needs_lower_blocks(lower, part)
  }
}
