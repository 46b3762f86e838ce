// Takes a remainder with modular powers, so the quotient is never worked out.
import big { Integer }
import ./blocks {
  Amount, Block, Builder, Position, base, digits_per_block, is_canonical, next_weight, sign_of,
  value_of, weight,
}
import ./divisors { big_remainder, is_remainder, modulus_of, units_from }
import ./lemmas
import ./packed { Packed }
import ./specs/divisibility
import ./specs/needs { is_due }
import ./specs/refusals { is_usable, refusal_of }
import ./specs/tens

pub fn remainder(dividend: Packed, divisor: Packed, budget: Size, max_digits: Size) -> Packed {
  spec fault = refusal_of(divisor.value(), max_digits)
  spec wanted = dividend.value() % divisor.value()

  claim if fault is some(due) { fails refusal and refusal == due }
  claim if succeeds { result.value() == wanted and result.block_count() <= budget }
  claim if fails refusal and fault is none { is_due(refusal, wanted, budget) }

  divisors.check(divisor, max_digits)
  proof packed.is_well_listed(dividend)
  proof packed.is_well_listed(divisor)
  Packed.of(dividend.with_blocks(ours => divisor.with_blocks(theirs => {
    long_remainder(ours, theirs, budget)
  })))
}

fn long_remainder(dividend: [Block], divisor: [Block], budget: Size) -> List<Block> {
  require not divisor.is_empty()
  proved require is_canonical(dividend) and is_canonical(divisor)
  proved require is_usable(value_of(divisor))
  spec exact = value_of(dividend) % value_of(divisor)

  claim if succeeds {
    is_canonical(result) and result.size <= budget and value_of(result) == exact
  }

  claim if fails refusal { is_due(refusal, exact, budget) }

  // Taking out the divisor doesn't touch the blocks below its lowest one.
  proof lemmas.each_follows_all_below(dividend)
  proof lemmas.each_follows_all_below(divisor)
  (bottom, top) = (divisor[0].position, divisor[divisor.size - 1].position)
  below = dividend[..dividend.partition_point(block => block.position < bottom)]
  modulus = modulus_of(divisor)
  var upper = big_remainder(modulus, bottom * digits_per_block, dividend[below.size..])
  spec residue = upper.value()

  // Together they're within one divisor of 0, but may be on the wrong side of it.
  sign = if upper.is_zero() { sign_of(below) } else { 1 }
  if sign == -sign_of(dividend) { upper = upper.sub(modulus.mul_int(sign)) }
  proof {
    lemmas.top_decides(dividend, [])
    lemmas.top_decides(below, [])
    lemmas.lower_blocks_are_small(below, bottom, 0)
    lemmas.lower_blocks_are_small(divisor, top + 1, 0)
    divisibility.upper_blocks_are_whole(dividend, below.size, bottom)
    divisors.units_add_up(dividend[below.size..], bottom * digits_per_block, 0)
    tens.weight_is_ten_to(bottom)
    units = units_from(dividend[below.size..], bottom * digits_per_block, 0)
    prove value_of(dividend) == value_of(below) + units * weight(bottom)
    leaves(value_of(below), units, weight(bottom), modulus.value(), residue, upper.value())
  }

  integer_above_blocks(below, upper, bottom, top, budget)
}

// Puts a whole number of the units at `bottom` above some blocks. It has no digits above `top`.
fn integer_above_blocks(
  below: [Block],
  take upper: Integer,
  bottom: Position,
  top: Position,
  budget: Size,
) -> List<Block> {
  proved require lemmas.fits_on(below, bottom, 0) and bottom <= top
  proved require upper.value().abs() * weight(bottom) < weight(top + 1)
  spec exact = value_of(below) + (old upper).value() * weight(bottom)

  claim if succeeds {
    is_canonical(result) and result.size <= budget and value_of(result) == exact
  }

  claim if fails refusal { is_due(refusal, exact, budget) }

  var builder =
    Builder.new(budget, below.size + top - bottom + 2, proof_only(Amount { value: exact }))
  for i, block in below {
    invariant builder.value() == value_of(below[..i])

    proof {
      divisibility.upper_blocks_are_whole(below, i + 1, block.position + 1)
      divisibility.digits_are_whole(upper.value(), bottom, block.position + 1)
      divisibility.divides_sum(
        weight(block.position + 1),
        value_of(below[i + 1..]),
        upper.value() * weight(bottom),
      )
    }

    builder.push(block.position, block.digits)
  }

  for position in bottom..top + 1 {
    invariant builder.rest() == upper.value() * weight(position) and builder.next <= position
    invariant upper.value().abs() * weight(position) < weight(top + 1)

    division = upper.div_rem_truncated(Integer.from_int(base)) else never
    proof {
      next_weight(position)
      prove division.quotient.value().abs() * base <= upper.value().abs()
      divisibility.digits_are_whole(division.quotient.value(), position + 1, position + 1)
    }

    builder.push(position, division.remainder.to_int() else never)
    upper = division.quotient
  }

  builder.finish()
}

// `lower` is less than a unit, and `upper` is the residue once it's on the dividend's side of 0.
proof fn leaves(lower: Int, units: Int, unit: Int, modulus: Int, residue: Int, upper: Int) {
  spec dividend = lower + units * unit
  spec sign = if residue == 0 { lower.sign() } else { 1 }

  require lower.abs() < unit, is_remainder(residue, units, modulus)
  require upper == if sign == -dividend.sign() { residue - modulus * sign } else { residue }

  claim dividend % (modulus * unit) == lower + upper * unit
  claim upper.abs() * unit <= modulus * unit
}
