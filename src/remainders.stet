// Takes a remainder with modular powers, so the quotient is never worked out.
import big { Integer }
import ./blocks { Amount, Block, Builder, base, digits_per_block, is_canonical, sign_of, value_of }
import ./divisors { modulus_of, refusal_of }
import ./multiples { big_remainder }
import ./needs { is_due }
import ./packed { Packed }
import ./tens { significant_digits }

pub fn remainder(dividend: Packed, divisor: Packed, budget: Size, max_digits: Size) -> Packed {
  spec fault = refusal_of(divisor.value(), max_digits)

  claim if succeeds {
    fault is none and result.value() == dividend.value() % divisor.value()
  }

  claim if succeeds { result.block_count() <= budget }
  claim if fails refusal {
    if fault is none {
      is_due(refusal, dividend.value() % divisor.value(), budget)
    } else {
      fault == refusal
    }
  }

  divisors.check(divisor, max_digits)
  Packed.of(dividend.with_blocks(ours => divisor.with_blocks(theirs => {
    long_remainder(ours, theirs, budget)
  })))
}

fn long_remainder(dividend: [Block], divisor: [Block], budget: Size) -> List<Block> {
  require not divisor.is_empty()
  proved require is_canonical(dividend) and is_canonical(divisor)
  proved require value_of(divisor) != 0 and significant_digits(value_of(divisor)) <= 1 << 56
  spec exact = value_of(dividend) % value_of(divisor)

  claim if succeeds {
    is_canonical(result) and result.size <= budget and value_of(result) == exact
  }

  claim if fails refusal { is_due(refusal, exact, budget) }

  // Taking out the divisor doesn't touch the blocks below its lowest one.
  (bottom, top) = (divisor[0].position, divisor[divisor.size - 1].position)
  below = dividend[..dividend.partition_point(block => block.position < bottom)]
  modulus = modulus_of(divisor)
  var upper = big_remainder(modulus, bottom * digits_per_block, dividend[below.size..])

  // Together they're within one divisor of 0, but may be on the wrong side of it.
  sign = if upper.is_zero() { sign_of(below) } else { 1 }
  if sign == -sign_of(dividend) { upper = upper.sub(modulus.mul_int(sign)) }

  var builder =
    Builder.new(budget, below.size + top - bottom + 2, proof_only(Amount { value: exact }))
  for block in below { builder.push(block.position, block.digits) }
  for position in bottom..top + 1 {
    division = upper.div_rem_truncated(Integer.from_int(base)) else never
    builder.push(position, division.remainder.to_int() else never)
    upper = division.quotient
  }

  builder.finish()
}
