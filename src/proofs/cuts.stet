// Lemmas for cuts.stet. None of this is compiled.
part of cuts

pub spec fn rounded_column(parts: Parts, dropped_digits: Int, rounding: Round) -> Int {
  opaque

  column = parts.sign * parts.column - Int(parts.later_sign == -parts.sign)
  unit = pow10(dropped_digits)
  dropped = column.floor_mod(unit)
  count = (column - dropped) / unit + Int(unit == base and parts.is_under_odd)
  excess = 2 * dropped + Int(parts.later_sign != 0)
  is_raised = goes_up(rounding, parts.sign < 0, count, excess, 2 * unit)
  parts.sign * (column - dropped + if is_raised { unit } else { 0 })
}

// The fraction has `higher` units of the position above the cut, and then these parts.
pub proof fn rounds_column(
  numerator: Int,
  denominator: Int,
  cut: Cut,
  rounding: Round,
  higher: Int,
  parts: Parts,
) {
  spec step = denominator * weight(cut.position)
  spec rest = numerator - (higher * base + parts.column) * step

  require denominator > 0, rest.abs() < step, parts.later_sign == rest.sign()
  require parts.sign == numerator.sign(), parts.is_under_odd == (higher % 2 != 0)

  claim rounded_at(numerator, denominator, cut.exponent(), rounding)
    == (higher * base + rounded_column(parts, cut.dropped_digits, rounding)) * weight(cut.position)

  Cut { position, dropped_digits } = cut
  (sign, unit) = (parts.sign, pow10(dropped_digits))
  column = sign * parts.column - Int(parts.later_sign == -sign)
  later = sign * rest + if parts.later_sign == -sign { step } else { 0 }
  dropped = column.floor_mod(unit)
  count = sign * higher * pow10(digits_per_block - dropped_digits) + (column - dropped) / unit
  units_kept(sign * higher, column, dropped_digits)
  tens.weight_is_ten_to(position)
  tens.tens_apart(position * digits_per_block, cut.exponent())
  rounds_by_parts(
    numerator,
    denominator,
    cut.exponent(),
    rounding,
    count,
    dropped,
    unit,
    later,
    step,
  )
  is_raised = goes_up(rounding, sign < 0, count, 2 * dropped + Int(later > 0), 2 * unit)
  prove (count % 2 != 0)
    == (((column - dropped) / unit + Int(unit == base and parts.is_under_odd)) % 2 != 0)
  prove rounded_column(parts, dropped_digits, rounding)
      == sign * (column - dropped + if is_raised { unit } else { 0 }) by {
    unfold rounded_column(parts, dropped_digits, rounding)
  }

  prove sign * (count + Int(is_raised)) * unit
    == higher * base + rounded_column(parts, dropped_digits, rounding)
}

proof fn units_kept(higher: Int, column: Int, dropped_digits: Int) {
  require 1 <= dropped_digits <= digits_per_block, column.abs() < base

  spec (unit, per_block) = (pow10(dropped_digits), pow10(digits_per_block - dropped_digits))
  spec kept = column - column.floor_mod(unit)
  claim (higher * per_block + kept / unit) * unit == higher * base + kept
  claim unit % 2 == 0 and if unit == base { per_block == 1 } else { (higher * per_block) % 2 == 0 }
  claim -base <= kept <= base - unit

  cases dropped_digits
}
