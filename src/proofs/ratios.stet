// Lemmas for ratios.stet. None of this is compiled.
part of ratios

proof fn wide_table_is_right(exponent: Int) {
  require 0 <= exponent <= max_wide_digits
  claim wide_powers[exponent] == pow10(exponent)
}

proof fn fits_scaled(number: Int, zeros: Int) {
  require 0 <= zeros <= max_wide_digits, 0 < number < wide_powers[max_wide_digits - zeros]
  claim wide_powers[zeros] == pow10(zeros)
  claim 0 < number * pow10(zeros) < 1 << 123

  wide_table_is_right(zeros)
  prove number * wide_powers[zeros] < 1 << 123
}

proof fn estimate_is_close(numerator: Int, denominator: Int, shift: Int, ours: Int, theirs: Int) {
  require 0 <= numerator < denominator * (1 << 59), 0 <= shift <= 61
  require denominator < (1 << 62) * (1 << shift),
    shift == 0 or denominator >= (1 << 61) * (1 << shift)
  require ours == numerator / (1 << shift), theirs == (denominator - 1) / (1 << shift) + 1

  spec estimate = ours / theirs
  claim 0 < theirs <= 1 << 62 and 0 <= ours < theirs * (1 << 59)
  claim 0 <= numerator - estimate * denominator < 2 * denominator

  scale = 1 << shift

  // Rounding the denominator up keeps the estimate from being too high.
  prove estimate * denominator <= estimate * theirs * scale <= ours * scale

  // And it has more bits than the quotient does, so that takes off less than 1.
  prove (estimate + 1) * (scale - 1) <= (1 << 59) * (scale - 1) <= denominator
}

// A count of the last kept digit's units, as two blocks.
proof fn counts_units(high: Int, low: Int, cut: Cut) {
  require 0 <= low < pow10(digits_per_block - cut.dropped_digits)
  claim 0 <= low * pow10(cut.dropped_digits) < base
  claim (high * pow10(digits_per_block - cut.dropped_digits) + low) * ten_to(cut.exponent())
    == high * weight(cut.position + 1) + low * pow10(cut.dropped_digits) * weight(cut.position)

  prove pow10(digits_per_block - cut.dropped_digits) * pow10(cut.dropped_digits) == base

  tens.weight_is_ten_to(cut.position)
  tens.tens_apart(cut.position * digits_per_block, cut.exponent())
}

// Scaling one of the magnitudes makes their quotient a count of the last kept digit's units.
proof fn rounds_scaled(
  our_sign: Sign,
  ours: Int,
  our_position: Int,
  their_sign: Sign,
  theirs: Int,
  their_position: Int,
  cut: Cut,
  rounding: Round,
  kept: Int,
  dropped: Int,
) {
  spec shift =
    (our_position - their_position - cut.position) * digits_per_block - cut.dropped_digits
  spec unit = theirs * pow10(max(-shift, 0))

  require ours > 0, theirs > 0, our_position.abs() <= 9, their_position.abs() <= 9
  require kept * unit + dropped == ours * pow10(max(shift, 0)), 0 <= dropped < unit

  spec (dividend, divisor) =
    (our_sign * ours * weight(our_position), their_sign * theirs * weight(their_position))
  spec sign = our_sign * their_sign
  claim rounded_at(dividend * weight(0), divisor, cut.exponent(), rounding)
    == sign * (kept + Int(goes_up(rounding, sign < 0, kept, 2 * dropped, 2 * unit)))
      * ten_to(cut.exponent())

  (upper, lower) =
    (our_position * digits_per_block, their_position * digits_per_block + cut.exponent())
  step = ten_to(min(upper, lower)) * weight(0)
  tens.weight_is_ten_to(our_position)
  tens.weight_is_ten_to(their_position)
  tens.tens_multiply(their_position * digits_per_block, cut.exponent())
  tens.tens_apart(min(upper, lower), upper)
  tens.tens_apart(min(upper, lower), lower)
  prove weight(our_position) * weight(0) == pow10(max(shift, 0)) * step
  prove (dividend * weight(0)).abs() == ours * (weight(our_position) * weight(0))
    and (dividend * weight(0)).sign() == our_sign
  prove divisor.abs() == theirs * weight(their_position) and divisor.sign() == their_sign
  rounds_by_parts(
    dividend * weight(0),
    divisor,
    cut.exponent(),
    rounding,
    kept,
    dropped,
    unit,
    0,
    step,
  )
}
