// What it means to round, for claims, and facts about that. None of this is compiled.
import ../precision { DigitCount, PlaceCount, Precision }
import ./notation { fits_places }
import ./tens { first_exponent, significant_digits, ten_to }

// A fraction of units, with all its digits written out and rounded once. A value is a fraction
// whose denominator is 1.
pub spec fn rounded_ratio(
  numerator: Int,
  denominator: Int,
  precision: Precision,
  rounding: Round,
) -> Int {
  if denominator == 0 { return 0 }
  rounded_at(numerator, denominator, last_kept(precision, numerator / denominator), rounding)
}

// The power of ten of the last digit that a value keeps.
pub spec fn last_kept(precision: Precision, value: Int) -> Int {
  match precision {
    :places(count) => -count
    :digits(count) => first_exponent(value) - count + 1
  }
}

// A fraction of units, rounded once to a multiple of 10^exponent.
pub spec fn rounded_at(numerator: Int, denominator: Int, exponent: Int, rounding: Round) -> Int {
  opaque

  if denominator == 0 { return 0 }
  (sign, step) = (numerator.sign() * denominator.sign(), denominator.abs() * ten_to(exponent))
  (kept, dropped) = (numerator.abs() / step, numerator.abs() % step)
  sign * (kept + Int(goes_up(rounding, sign < 0, kept, dropped, step))) * ten_to(exponent)
}

// Whether a magnitude of `kept * unit + dropped` is rounded away from 0.
pub spec fn goes_up(
  rounding: Round,
  is_negative: Bool,
  kept: Int,
  dropped: Int,
  unit: Int,
) -> Bool {
  dropped > 0 and match rounding {
    :up => true
    :down => false
    :ceiling => not is_negative
    :floor => is_negative
    :half_up => 2 * dropped >= unit
    :half_down => 2 * dropped > unit
    :half_even => 2 * dropped > unit or (2 * dropped == unit and kept % 2 != 0)
  }
}

pub proof fn nothing_to_round(value: Int, digits: DigitCount, rounding: Round) {
  require significant_digits(value) <= digits
  claim rounded_ratio(value, 1, :digits(digits), rounding) == value

  exponent = first_exponent(value) - digits + 1
  if value != 0 and exponent >= tens.unit_exponent() { tens.last_exponent_reaches(value, exponent) }
}

pub proof fn zero_stays(denominator: Int, exponent: Int, rounding: Round) {
  claim rounded_at(0, denominator, exponent, rounding) == 0
}

pub proof fn rounded_to_places(value: Int, places: PlaceCount, rounding: Round) {
  spec wanted = rounded_at(value, 1, -places, rounding)
  claim fits_places(wanted, places)

  if wanted != 0 { tens.last_exponent_reaches(wanted, -places) }
}

// The numerator's magnitude is `kept * unit + dropped` steps, and `later` is less than one more.
// Half a step can stand in for that, since a tie is always at a whole step.
pub proof fn rounds_by_parts(
  numerator: Int,
  denominator: Int,
  exponent: Int,
  rounding: Round,
  kept: Int,
  dropped: Int,
  unit: Int,
  later: Int,
  step: Int,
) {
  require numerator != 0, 0 <= dropped < unit, 0 <= later < step, unit % 2 == 0 or later == 0
  require numerator.abs() == (kept * unit + dropped) * step + later
  require denominator.abs() * ten_to(exponent) == unit * step

  spec sign = numerator.sign() * denominator.sign()
  spec is_raised = goes_up(rounding, sign < 0, kept, 2 * dropped + Int(later > 0), 2 * unit)
  claim rounded_at(numerator, denominator, exponent, rounding)
    == sign * (kept + Int(is_raised)) * ten_to(exponent)

  rest = dropped * step + later
  prove numerator.abs() / (unit * step) == kept and numerator.abs() % (unit * step) == rest
  prove is_raised == goes_up(rounding, sign < 0, kept, rest, unit * step)
}

// Rounding moves a fraction by less than one of the last kept digit's units.
pub proof fn stays_close(numerator: Int, denominator: Int, exponent: Int, rounding: Round) {
  require denominator > 0
  claim (rounded_at(numerator, denominator, exponent, rounding) * denominator - numerator).abs()
    < denominator * ten_to(exponent)
}

pub proof fn scale_cancels(
  numerator: Int,
  denominator: Int,
  scale: Int,
  exponent: Int,
  rounding: Round,
) {
  require denominator > 0, scale != 0
  claim rounded_at(numerator * scale, denominator * scale, exponent, rounding)
    == rounded_at(numerator, denominator, exponent, rounding)

  if numerator == 0 { return }
  unit = denominator * ten_to(exponent)
  (kept, dropped) = (numerator.abs() / unit, numerator.abs() % unit)
  rounds_by_parts(numerator, denominator, exponent, rounding, kept, dropped, unit, 0, 1)
  prove (numerator * scale).sign() * (denominator * scale).sign() == numerator.sign()
  rounds_by_parts(
    numerator * scale,
    denominator * scale,
    exponent,
    rounding,
    kept,
    dropped,
    unit,
    0,
    scale.abs(),
  )
}
