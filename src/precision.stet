// How many digits a result keeps.

pub type DigitCount = Int where it >= 1
pub type PlaceCount = Int where it >= 0

pub type Precision =
  // Decimal places. 2 is hundredths, 0 is whole numbers, and -3 is thousands.
  | places(Int)
  // Significant digits.
  | digits(DigitCount)
