// Powers of ten as values, and facts about strings of digits. None of this is compiled.
import ../blocks { digits_per_block, weight }
import ./divisibility { divides }

// The exponent of the unit that values are counted in.
pub spec fn unit_exponent() -> Int { Int.min_value() * digits_per_block }

// What 10^exponent is worth.
pub spec fn ten_to(exponent: Int) -> Int {
  opaque

  decreases exponent - unit_exponent()
  claim result >= 1

  if exponent <= unit_exponent() { 1 } else { 10 * ten_to(exponent - 1) }
}

pub proof fn tens_apart(low: Int, high: Int) {
  require unit_exponent() <= low <= high
  decreases high - low
  claim ten_to(high) == pow10(high - low) * ten_to(low)

  if low < high { tens_apart(low, high - 1) }
}

// A product of two values counts one unit too many.
pub proof fn tens_multiply(first: Int, second: Int) {
  require min(first, second) >= unit_exponent(), first + second >= unit_exponent()
  claim ten_to(first) * ten_to(second) == ten_to(first + second) * ten_to(0)

  tens_apart(min(second, 0), max(second, 0))
  tens_apart(min(first + second, first), max(first + second, first))
}

pub proof fn weight_is_ten_to(position: Int) {
  require position >= Int.min_value()
  decreases position - Int.min_value()
  claim weight(position) == ten_to(position * digits_per_block)

  if position > Int.min_value() { weight_is_ten_to(position - 1) }
}

pub spec fn are_digits(text: [u8]) -> Bool {
  every byte in text { '0' <= byte <= '9' }
}

// The whole number that some digits spell.
pub spec fn spelled(digits: [u8]) -> Int { value_of_digits(digits, 10) }

pub proof fn spelled_is_small(digits: [u8]) {
  require are_digits(digits)
  decreases digits.size
  claim spelled(digits) < pow10(digits.size)
  claim (spelled(digits) == 0) == every byte in digits { byte == '0' }

  if digits.size > 0 { spelled_is_small(digits[..digits.size - 1]) }
}

pub proof fn spelled_join(first: [u8], second: [u8]) {
  decreases second.size
  claim spelled(first + second) == spelled(first) * pow10(second.size) + spelled(second)

  if second.size > 0 { spelled_join(first, second[..second.size - 1]) }
}

// The power of ten of a value's first digit that isn't 0.
pub spec fn first_exponent(value: Int) -> Int {
  opaque

  decreases value.abs()
  claim result >= unit_exponent()

  if value.abs() < 10 { unit_exponent() } else { first_exponent(value / 10) + 1 }
}

// The power of ten of a value's last digit that isn't 0.
pub spec fn last_exponent(value: Int) -> Int {
  opaque

  decreases value.abs()
  claim result >= unit_exponent()

  if value == 0 or value % 10 != 0 { unit_exponent() } else { last_exponent(value / 10) + 1 }
}

// How many digits there are from the first that isn't 0 to the last.
pub spec fn significant_digits(value: Int) -> Int {
  if value == 0 { 0 } else { first_exponent(value) - last_exponent(value) + 1 }
}

// The first digit is at or above an exponent just if the value is at least that power of ten.
pub proof fn first_exponent_reaches(value: Int, exponent: Int) {
  require value != 0, exponent >= unit_exponent()
  decreases value.abs()
  claim (first_exponent(value) >= exponent) == (value.abs() >= ten_to(exponent))

  if value.abs() >= 10 and exponent > unit_exponent() {
    first_exponent_reaches(value / 10, exponent - 1)
  }
}

// The last digit is at or above an exponent just if the value is a multiple of that power of ten.
pub proof fn last_exponent_reaches(value: Int, exponent: Int) {
  require value != 0, exponent >= unit_exponent()
  decreases value.abs()
  claim (last_exponent(value) >= exponent) == divides(ten_to(exponent), value)

  if exponent > unit_exponent() and value % 10 == 0 {
    last_exponent_reaches(value / 10, exponent - 1)
  }
}

pub proof fn has_few_digits(coefficient: Int, exponent: Int, count: Int) {
  require exponent >= unit_exponent(), count >= 1, coefficient.abs() <= pow10(count)
  claim significant_digits(coefficient * ten_to(exponent)) <= count

  value = coefficient * ten_to(exponent)
  if coefficient != 0 {
    tens_apart(exponent, exponent + count)
    first_exponent_reaches(value, exponent + count)
    first_exponent_reaches(value, exponent + count + 1)
  }
}

// A value counts units, so the product of two counts has one unit too many.
pub spec fn product_of(left: Int, right: Int) -> Int {
  opaque

  left * right / weight(0)
}
