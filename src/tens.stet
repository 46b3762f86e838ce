// Powers of ten as values, and facts about strings of digits. None of this is compiled.
import ./blocks { base, digits_per_block, next_weight, weight }
import ./divisibility { divides }

// The exponent of the unit that values are counted in.
pub spec fn unit_exponent() -> Int { Int.min_value() * digits_per_block }

// What 10^exponent is worth.
pub spec fn ten_to(exponent: Int) -> Int {
  opaque

  decreases exponent - unit_exponent()
  claim result >= 1

  if exponent <= unit_exponent() { 1 } else { 10 * ten_to(exponent - 1) }
}

pub proof fn tens_apart(low: Int, high: Int) {
  require unit_exponent() <= low <= high
  decreases high - low
  claim ten_to(high) == pow10(high - low) * ten_to(low)

  if low < high {
    tens_apart(low, high - 1)
    unfold ten_to(high)
  }
}

pub proof fn weight_is_ten_to(position: Int) {
  require position >= Int.min_value()
  decreases position - Int.min_value()
  claim weight(position) == ten_to(position * digits_per_block)

  if position > Int.min_value() {
    weight_is_ten_to(position - 1)
    next_weight(position - 1)
    tens_apart((position - 1) * digits_per_block, position * digits_per_block)
    prove pow10(digits_per_block) == base
  } else {
    unfold weight(position)
    unfold ten_to(position * digits_per_block)
  }
}

pub spec fn are_digits(text: [u8]) -> Bool {
  every byte in text { '0' <= byte <= '9' }
}

// The whole number that some digits spell.
pub spec fn spelled(digits: [u8]) -> Int { value_of_digits(digits, 10) }

pub proof fn spelled_is_small(digits: [u8]) {
  require are_digits(digits)
  decreases digits.size
  claim spelled(digits) < pow10(digits.size)
  claim (spelled(digits) == 0) == every byte in digits { byte == '0' }

  if digits.size > 0 { spelled_is_small(digits[..digits.size - 1]) }
}

pub proof fn spelled_join(first: [u8], second: [u8]) {
  decreases second.size
  claim spelled(first + second) == spelled(first) * pow10(second.size) + spelled(second)

  if second.size > 0 { spelled_join(first, second[..second.size - 1]) }
}
