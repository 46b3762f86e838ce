// What it means for one number to divide another, and facts about that. None of this is compiled.
import ../blocks { Block, base, is_canonical, value_of, weight }

// Whether the number is a whole number times the divisor.
pub spec fn divides(divisor: Int, number: Int) -> Bool {
  opaque

  if divisor == 0 { number == 0 } else { number % divisor == 0 }
}

// Whether a value has no digits below a position.
pub spec fn is_whole_at(value: Int, position: Int) -> Bool { divides(weight(position), value) }

pub proof fn divides_product(divisor: Int, factor: Int) { claim divides(divisor, factor * divisor) }

pub proof fn divides_zero(divisor: Int) {
  about divides
  claim divides(divisor, 0)
}

pub spec fn exact_quotient(number: Int, divisor: Int) -> Int {
  opaque

  claim divides(divisor, number) == (result * divisor == number)

  if divisor == 0 { 0 } else { number / divisor }
}

pub proof fn divides_sum(divisor: Int, first: Int, second: Int) {
  require divides(divisor, first), divides(divisor, second)
  claim divides(divisor, first + second) and divides(divisor, first - second)
}

pub proof fn divides_multiple(divisor: Int, number: Int, factor: Int) {
  require divides(divisor, number)
  claim divides(divisor, factor * number)
}

pub proof fn weights_apart(low: Int, high: Int) {
  require Int.min_value() <= low <= high
  decreases high - low
  claim weight(high) == base.power(high - low) * weight(low)

  if low < high { weights_apart(low, high - 1) }
}

pub proof fn digits_are_whole(digits: Int, position: Int, lower: Int) {
  require Int.min_value() <= lower <= position
  claim is_whole_at(digits * weight(position), lower)
}

pub proof fn is_whole_lower(value: Int, position: Int, lower: Int) {
  require is_whole_at(value, position), Int.min_value() <= lower <= position
  claim is_whole_at(value, lower)

  digits_are_whole(exact_quotient(value, weight(position)), position, lower)
}

pub proof fn blocks_are_whole(blocks: [Block], position: Int) {
  require position >= Int.min_value(), every block in blocks { block.position >= position }
  decreases blocks.size
  claim is_whole_at(value_of(blocks), position)

  if blocks.last() is some(top) {
    blocks_are_whole(blocks[..blocks.size - 1], position)
    digits_are_whole(top.digits, top.position, position)
  }
}

pub proof fn upper_blocks_are_whole(blocks: [Block], start: Int, position: Int) {
  require is_canonical(blocks), 0 <= start <= blocks.size, position >= Int.min_value()
  require start == blocks.size or blocks[start].position >= position
  claim value_of(blocks) == value_of(blocks[..start]) + value_of(blocks[start..])
  claim is_whole_at(value_of(blocks[start..]), position)

  blocks_are_whole(blocks[start..], position)
}

pub proof fn divides_scaled(divisor: Int, number: Int, scale: Int) {
  require scale != 0
  claim divides(divisor * scale, number * scale) == divides(divisor, number)
}

pub proof fn divides_chain(first: Int, second: Int, third: Int) {
  claim if divides(first, second) and divides(second, third) { divides(first, third) }
}

pub proof fn signs_dont_matter(divisor: Int, number: Int) {
  claim divides(-divisor, number) == divides(divisor, number)
  claim divides(divisor, -number) == divides(divisor, number)
}

pub proof fn divides_nothing_smaller(divisor: Int, number: Int) {
  claim if number.abs() < divisor.abs() or divisor == 0 {
    divides(divisor, number) == (number == 0)
  }
}
