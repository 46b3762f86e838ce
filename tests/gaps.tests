// The claims say that each call ends, but not how soon. A call that stepped through these gaps, or
// wrote them out, would never pass.
import big { Integer }
import ../sparsedecimal { Precision, SparseDecimal }
import ./model { ample, number }

// A product of two values with digits this far out is still in range.
const far = 800_000_000_000_000_000

// Returns 10^far + sign * (middle + 10^-far), whose gaps are zeros or nines.
fn spread(sign: Str, middle: Int) -> SparseDecimal {
  SparseDecimal.parse_sum("1e{far} {sign} {middle} {sign} 1e-{far}", 3)
}

test "sums and products skip the widest gaps" {
  sign = each("+", "-")
  value = spread(sign, 7)
  var total = value.plus(value, 3)
  total.add(value, 3)
  expect total.minus(value, 3) == value.plus(value, 3)

  // Factors of one block, two neighbors and three apart each take their own path.
  expect value.times(number("3"), 3) == total
  expect value.times(number("1.5"), 6).times(number("2"), 3) == total
  expect value.times(value, 5).times(number("3"), 5) == value.times(total, 5)
  expect value.times(value, 4) fails :over_budget(4)
}

test "comparisons and sorts skip the widest gaps" {
  rising = [spread("-", 8), spread("-", 7), spread("+", 7), spread("+", 8)]
  var values = rising.reversed()
  SparseDecimal.sort(edit values)
  expect values == rising and rising[0].compare(rising[1]) == -1
}

test "multiples skip the widest gaps, whether or not the divisor fits in a word" {
  nines = "9".repeat(each(1, 16, 100))
  divisor = number("{nines}e-{far}")

  // In the divisor's units, each power of ten in these leaves a remainder of 1.
  expect SparseDecimal.parse_sum("1e{far} - 2 + 1e-{far}", 3).is_multiple_of(divisor)
  expect not spread("+", 2).is_multiple_of(divisor)
}

test "text skips the widest gaps, whether or not its digits fit in a word" {
  value = spread("-", 7)
  digits = each(5, 40)
  expect "{value}" == "1e{far} - 7 - 1e-{far}"
  expect value.rounded_text(digits, 3, :down) == "9.{"9".repeat(digits - 1)}e{far - 1}"
  expect value.rounded_text(far - 1, 1, :up) == "1e{far}"
  expect value.rounded_text(far, ample, :down) fails :over_budget(_)
}

test "text with fixed places skips the widest gaps, or is refused before it writes them out" {
  places = each(2, 40)
  below_seven = SparseDecimal.parse_sum("7 - 1e-{far}", 2)
  expect below_seven.fixed_text(places, 3, :down) == "6.{"9".repeat(places)}"
  expect below_seven.fixed_text(places, 3, :up) == "7.{"0".repeat(places)}"
  expect below_seven.fixed_text(far, ample) fails :over_budget(_)
  expect spread(each("+", "-"), 7).fixed_text(places, ample) fails :over_budget(_)
}

test "a rounded value skips the widest gaps" {
  value = spread("-", 7)
  expect "{value.rounded(:places(far - 1), 3, :down)}" == "1e{far} - 7 - 1e-{far - 1}"
  expect "{value.rounded(:digits(far + 2), 2, :up)}" == "1e{far} - 7"
}

test "a quotient skips the widest gaps, once the divisor has gone in" {
  value = spread(each("+", "-"), 7)
  divisor = number(each("3", "9".repeat(100), "-1{"0".repeat(98)}1e-{far}"))
  precision = each(Precision.places(far), :digits(Int.max_value()))
  expect value.times(divisor, ample).divided_by(divisor, precision, 3) == value
  expect value.divided_by(divisor, precision, 64) fails :over_budget(64)
}

test "a quotient that ends only after hundreds of digits is followed by a gap too" {
  (twos, fives) = (Integer.from_int(2).pow(332), Integer.from_int(5).pow(332))
  value = spread(each("+", "-"), 7)
  wanted = value.times(number("{fives}e-332"), 64)
  expect value.divided_by(number("{twos}"), :places(2 * far), wanted.block_count()) == wanted
}

test "a remainder skips the widest gaps" {
  divisor = number("{"9".repeat(each(1, 16, 100))}e-{far}")

  // In the divisor's units, each power of ten in this leaves a remainder of 1.
  expect spread("+", 2).remainder(divisor, 1) == number("4e-{far}")
}
