// Worked examples that each take several calls, as a user's program would.
import ../sparsedecimal { DigitCount, PlaceCount, SparseDecimal }
import ./model { number, sum_of }

const budget = 64

test "an invoice is taxed, rounded to the cent and split seven ways" {
  taxed = number("19.99").times(number("3"), budget).times(number("1.0825"), budget)
  due = taxed.rounded(:places(2), budget)
  expect "{taxed}" == "64.917525" and "{due}" == "64.92"
  expect "{due.divided_by(number("7"), :places(2), budget, :down)}" == "9.27"
  expect "{due.remainder(number("0.07"), budget)}" == "0.03"
}

test "each way of rounding takes a half down, unless a far digit is above it" {
  (text, wanted) = each(("2.675", "2.67"), ("-2.675", "-2.67"), ("2.675 + 1e-1000000000", "2.68"))
  value = sum_of(text)
  expect "{value.rounded(:places(2), budget, :half_down)}" == wanted
  expect value.fixed_text(2, budget, :half_down) == wanted
  expect value.rounded_text(3, budget, :half_down) == wanted
}

test "a quotient takes a half down too" {
  expect "{number("5.35").divided_by(number("2"), :places(2), budget, :half_down)}" == "2.67"
}

test "a Map's key is found, whichever calls worked it out" {
  map = Map.of_pairs([(sum_of("1e1000000000 + 19"), true)])
  expect map.has(sum_of("5e999999999 + 9.5").times(number("2"), budget))
  expect map.has(sum_of("3e1000000000 + 57").divided_by(number("3"), :places(0), budget))
  expect map.has(sum_of("1e1000000000 + 19.4").rounded(:places(0), budget))

  var total = number("1e1000000000")
  for term in ["19.99", "1e-1000000000", "-0.99", "-1e-1000000000"] {
    total.add(number(term), budget)
  }

  expect map.has(total)
  expect not map.has(sum_of("1e1000000000 + 19 + 1e-1000000000"))
}

test "a value prints as a sum just if its blocks have a gap" {
  (gapped, unbroken) = (number("1000000000000000000.5"), number("1000000000000000001.5"))
  expect gapped.block_count() == 2 and "{gapped}" == "1000000000000000000 + 0.5"
  expect gapped.fixed_text(2, budget) == "1000000000000000000.50"
  expect unbroken.block_count() == 3 and "{unbroken}" == "1000000000000000001.5"
}

test "a budget of 0 allows zero and its rounded text, but no text with fixed places" {
  expect SparseDecimal.zero().rounded_text(5, 0) == "0"
  expect number("1").rounded_text(5, 0) fails :over_budget(0)
  expect number("0.004").rounded(:places(2), 0) == SparseDecimal.zero()
  expect number("0.004").fixed_text(2, 0) fails :over_budget(0)
  expect number("0.004").fixed_text(2, 1) == "0.00"
}

test "the smallest counts and the largest limits are accepted" {
  expect PlaceCount.of(-1) is none and PlaceCount.of(0) == 0
  expect DigitCount.of(0) is none and DigitCount.of(1) == 1

  largest = Int(2).pow(56)
  expect number("1.5").times(number("3"), largest) == number("4.5")
  expect number("1.5").is_multiple_of(number("0.5"), largest)
}
