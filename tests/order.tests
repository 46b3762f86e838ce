import random
import ../sparsedecimal { SparseDecimal }
import ../src/blocks { half }
import ./model { expanded, from_columns, number, random_value }

test "comparison agrees with the model" (seed: u64) {
  var rng = random.new(seed)
  for _ in 0..20 {
    (left, right) = (random_value(edit rng), random_value(edit rng))
    expect left.compare(right) == expanded(left).compare(expanded(right))
  }
}

test "comparison is right where the lower blocks nearly outweigh a higher one" {
  columns = [-half, 1 - half, 0, half - 1, half]
  var values = List<SparseDecimal>()
  for top in -1..=2 {
    for middle in columns {
      for bottom in columns {
        values.push(from_columns([(0, bottom), (1, middle), (2, top)]))
      }
    }
  }

  exact = values.map(expanded)
  for i, left in values {
    for j, right in values {
      expect left.compare(right) == exact[i].compare(exact[j])
      expect (left == right) == (exact[i] == exact[j])
    }
  }
}

test "values with huge exponents are in order" {
  rising = ["-1e1000000000", "-1e-1000000000", "0", "1e-1000000000", "9e999999999", "1e1000000000"]
  (i, j) = (each(0..6), each(0..6))
  expect number(rising[i]).compare(number(rising[j])) == (i - j).sign()
}

test "equal values are one key" {
  spellings = ["1e1000000000", "10e999999999", "0.000000000000000000001000e1000000021"]
  expect Set.of(spellings.map(text => number(text))).size == 1
}

test "sorting takes a list that's empty, or whose values differ only far down" {
  count = each(0, 1, 2, 300)
  rising = List.filled_by(count, i => number("-2.5e1000000000").plus(number("{i / 2}e-9"), 4))
  var values = rising.reversed()
  SparseDecimal.sort(edit values)
  expect values == rising
}
