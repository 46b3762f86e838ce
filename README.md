# sparsedecimal

A Stet package for exact decimals with huge exponents. It stores only the occupied blocks of a number's digits, so `1e1000000000 - 1` is two blocks and not a billion nines, and a short input can't exhaust your memory.

Add it to a program with `stet add DIR local/sparsedecimal`, where DIR is this folder.

```stet
import local/sparsedecimal { SparseDecimal }

const budget = 64  // The most blocks that a result may have.

fn main() {
  huge = SparseDecimal.parse("1e1000000000", budget)
  tiny = SparseDecimal.parse("3e-1000000000", budget)
  sum = huge.plus(tiny, budget)

  Console.print("{sum}")                              // 1e1000000000 + 3e-1000000000
  Console.print("{sum.minus(huge, budget) == tiny}")  // true
  Console.print("{huge.is_multiple_of(tiny)}")        // false
  Console.print(sum.rounded_text(5, budget, :up))     // 1.0001e1000000000

  // The average of three amounts that add up to 100, to the cent.
  (total, count) = (SparseDecimal.parse("100", budget), SparseDecimal.from_int(3, budget))
  Console.print("{total.divided_by(count, :places(2), budget)}")  // 33.33

  // A value keeps no trailing zeros, so ask for two places to show it as money.
  price = SparseDecimal.parse("19.9", budget)
  Console.print(price.fixed_text(2, budget))  // 19.90

  _ = sum.times(sum, 2) catch refusal {
    Console.print("{refusal}")  // the number needs more than its budget of 2 blocks
  }
}
```

demo/main.stet totals and averages amounts from untrusted clients. Build it with `stet build demo/main.stet -o tmp/demo`, and run `tmp/demo`.

## Calls
| Call | What it does |
|-|-|
| `SparseDecimal.parse(text, budget)` | Reads a numeral such as `-12.5` or `.5E+1000000000`. Use it for a client's single numeral. |
| `SparseDecimal.parse_sum(text, budget)` | Reads what a value prints, such as `1e1000000000 - 1`. |
| `SparseDecimal.from_int(n, budget)`, `SparseDecimal.zero()` | Make a whole number. |
| `a.plus(b, budget)`, `a.minus(b, budget)`, `a.times(b, budget)`, `a.negated()` | Return the exact result. |
| `total.add(b, budget)` | Adds in place, which is quicker for a running total with many blocks. Its limits are under "Choosing a budget". |
| `a.rounded(precision, budget, rounding = :half_even)` | Returns the value rounded once, in any of `Round`'s seven modes. |
| `a.divided_by(divisor, precision, budget, rounding = :half_even, max_digits = 100)` | Returns the exact quotient, rounded once. The divisor may have any exponent. |
| `a.remainder(divisor, budget, max_digits = 100)` | Returns what's left after taking out the divisor a whole number of times, as SQL does. It's zero or has the sign of `a`. |
| `a == b`, `a.compare(b)`, `a.sign()`, `a.is_zero()` | Compare values. `compare` and `sign` return -1, 0 or 1. A value can be a Map's key. |
| `SparseDecimal.sort(edit values)` | Puts a list in rising order. It's about three times as quick as `sort_with` and `compare` on a long list of shuffled prices, and about as quick on one of huge, tiny or very close values. |
| `a.is_multiple_of(divisor, max_digits = 100)` | Says whether `a` is a whole number times the divisor, which may have any exponent. |
| `a.rounded_text(digits, budget, rounding = :half_even)` | Writes one numeral of at most that many significant digits, in any of `Round`'s seven modes. `digits` has to be at least 1. |
| `a.fixed_text(places, budget, rounding = :half_even)` | Writes a plain numeral with exactly that many decimal places, such as `19.90`, in any of `Round`'s seven modes. It never has an exponent, and has no sign if it rounds to zero. `places` has to be at least 0. |
| `"{a}"` | Writes the exact value, with `+` or `-` in place of each gap. |
| `a.block_count()` | Returns the smallest budget that `a` fits in. |

In `parse_sum`, a plus or minus that joins two numerals needs at least one space on each side, so `2027-01-09`, `10-20` and `1 -2` are malformed. A numeral's own sign and its exponent's need none, as in `1e-5 - -2`. But `10 - 20` is still a sum, and reads as -10 even if it was meant as a range. So read a client's field with `parse`, which refuses every sum.

A `Precision` is `:places(n)` for any Int, so 2 is hundredths and -3 is thousands, or `:digits(n)` for at least 1 significant digit. A value keeps no scale, so 2.5 still prints as `2.5` once it's rounded to 2 places, and it takes `fixed_text` to write `2.50`.

A call that's refused changes nothing, and fails with a `Refusal`. Only the final result counts against the budget and the range, and not the precision or anything that's worked out on the way.

| Refusal | When |
|-|-|
| `:over_budget(budget)` | The result needs more blocks. In `rounded_text`, each 18 significant digits of the text count as one. In `fixed_text`, each 18 digits do, zeros included. |
| `:out_of_range` | The result has a digit below 1e-1800000000000000000, or is beyond about ±5e1800000000000000017. |
| `:malformed(offset)` | The text stops being a number at that byte. |
| `:long_divisor(max_digits)` | The divisor has more significant digits, counting those in its gaps. |
| `:division_by_zero` | The divisor of `divided_by` or `remainder` is zero, even if `a` is too. |

## Choosing a budget
A block holds 18 digits, a sign and a position. Blocks are lined up on the decimal point, so `19.99` takes two. A run of zeros or nines costs at most one more, however long it is. A number with n significant digits needs at most n / 18 + 3, wherever its point is.

A value takes 24 bytes. That's all, if it's between 1e-126 and 5e125 in size and its blocks are at two neighboring positions, as a price's are. Any other value also has 32 bytes on the heap, and 16 for each block, however many canceled on the way to it. A total that `add` has changed may have room for up to four times its blocks. While `sort` runs, it needs about 18 bytes more for each value of a long list.

A wider gap or a larger precision costs no more time or memory, with these exceptions:
- `is_multiple_of` and `remainder` take longer for a wider gap in the value, by its logarithm.
- They and `divided_by` write out the divisor's gaps, and only `max_digits` limits those. Time grows with the square of the divisor's digits: in `is_multiple_of` and `remainder`, each wide gap in the value takes about 5 µs with 100 digits, 15 ms with 10,000, and over a minute with a million. The short text `3e999999 + 1` has a million, so keep `max_digits` small if clients choose the divisor.
- `divided_by` works out a quotient that doesn't end, such as 1 / 3, as far as the precision and the budget allow. It works out about twice the budget's blocks before it refuses, and each takes up to 0.7 µs with a divisor of 100 digits.
- `rounded_text` writes out a gap that's among the digits it keeps, as far as the budget allows.
- `fixed_text` writes out every digit, and is refused before it starts if the budget doesn't allow them all. A budget of 64 allows 1,152 digits, so it refuses `1e1000000000`, and `1` to a billion places.

`add` takes time with the term's blocks, the total's blocks between the term's lowest and highest, and any that its carry changes. So 10,000 additions of 1 to a million digits take about 1 ms, where `plus` takes 3 s. But an addition that gains or loses a block also moves the blocks above it, and moves them all if their number passes a power of two. So 100,000 widely spaced terms take about 2 s from the top down, and 0.01 s from the bottom up.

`sort` looks at a sample of any list of 5,000 values or more, and leaves it to `sort_with` if the values are too alike for its shortcut, or are nearly in order or in reverse. So on a long list it takes at most about a quarter longer than `sort_with`. The exception is a list with long ordered stretches that the sample misses: one that rises and then falls can take a few times as long. A shorter list can take up to twice as long if its values are too alike, and several times as long if it's in order already.

`times` may multiply every pair of blocks. So the budget bounds time too: with 1,000 blocks, a product takes under 0.1 s. The budget doesn't limit a text's length, and while `parse_sum` runs, it may need about 16 bytes for each byte of its text.

These times are from bench/main.stet, on one x86-64 core. `fixed_text` was timed in a slower run, where `rounded_text` took 38 ns for a price.

| | A price | 100 sparse blocks | 1,800 digits |
|-|-:|-:|-:|
| `parse` or `parse_sum` | 17 ns | 4.3 µs | 1.5 µs |
| `plus` | 13 ns | 0.8 µs | 0.6 µs |
| `times` | 23 ns | 390 µs | 17 µs |
| `compare` | 1 ns | 1 ns | 2 ns |
| `is_multiple_of` 0.07 | 5 ns | 21 µs | 1.2 µs |
| `rounded_text` to 5 digits | 31 ns | 44 ns | 38 ns |
| `fixed_text` to 2 places | 34 ns | 0.5 µs, to refuse a budget of 128 | 1.5 µs |
| `rounded` to the cent | 24 ns | 0.5 µs | 0.5 µs |
| `divided_by` 19.99, to the cent | 31 ns | 26 µs, to refuse a budget of 128 | 11 µs |
| `divided_by` 19.99, to 5 digits | 79 ns | 0.7 µs | 0.7 µs |
| `remainder` by 0.07 | 150 ns | 25 µs | 5.4 µs |

bench/column.stet works a database's column of a million numerals. On the same core, it takes 160 ms to parse, check, multiply, total and write them, 30 ms to sort them, and 12 ms to report on their 1,000 totals.

## What's proved and what's tested
The claims are at the top of each call in sparsedecimal.stet, and proved.stet has those about several calls. They cover everyday values, which take shortcuts in the code, as well as all the others.

**The answers are proved,** for every input:
- `zero`, `from_int`, `parse` and `parse_sum` give the number that was asked for. src/specs/grammar.stet says which number a text stands for.
- `parse_sum` only reads a text if each sign that joins two numerals has a space on both sides.
- `plus`, `minus`, `add`, `negated` and `times` are exact. Adding a tiny value to a huge one and subtracting the huge one gives back the tiny one, if the sum is in range and both it and the tiny one fit in the budget.
- Two values are `==` exactly when they're the same number, and `compare`, `sign` and `is_zero` are right. `sort` keeps every value, and leaves them in rising order.
- `is_multiple_of` is true exactly when the value is a whole number times the divisor.
- `rounded_text` gives what writing out every digit and rounding once would, in each mode. It keeps the sign, and is off by at most one part in 10^(digits - 1), or half of that in the `half_` modes.
- `rounded` and `divided_by` give what writing out every digit of the exact answer and rounding once would, in each mode and for either kind of precision. That's a whole number of the last kept digit's units, and is off by less than one of them, or by at most half of one in the `half_` modes. To significant digits, `rounded` gives the number that `rounded_text` shows.
- `fixed_text` gives a plain numeral with exactly the places that were asked for. Its whole part is `0` or has no leading zeros, and it has a minus sign exactly when the rounded value is below zero. It reads back through `parse` as the value that `rounded` gives for those places, in the same mode.
- `remainder` is exact. It's zero or has the dividend's sign, is smaller in size than the divisor, and is zero exactly when the dividend is a multiple. The quotient rounded toward zero to 0 places, times the divisor, plus the remainder, is the dividend, if each of those steps fits in the budget and the range.
- What a value prints reads back through `parse_sum` as that value. That text takes at most 44 bytes for each block, counting zero as one block.

**So are the budgets and the refusals:**
- No call gives a value with more blocks than its budget. An `add` that's refused leaves the total as it was.
- Rounded text has at most 18 × budget significant digits, and 18 × budget + 23 bytes. Text with fixed places has at most 18 × budget digits, zeros included, and 18 × budget + 2 bytes.
- A refusal's reason is true, down to a malformed text's offset. So a result that's in range and fits its budget is never refused, unless its divisor is. The one exception is a numeral that isn't 0 and is written with an exponent beyond ±3.6e18. It's refused as out of range, even if it would cancel in a sum.
- A divisor is refused as too long exactly when it has more than `max_digits` significant digits, and `divided_by` and `remainder` refuse a division by zero exactly when it's zero. Neither depends on the dividend or the budget.

**And that input can't crash a call, or make it run forever:**
- Every call ends, and none panics, unless memory runs out. A short input can use it all up if the budget or `max_digits` is huge.
- An argument that doesn't fit its type panics in your code, so check any limit that a client gives you. `budget` and `max_digits` have to be from 0 to 2^56, so `Int.max_value()` is too large. `fixed_text`'s `places` has to be at least 0, and `digits` and `:digits` at least 1. `Size.of(n)`, `PlaceCount.of(n)` and `DigitCount.of(n)` check those three kinds, and return none for a number that doesn't fit.
- The proofs leave out two panics, which both come from Stet's big integers. `divided_by` and `remainder` may use those for any divisor, and `is_multiple_of` for one of over 18 digits.
  - It isn't proved that their recursion fits on the stack.
  - `is_multiple_of` and `remainder` can panic on a divisor of over 2e13 digits, if `max_digits` lets it in and there's time and memory to write it out. That shorter divisors never cause this panic is only tested.

The proofs assume the claims of Stet's own libraries, such as its sorts, heap and big integers. `stet add` doesn't run the proofs, so it reports unproved guards (checks that could panic) and loops even though these claims cover them. Those guards stay in the build.

**Only tested:**
- That calls take little time and memory. The tests give each call gaps that it could never step through or write out, and tests/memory.tests measures what each result holds. test/large.stet runs the calls on a million blocks, and runs `sort`, `parse_sum` and a long divisor on their worst cases. test/speed.sh times `add` against `plus`, and `sort` against `sort_with`. That a quotient or a text is refused rightly is proved, but that it's refused soon is only tested.
- That a separate program can be released, whichever calls it makes. To see it, run `slow/releases.sh` in this folder, which takes a minute or two. It releases the example above, the demo and every call from a new project, and checks what they print.
- Where the range ends, since the claims take that limit from the code.
- The defaults of `rounding` and `max_digits`, the rule of n / 18 + 3 blocks, that a value works as a Map's key, and the wording of a refusal.
- That the claims describe the right things. The tests compare each call with a model that writes out every digit and with cases that have huge exponents. All but `rounded`, `fixed_text`, `divided_by` and `remainder` are also compared with the version in tests/plain/ that has no shortcuts.
