# sparsedecimal

This is a Stet package for exact decimal arithmetic on numbers that you don't trust. A short input such as `1e1000000000` can stall a program that writes out every digit. This package stores only the occupied *blocks* of a number, which have 18 digits each, so `1e1000000000 - 1` is two blocks and not a billion nines.

Each call that could make a number grow takes a *budget*, which is the most blocks that its result may have. A call that would need more is refused, and changes nothing.

## Run an example
In an empty folder, create a program and add the package to it. DIR is the folder that has this README.

```sh
stet new . tool empty
stet add DIR local/sparsedecimal
```

Replace src/main.stet with the code below, and run `stet run`. The comment beside each `Console.print` shows what it prints.

```stet
import local/sparsedecimal { SparseDecimal }

const budget = 64  // The most blocks that a result may have.

fn main() {
  huge = SparseDecimal.parse("1e1000000000", budget)
  tiny = SparseDecimal.parse("3e-1000000000", budget)
  sum = huge.plus(tiny, budget)

  Console.print("{sum}")                              // 1e1000000000 + 3e-1000000000
  Console.print("{sum.minus(huge, budget) == tiny}")  // true
  Console.print("{huge.is_multiple_of(tiny)}")        // false
  Console.print(sum.rounded_text(5, budget, :up))     // 1.0001e1000000000

  // The average of three amounts that add up to 100, to the cent.
  (total, count) = (SparseDecimal.parse("100", budget), SparseDecimal.from_int(3, budget))
  Console.print("{total.divided_by(count, :places(2), budget)}")  // 33.33

  // A value keeps no trailing zeros, so ask for two places to show it as money.
  price = SparseDecimal.parse("19.9", budget)
  Console.print(price.fixed_text(2, budget))  // 19.90

  _ = sum.times(sum, 2) catch refusal {
    Console.print("{refusal}")  // the number needs more than its budget of 2 blocks
  }
}
```

For a longer example, run `stet run demo/main.stet` in this package's folder. It totals and averages amounts from clients.

## Calls
| Call | What it does |
|-|-|
| `SparseDecimal.parse(text, budget)` | Reads one numeral, such as `-12.5` or `.5E+1000000000`. |
| `SparseDecimal.parse_sum(text, budget)` | Reads what a value prints, such as `1e1000000000 - 1`. |
| `SparseDecimal.from_int(n, budget)`, `SparseDecimal.zero()` | Make a whole number. |
| `a.plus(b, budget)`, `a.minus(b, budget)`, `a.times(b, budget)`, `a.negated()` | Return the exact result. |
| `total.add(b, budget)` | Adds in place, which is quicker for a total with many blocks. |
| `a.divided_by(divisor, precision, budget, rounding, max_digits)` | Returns the exact quotient, rounded once. |
| `a.remainder(divisor, budget, max_digits)` | Returns the remainder, as in SQL. It's smaller in size than the divisor, and is zero or has the sign of `a`. |
| `a.is_multiple_of(divisor, max_digits)` | Says whether `a` is a whole number times the divisor. |
| `a.rounded(precision, budget, rounding)` | Returns the value rounded once. |
| `a.rounded_text(digits, budget, rounding)` | Writes one numeral of at most that many significant digits, with no trailing zeros after its point. |
| `a.fixed_text(places, budget, rounding)` | Writes a numeral with exactly that many places and no exponent, such as `19.90`. |
| `"{a}"` | Writes the exact value, with `+` or `-` in place of each gap. |
| `a == b`, `a.compare(b)`, `a.sign()`, `a.is_zero()` | Compare values. `compare` and `sign` return -1, 0 or 1. A value can be a Map's key. |
| `SparseDecimal.sort(edit values)` | Puts a list in rising order. |
| `a.block_count()` | Returns the smallest budget that `a` fits in. |

- A `precision` is `:digits(n)` for significant digits, or `:places(n)` for any Int, so 2 is hundredths and -3 is thousands. A value keeps no scale, so it takes `fixed_text` to write 2.5 as `2.50`.
- `rounding` is any of `Round`'s seven modes, and is `:half_even` if you leave it out.
- `max_digits` is the most significant digits that a divisor may have, and is 100 if you leave it out. The divisor may have any exponent.
- Read a client's field with `parse`, which refuses every sum. `parse_sum` needs a space on each side of a joining sign, so it refuses `2027-01-09`, but it reads the range `10 - 20` as -10.

## Budgets and refusals
A number with n significant digits needs at most n / 18 + 3 blocks. Blocks are lined up on the decimal point, so `19.99` takes two. A run of zeros or nines costs at most one more, however long it is. So a budget of 64 holds any number of a thousand digits.

Only the final result counts against the budget and the range. The operands, the precision and anything that's worked out on the way don't. A call that's refused fails with a `Refusal`:

| Refusal | When |
|-|-|
| `:over_budget(budget)` | The result needs more blocks. In `rounded_text`, each 18 significant digits count as one. In `fixed_text`, each 18 digits do, zeros included. |
| `:out_of_range` | The result has a digit below 1e-1800000000000000000, or is beyond about ±5e1800000000000000017. Or a numeral that isn't 0 is written with an exponent beyond ±3.6e18, even if it would cancel in a sum. |
| `:malformed(offset)` | The text stops being a number at that byte. |
| `:long_divisor(max_digits)` | The divisor has more significant digits, counting those in its gaps. |
| `:division_by_zero` | The divisor of `divided_by` or `remainder` is zero, even if `a` is too. |

## Limits
- **Keep the budget and `max_digits` modest.** If either is huge, a short input can use up your time or memory. `times` may multiply every pair of blocks, which takes under 0.1 s for 1,000 of them. `divided_by` and the two kinds of rounded text write out gaps as far as the budget allows.
- **A long divisor is slow.** Time grows with the square of its digits, and the short text `3e999999 + 1` has a million. With that many, each wide gap in the value takes `is_multiple_of` or `remainder` over a minute.
- **Limit a text's length yourself.** The budget doesn't, and `parse_sum` may need about 16 bytes for each byte that it reads.
- **Check any count that a client gives you,** since one that doesn't fit its type panics in your code. `budget` and `max_digits` have to be from 0 to 2^56, so `Int.max_value()` is too large. A count of digits has to be at least 1, and `fixed_text`'s places at least 0. `Size.of(n)`, `DigitCount.of(n)` and `PlaceCount.of(n)` return none for a number that doesn't fit.
- **A value takes 24 bytes,** if it's an everyday one such as a price. Any other also takes 32 bytes on the heap, and 16 for each block. A total that `add` has changed may keep room for four times its blocks.
- **`add` and `sort` aren't always quicker.** An addition that gains or loses a block moves those above it. `sort` is about three times as quick as `sort_with` on shuffled prices, but can be several times as slow on a list that's largely in order.

bench/README.md has each call's times, and more on what affects them.

## What's proved
These hold for every input. The claims are at the top of each call in sparsedecimal.stet, and proved.stet has those about several calls.

- **Arithmetic is exact.** That covers making a whole number, adding, subtracting, negating, multiplying, remainders and the test for multiples. A tiny value survives having a huge one added and subtracted, unless a step is refused.
- **Comparisons are right.** Two values are `==` exactly when they're the same number, and `sort` keeps every value and leaves them in order.
- **Rounding is done once.** A rounded value, a quotient and both kinds of rounded text are what you'd get by writing out every digit of the exact answer and then rounding, in each mode.
- **Text is read correctly.** A text gives the number that src/specs/grammar.stet says it stands for. It's only read as a sum if its joining signs have spaces.
- **Text is written correctly.** What a value prints reads back as that value. Text with fixed places has exactly those places, no needless leading zeros, and a minus sign just if the rounded value is below zero.
- **Budgets are kept.** No result has more blocks than its budget, and a refused `add` leaves the total as it was. Either kind of rounded text has at most 18 × budget + 23 bytes. A value prints in at most 44 bytes for each block, counting zero as one block.
- **A refusal's reason is true,** so a call is only refused as the table above says. Whether a divisor is refused doesn't depend on the value or the budget.
- **Every call ends, and none panics,** unless memory runs out or one of the two cases below applies.

The proofs assume the claims of Stet's own libraries. They leave out two panics that could come from its big integers, in the calls that take a divisor. One is recursion that overflows the stack. The other takes a divisor of over 2e13 digits, and it's only tested that shorter ones never cause it.

`stet add` doesn't run the proofs, so it reports unproved guards (checks that could panic) and loops even though these claims cover them.

## What's only tested
- Tests check that calls take little time and memory, and that a refusal comes soon. They use gaps that could never be written out, and values of a million blocks.
- `slow/releases.sh` checks that a separate program can be released with any of the calls, and that the example above prints what it says. It takes about two minutes.
- Tests check where the range ends, the defaults of `rounding` and `max_digits`, the rule of n / 18 + 3 blocks, that a value works as a Map's key, and the wording of a refusal.
- Tests check that the claims describe the right things, by comparing the calls with a model that writes out every digit.

In this folder, `stet prove` runs the proofs, and `stet test --scripts` runs the tests.
