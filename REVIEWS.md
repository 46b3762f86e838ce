# Reviews

## 2027-01-09, at beab9c2
**No bug found.** Everything was tried from a separate program that added the package with `stet add`.

- 320,000 generated cases, over every call and rounding mode, agreed with Python's exact fractions in their answers, block counts and refusals. They had runs of nines and zeros, halves of a block, ties, quotients built from a known answer, malformed text, budgets that just fit or just don't, and exponents moved out to ±1e9 and to both ends of the range. Each resulting value also read back from its text, and was found as a Map's key.
- About 2,900 calls on the widest gaps, with precisions out to the ends of Int and divisors of 100 digits, each ended in under a millisecond, with no panic.
- Numerals of ten million bytes took up to 15 ms, and products of 1,000 blocks that cancel took up to 37 ms. `parse_sum` needed about the 16 bytes for each byte that README.md gives. A million values of each of nine shapes were sorted and used as Map keys. README.md's example prints what it says, and the demo's totals are right.

### For the owner to decide
None of these gives a wrong answer, but each could hurt a user.
1. **A limit above 2^56 panics in the caller.** Passing `Int.max_value()` at run time as `budget` or `max_digits`, to mean no limit, stops the program with "not a valid Size". README.md warned only of negative limits, and NOTES.md says that the limit on a divisor has no ceiling.
2. **`sort` is slower than `sort_with` on huge and tiny values.** For a million random numerals `Ne1000000000`, with N below a million, it took 0.48 s against 0.24 s, and for `Ne-200` 1.1 s against 0.35 s. It also lost on values that share their first 30 digits. README.md and the call's comment say that it's three times as quick, which held for prices and for `Ne100`.
3. **`add` takes time with the square of the blocks when the terms fall.** With a budget of a million, adding `1e0`, `1e1000`, and so on up to `1e999999000` took 0.23 s, and the same terms from the top down took 116 s. 100,000 of them took 1 s. It isn't counted as a bug, since it takes a budget far beyond a modest one.
4. **`parse_sum` accepts text that no value prints.** `2027-01-09` reads as 2017, `10-20` as -10, and `1--1` as 2. A service has to use `parse_sum` to read back what it printed, as `1e18 + 0.5` prints as a sum. If it gives client text to the same call, a date or a range becomes a number with no warning. src/grammar.stet allows this on purpose, but README.md and NOTES.md don't mention it.
5. **A large limit lets a short input stall or stop the program,** as NOTES.md's rule 4 allows. With `max_digits` of a million, 6 divided by `3e999999 + 1` to just 5 digits took 12 s. With a budget of 2^56, `fixed_text` of `1e1000000000000000000` ran out of memory.
6. **The budget doesn't limit `parse_sum`'s memory,** as README.md says. With a budget of 4, `1.1+` repeated to 17 MB took 274 MB, so a service has to limit the text's length itself.

The other gaps that README.md and NOTES.md name did no harm. `1e3600000000000000001` minus itself is refused as out of range, and fixed text is refused at once if its zeros put it over budget. A divisor of 2e13 digits was too large to try.

## 2027-01-09, at cb2f100
**One bug found.** No call gave a wrong answer. This review looked where the one above didn't: at shipping a caller, other kinds of build, long runs of calls, long divisors and real memory.

### Bug: a program that calls `divided_by` can't be released
**Input.** Run `stet new app tool`, and in that folder `stet add DIR local/sparsedecimal`. Delete the starter's src/rules.stet, src/main.tests and test/run.sh, put this in src/main.stet, and run `stet release`.

```stet
import local/sparsedecimal { SparseDecimal }

fn main() {
  (total, count) = (SparseDecimal.parse("100", 64), SparseDecimal.from_int(3, 64))
  Console.print("{total.divided_by(count, :places(2), 64)}")
}
```

**The right answer** is a release that prints `33.33`, as `stet build` of the same program does. SPEC.md asks for a package that other programs import, README.md says to add it this way, and a release is how a Stet program ships.

**What it did.** With Stet 20270105-b000e3838, it exited with 1 and built nothing:

```
deps/local.sparsedecimal/src/proofs/quotients.stet:26: not proved: no proof was found. …
  It couldn't prove `blocks.size <= 1 << 48` for `shifted(blocks, shift).sign()`.
release: FAILED: the claim at deps/local.sparsedecimal/src/proofs/quotients.stet:26 isn't proved.
```

- README.md's own example fails the same way, and so does demo/main.stet when it's a separate program. It also fails with `:digits`, with `--fresh --thorough`, and in the caller's `stet prove`.
- README.md's example is released once its division is taken out. So is a program that makes all the other calls.
- The gate doesn't see it. In this folder, `stet prove --thorough`, `stet release` and a release of the demo all pass. So does `stet prove deps` in the caller, whose release still fails afterward.

### What else was tried
- 1.2 million calls, in runs of 20,000 that fed each result into later calls, agreed with Python's integers in plain, `--dev`, `--min`, `--no-avx512` and release builds. They had totals whose blocks were steered to zero or a half, a total added to itself, refusals partway through, and Map keys reached by different routes.
- 400 products, quotients, remainders and multiples with divisors of up to 40,000 digits agreed with Python's decimals, as did 300 remainders across the widest gaps. Remainders by 100,000 digits were the same in eight tasks as in one.
- The package's tests pass with `--js` and `--wasm`, which leave out those of memory. No other processor was tried.
- Nine million refusals, and keeping 40,000 tiny values that were left of 400,000 digits, each took at most 13 MB. Two million values were sorted rightly in 27 shapes, such as an organ pipe and a sawtooth, in at most 1.2 s.
- `<`, `sorted`, `max`, JSON and reading a value's fields don't compile in a caller, so none of them can give a wrong order or a broken value.

### For the owner to decide
1. **`add` can be no quicker than `plus` on a long total with no gaps,** though README.md says that it's quicker for a total with many blocks. Adding 1 to a million 3s 10,000 times took 0.2 ms. With `.5` after those digits it took 3.1 s, and `plus` took 2.5 s. It isn't counted as a bug, since that total needs a budget of over 55,000, and with 1,000 digits it took 5 ms.
