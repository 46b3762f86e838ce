# Speed and memory

These are the typical times from one run of main.stet, on one x86-64 core. To time your own machine, run `stet build bench/main.stet -o tmp/bench` in the package's folder, and then `tmp/bench`.

| | A price | 100 sparse blocks | 1,800 digits |
|-|-:|-:|-:|
| `parse` or `parse_sum` | 32 ns | 7 µs | 2.6 µs |
| `plus` | 23 ns | 2.2 µs | 1 µs |
| `times` | 36 ns | 630 µs | 35 µs |
| `compare` | 2.8 ns | 2.8 ns | 4.2 ns |
| `is_multiple_of` 0.07 | 11 ns | 24 µs | 1.4 µs |
| `rounded_text` to 5 digits | 44 ns | 66 ns | 58 ns |
| `fixed_text` to 2 places | 43 ns | 810 ns, to refuse a budget of 128 | 2.4 µs |
| `rounded` to the cent | 37 ns | 860 ns | 860 ns |
| `divided_by` 19.99, to the cent | 50 ns | 41 µs, to refuse a budget of 128 | 18 µs |
| `divided_by` 19.99, to 5 digits | 120 ns | 1 µs | 1.1 µs |
| `remainder` by 0.07 | 280 ns | 32 µs | 9 µs |

column.stet works a database's column of a million numerals. On the same core, it takes 250 ms to parse, check, multiply, total and write them, 55 ms to sort them, and 18 ms to report on their 1,000 totals.

The times below are from other runs, and only give a rough idea.

## Gaps
A wider gap or a larger precision costs no more time or memory, with these exceptions:
- `is_multiple_of` and `remainder` take longer for a wider gap in the value, by its logarithm.
- They and `divided_by` write out the divisor's gaps, and only `max_digits` limits those. Time grows with the square of the divisor's digits: in `is_multiple_of` and `remainder`, each wide gap in the value takes about 5 µs with 100 digits, 15 ms with 10,000, and over a minute with a million. The short text `3e999999 + 1` has a million, so keep `max_digits` small if clients choose the divisor.
- `divided_by` works out a quotient that doesn't end, such as 1 / 3, as far as the precision and the budget allow. It works out about twice the budget's blocks before it refuses, and each takes up to 0.7 µs with a divisor of 100 digits.
- `rounded_text` writes out a gap that's among the digits it keeps, as far as the budget allows.
- `fixed_text` writes out every digit, and is refused before it starts if the budget doesn't allow them all. A budget of 64 allows 1,152 digits, so it refuses `1e1000000000`, and `1` to a billion places.

## Adding in place
`add` takes time with the term's blocks, the total's blocks between the term's lowest and highest, and any that its carry changes. So 10,000 additions of 1 to a million digits take about 1 ms, where `plus` takes 3 s. But an addition that gains or loses a block also moves the blocks above it, and moves them all if their number passes a power of two. So 100,000 widely spaced terms take about 2 s from the top down, and 0.01 s from the bottom up.

## Sorting
`sort` looks at a sample of any list of 5,000 values or more, and leaves it to `sort_with` if the values are too alike for its shortcut, or are nearly in order or in reverse. So on a long list it takes at most about a quarter longer than `sort_with`. The exception is a list with long ordered stretches that the sample misses: one that rises and then falls can take a few times as long. A shorter list can take up to twice as long if its values are too alike, and several times as long if it's in order already. While it runs, `sort` needs about 18 bytes for each value of a long list.

## Memory
A value needs no heap if it's between 1e-126 and 5e125 in size and its blocks are at two neighboring positions, as a price's are. Any other holds memory for its own blocks, however many canceled on the way to it.
