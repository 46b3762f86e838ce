# Notes

## Open questions about the spec
- **How huge is an exponent?** The spec speaks of a billion. Positions are machine integers, so exponents reach 1.8e18 either way, and a result beyond that is refused.
- **How short is a "short decimal"?** The caller says, in significant digits, and the default is 100. Its exponent may be anything. Should there be a ceiling on what the caller may say? There's none, so one who allows a million digits can be stalled for over a minute by the divisor `3e999999 + 1`.
- **Should terms that are far out of range be allowed to cancel?** `1e4000000000000000000 - 1e4000000000000000000` is refused, though it's 0. Reading it would take exponents of any length.
- **Is text rounded to significant digits or to decimal places?** Significant digits, since a number of places doesn't bound the text of 1e1000000000 - 1.

## Rules that must always hold
1. Sums, differences and products are exact. If I add a tiny value to a huge one and subtract the huge one, I get the tiny one back.
2. Equal values compare equal, however I wrote or computed them, and unequal ones are in the right order.
3. An operation that would exceed my block budget is refused and changes nothing. One that fits isn't refused.
4. A short input can't stall my service or exhaust its memory, however wide its gaps are, if my budget and `max_digits` are modest. A value that I keep holds memory in proportion to its own blocks.
5. I'm told that a value is a multiple of another exactly when it is.
6. Rounded text is what I'd get by writing out every digit and rounding once, even if a digit a billion places away decides it.

## Other rules
- A value keeps no scale and zero has no sign, so 1.50 prints as 1.5, and -0 as 0. Rounded text has no trailing zeros after its point either.
- A numeral prints with an exponent only if it's below 1e-6 or at least 1e21 in size.
- `parse` takes no spaces, digit separators, NaN or infinities.
- Zero may be written with any exponent. Any other numeral whose exponent is beyond ±3.6e18 is out of range, even in a sum where it would cancel, or if malformed text follows it.
- Zero is a multiple of everything, and is the only multiple of zero. A divisor that's too long is refused whatever the value is.
- Only a result counts against the budget, so an operand may be larger than it.
