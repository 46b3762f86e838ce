# Notes

## Open questions about the spec
- **How huge is an exponent?** The spec speaks of a billion. Positions are machine integers, so exponents reach 1.8e18 either way, and a result beyond that is refused.
- **How short is a "short decimal"?** The caller says, in significant digits, and the default is 100. Its exponent may be anything.
- **Is text rounded to significant digits or to decimal places?** Significant digits, since a number of places doesn't bound the text of 1e1000000000 - 1.

## Rules that must always hold
1. Sums, differences and products are exact. If I add a tiny value to a huge one and subtract the huge one, I get the tiny one back.
2. Equal values compare equal, however I wrote or computed them, and unequal ones are in the right order.
3. An operation that would exceed my block budget is refused and changes nothing. One that fits isn't refused.
4. A short input can't stall my service or exhaust its memory, however wide its gaps are.
5. I'm told that a value is a multiple of another exactly when it is.
6. Rounded text is what I'd get by writing out every digit and rounding once, even if a digit a billion places away decides it.
