# Notes

## Open questions about the spec
None.

## Rules that must always hold
1. Sums, differences and products are exact. If I add a tiny value to a huge one and subtract the huge one, I get the tiny one back.
2. Equal values compare equal, however I wrote or computed them, and unequal ones are in the right order.
3. An operation that would exceed my block budget is refused and changes nothing. One that fits isn't refused.
4. A short input can't stall my service or exhaust its memory, however wide its gaps are or large its precision is, if my budget and `max_digits` are modest. A value that I keep holds memory in proportion to its own blocks.
5. I'm told that a value is a multiple of another exactly when it is, and for a divisor that isn't zero, that's exactly when the remainder is zero. The quotient rounded toward zero to 0 places, times the divisor, plus the remainder, is the dividend.
6. A rounded value, a quotient and both kinds of rounded text are each what I'd get by writing out every digit of the exact answer and rounding once, even if a digit a billion places away decides it. Text with fixed places is a plain numeral with exactly the places that I asked for, and reads back as that rounded value.
7. A text is read as a sum only if each plus or minus that joins two numerals has a space on both sides, and whatever a value prints reads back as that value.
8. A separate program that uses any of the calls can be released.

## Other rules
- Zero has no sign, so -0 prints as 0.
- A value or its `rounded_text` has an exponent only if it's below 1e-6 or at least 1e21 in size.
- A numeral has no spaces or digit separators, and can't be NaN or an infinity. A sum can't begin or end with a space, and a tab doesn't count as one.
- A numeral that's out of range because of its written exponent is refused for that reason even if malformed text follows it.
- A result that's both over budget and out of range may be refused for either reason.
- Zero is a multiple of everything, and is the only multiple of zero.
- Text with 0 fixed places has no point. The `0` of `0.50` counts against the budget, so a budget of 0 allows no text with fixed places. The rounded value's own blocks don't count, so `19.99` is written with a budget of 1.
