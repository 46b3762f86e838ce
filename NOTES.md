# Notes

## Open questions about the spec
None.

## Rules that must always hold
1. Sums, differences and products are exact. If I add a tiny value to a huge one and subtract the huge one, I get the tiny one back.
2. Equal values compare equal, however I wrote or computed them, and unequal ones are in the right order.
3. An operation that would exceed my block budget is refused and changes nothing. One that fits isn't refused.
4. A short input can't stall my service or exhaust its memory, however wide its gaps are or large its precision is, if my budget and `max_digits` are modest. A value that I keep holds memory in proportion to its own blocks.
5. I'm told that a value is a multiple of another exactly when it is.
6. Rounded text, a rounded value and a quotient are each what I'd get by writing out every digit of the exact answer and rounding once, even if a digit a billion places away decides it.
7. The quotient rounded toward zero to 0 places, times the divisor, plus the remainder, is the dividend. With a divisor that isn't zero, the remainder is zero exactly when the value is a multiple.
8. Any text that I get with fixed places is a plain numeral with exactly the places that I asked for. It reads back as the value that rounding to those places gives, in the same mode.
9. A separate program that uses any of the calls can be released.
10. A text is read as a sum only if each plus or minus that joins two numerals has a space on both sides, and whatever a value prints reads back as that value.

## Other rules
- A value keeps no scale and zero has no sign, so 1.50 prints as 1.5, and -0 as 0. That goes for a value that was rounded to 2 places too. Rounded text has no trailing zeros after its point either, and only text with fixed places does.
- A numeral prints with an exponent only if it's below 1e-6 or at least 1e21 in size. Text with fixed places never has one.
- `parse` takes no spaces, digit separators, NaN or infinities.
- Zero may be written with any exponent. Any other numeral whose exponent is beyond ±3.6e18 is out of range, even in a sum where it would cancel, or if malformed text follows it.
- Zero is a multiple of everything, and is the only multiple of zero. But a quotient or a remainder by zero is refused, even of zero.
- A divisor that's too long, or a division by zero, is refused whatever the value and the budget are.
- A budget, or a limit on a divisor's digits, is at most 2^56.
- Only a final result counts against the budget and the range. An operand, the precision and whatever is worked out on the way don't, so a remainder is given even if its quotient would be refused. A result that's both over budget and out of range may be refused for either reason.
- A value or a quotient is rounded to any whole number of decimal places, or to at least 1 significant digit. Rounded text is only by significant digits, and text with fixed places is only to 0 or more places.
- Text with fixed places has a minus sign only if the rounded value is below zero. Its whole part has no leading zeros, or is one `0`, and with 0 places it has no point.
- Each 18 digits of that text count as a block, zeros included, so some values that `rounded` gives are refused as text. Every digit counts, even the `0` of `0.50`, so a budget of 0 allows none. The blocks of the rounded value don't count, so `19.99` is written with a budget of 1.
- A remainder is zero or has the dividend's sign, and is smaller in size than the divisor.
