import ../sparsedecimal { Refusal }

expect "{Refusal.over_budget(1)}" == "the number needs more than its budget of 1 block"
expect "{Refusal.out_of_range}" == "the number needs an exponent outside -1.8e18 to 1.8e18"
expect "{Refusal.malformed(3)}" == "the text stops being a number at byte 3"
expect "{Refusal.long_divisor(9)}" == "the divisor has more digits than max_digits, which is 9"
expect "{Refusal.division_by_zero}" == "the number can't be divided by zero"
