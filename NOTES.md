# Notes

## Open questions
- SPEC.md doesn't name a rounding mode. Every step is taken to round as IEEE 754 does by default: to the nearest float, with ties to even, and with subnormals kept. Does any user's software flush subnormals to zero, or narrow by truncating? Its boundaries could differ.
- SPEC.md doesn't say whether a raw reading is an integer or a float, so both are accepted. The ranges of a raw float are of its bit patterns, read as unsigned integers.
- Does anyone need to fold a reading of 32 or 64 bits with `abs` more than about 25 times? If the folds part the readings into many millions of stretches (see README.md), solving can run out of memory, which breaks rule 6. The answer itself may be that large, so the only full cure would be to refuse such a chain, and SPEC.md has no refusals.

## What must always hold
1. A reading is inside my ranges exactly when my original chain would pass it, even if it falls on a tie, underflows or overflows.
2. Negative multipliers, zeros of either sign, infinities and NaNs are no exception, whether they're readings, constants, limits or results.
3. If nothing can pass my test, I get no ranges.
4. My ranges are in ascending order, none is empty, no two overlap or touch, and they hold only values that my raw type can have.
5. Screening an array picks out every reading that's inside the ranges, and no other.
6. Whatever constants and limit I give, I get an answer and not a crash.

## Other rules
- A raw integer 0 converts to +0. The sign of a zero only shows after `divide_into`, where it picks the infinity.
- All the NaN patterns of a raw float pass or fail together, whatever their sign or payload.
- Converting a reading to F16 or BF16 rounds once. Code that goes by way of F32 rounds twice, and its chain has to start in F32.
