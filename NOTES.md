# Notes

## What must always hold
1. A reading is inside my ranges exactly when my original chain would pass it. That goes for every step, and for ties, underflow and overflow. Negative numbers, zeros of either sign, infinities and NaNs are no exception, whether they're readings, constants, limits or results. So readings that are rounded or clamped to the same float pass or fail together, including those whose NaN was replaced by a bound. For ranges of values, `has_nan` and `failing_zero` are part of the answer.
2. If nothing can pass my test, I get no ranges.
3. My ranges are in ascending order, none is empty, no two overlap or touch, and they hold only values that my raw type can have.
4. Screening an array picks out every reading that's inside the ranges, and no other.
5. Whatever constants and limit I give, I get an answer and not a crash, and no chain is refused. The one limit is on folding with `abs`. Many folds of a 16-bit reading may take minutes to solve, and more than about 25 of a 32-bit or 64-bit reading may run out of memory, even if the answer is empty.
6. Each end of a range of values is exactly a value of my raw type that passes, and not a rounded one. It's still exactly that when I print the ranges and read it back, as my raw type or, for a float, as an F64.
7. A program that uses the package as README.md shows can be proved and released, whatever raw types, steps and parts of an answer it uses.

## Other rules
- A raw integer 0 converts to +0. The sign of a zero only shows after `divide_into`, where it picks the infinity.
- All the NaN patterns of a raw float pass or fail together, whatever their sign or payload.
- Converting a reading to F16 or BF16 rounds once. Code that goes by way of F32 rounds twice, and its chain has to start in F32.
- Ranges of values join across zero only if both zeros pass.
- If only NaNs pass, there are no ranges of values, though the answer isn't empty.
