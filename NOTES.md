# Notes

## Open questions
None.

## What must always hold
1. A reading is inside my ranges exactly when my original chain would pass it, even if it falls on a tie, underflows or overflows. That goes for every step, including those that round to a whole number or hold a value to bounds.
2. Negative multipliers, zeros of either sign, infinities and NaNs are no exception, whether they're readings, constants, limits or results.
3. If nothing can pass my test, I get no ranges.
4. My ranges are in ascending order, none is empty, no two overlap or touch, and they hold only values that my raw type can have.
5. Screening an array picks out every reading that's inside the ranges, and no other.
6. Whatever constants and limit I give, I get an answer and not a crash, and no chain is refused. The one limit is that folding a reading of 32 or 64 bits with `abs` more than about 25 times may run out of memory, even if the answer is empty.
7. Readings that are rounded or clamped to the same float pass or fail together, including those whose NaN was replaced by a bound.
8. Each end of a range of values is exactly a value of my raw type that passes, and not a rounded one.
9. A program that uses the package as README.md shows can be proved and released, whatever raw types, steps and parts of an answer it uses.
10. An end in printed ranges of values is exactly that end, whether I read it back as my raw type or, for a float, as an F64.

## Other rules
- Ranges of values come with `has_nan` and `failing_zero`, and my own filters check both. With those, rules 1 and 2 have no exception.
- Many folds of a 16-bit reading may take minutes to solve.
- A raw integer 0 converts to +0. The sign of a zero only shows after `divide_into`, where it picks the infinity.
- All the NaN patterns of a raw float pass or fail together, whatever their sign or payload.
- Converting a reading to F16 or BF16 rounds once. Code that goes by way of F32 rounds twice, and its chain has to start in F32.
- Ranges of values go from the lowest value to the highest, with -0 just below +0. So they join across zero only if both zeros pass, and an end that's a zero has its sign, which is printed.
- A NaN is never an end. If only NaNs pass, there are no ranges of values, though the answer isn't empty.
