# preimage

This Stet package finds exactly which raw readings will pass a comparison, after a chain of rounded floating-point steps. It returns them as ranges, so that you can screen whole arrays by comparing integers, without converting any reading.

Working that out on paper gets the boundary wrong, because every step rounds. On paper, `F32(raw) * 0.01 - 40.0 >= 30.7` holds from 7070 up, but in floats it holds from 7071.

## Use it
Add the package to your project with `stet add PATH/TO/THIS/FOLDER lab/preimage`. Then describe your code step by step as a *chain*, and ask it which readings pass. To try that, save this as src/main.stet, and run `stet run src/main.stet`:

```stet
import lab/preimage { Chain }

fn main() {
  // The original test is `F32(F64(raw) * 0.1 - 40.0) > 25.3`, where raw is a u16.
  celsius = Chain<u16, F64>.new().multiply(0.1).subtract(40.0).to_f32()
  too_hot = celsius.passing(:greater(25.3))
  Console.print("{too_hot.ranges}")  // [654..=65535]

  readings: List<u16> = [612, 653, 654, 700]
  Console.print("{too_hot.screen(readings).list()}")  // [2, 3]

  mild = celsius.passing(:at_least(18.0)).intersection(too_hot.complement())
  Console.print("{mild.ranges}")  // [580..=653]
}
```

`too_hot` is an *answer*. It can list its ranges, say whether one reading passes, and find or count the readings that pass in an array. You can combine answers as you would tests, with and, or and not. demo/main.stet is another program to start from.

## What's proved, and what's only tested
These are proved, for every type of reading:
- **An answer's ranges hold exactly the readings that the chain passes,** so there are none if nothing passes. That covers every step, in chains of any length, with any constants and limit. Ties, subnormals, overflow, both zeros, infinities and NaNs are no exception.
- The ranges ascend, never overlap or touch, and hold only values of the raw type.
- Screening an array finds exactly the readings that are in the ranges, and counting gives how many there are.
- A combined answer has exactly the readings that are in either answer, in both, or not in the answer.
- `passing`, and each of an answer's methods, always ends and never panics, unless memory runs out.

The first of those is proved of a model of floats. It's only tested that real floats behave as the model says, and that a chain records your steps and constants faithfully. Printed text, speed and memory are only tested too. [The proofs and tests in detail](#the-proofs-and-tests-in-detail) says more.

It's up to you to [make the chain match your code](#matching-your-own-code). The one limit on a chain is that [a few dozen `abs` steps](#speed-and-limits) can take minutes or run out of memory.

## Answers
`chain.passing(test)` takes `:less(limit)`, `:at_most(limit)`, `:greater(limit)`, `:at_least(limit)`, `:equal(limit)`, `:not_equal(limit)` or `:is_nan`. A NaN passes only the last two. The answer is a `Passing<R>`, where R is the type of the raw readings:

| Member | Gives |
|-|-|
| `ranges` | The ranges that pass, each from `first` to `last` inclusive. The ends are i128s, which compare with any integer |
| `as_values()` | The ranges with ends of type R, as a `Values<R>` (see [Ranges as values](#ranges-as-values)) |
| `is_empty()` | Whether nothing can pass, in which case there are no ranges |
| `has(raw)` | Whether one reading passes |
| `screen(raws)` | The positions of the readings that pass, as a `bitset.BitSet` |
| `count(raws)` | How many of the readings pass |
| `intersection(other)`, `union(other)`, `complement()` | The answer for tests that are combined by `and`, `or` and `not` |
| `Passing<R>.union_of(answers)` | The union of a whole list of answers, which is empty if the list is |

If R is a float, `ranges` are of its bit patterns, as `bits()` gives them. The F32s below 1.0 are then two ranges: `0..=0x3f7f_ffff`, and the negative ones, `0x8000_0000..=0xff80_0000`.

Each `union` or `intersection` goes through all the ranges so far, so thousands of them in a row are slow. Put the answers in a list and call `union_of`, which joins 50,000 in about 0.01 seconds, in any order. To intersect a list, join its answers' complements, and take the complement of that.

```stet
import lab/preimage { Chain, Passing }

fn main() {
  shown = Chain<u32, F64>.new().divide(10.0).floor()
  allowed: List<F64> = [4.0, 0.0, 2.0, 5.0]
  answers = allowed.map(value => shown.passing(:equal(value)))
  Console.print("{Passing<u32>.union_of(answers)}")  // [0..=9, 20..=29, 40..=59]
}
```

## Chains
`Chain<R, F>.new()` starts with a raw reading of type R, converted to the float type F. F is F64, F32, or `half`'s F16 or BF16. R is any of those, or u8, i8, u16, i16, u32, i32, u64 or Int.

| Step | Computes |
|-|-|
| `multiply(c)`, `divide(c)`, `divide_into(c)` | `x * c`, `x / c`, `c / x` |
| `add(c)`, `subtract(c)`, `subtract_from(c)` | `x + c`, `x - c`, `c - x` |
| `mul_add(a, b)` | `x * a + b`, fused, so that it rounds once |
| `negate()`, `abs()`, `sqrt()` | `-x`, `x.abs()`, `x.sqrt()` |
| `floor()`, `ceil()`, `trunc()` | x rounded to a whole number: down, up, or toward zero |
| `round()`, `round_half_even()` | The nearest whole number, with halves going away from zero, or to the even one |
| `min(c)`, `max(c)` | The lesser or greater of x and c, where -0 is less than +0. If either is a NaN, so is the result |
| `min_ignoring_nan(c)`, `max_ignoring_nan(c)` | The lesser or greater, and x if they compare equal, as the two zeros do. If one is a NaN, the other |
| `clamp(low, high)` | First an x greater than high becomes high. Then a value less than low becomes low |
| `to_f64()`, `to_f32()`, `to_f16()`, `to_bf16()` | x in another float type |

Arithmetic and conversions round to the nearest float, with ties to even and subnormals kept. Constants, bounds and limits have the chain's type at that point, and may be negative, zero, infinite or NaN.

Rounding to a whole number keeps x's sign, even if the result is zero, and leaves infinities and NaNs as they are. `clamp` uses the ordinary comparisons. So a NaN stays a NaN, a NaN bound is ignored, neither zero is less than the other, and if low is above high every number gives low.

```stet
// A display shows `(F32(raw) * 125.0 / 65536.0 - 6.0).round().clamp(0.0, 100.0)`.
humidity = Chain<u16, F32>.new().multiply(125.0).divide(65536.0).subtract(6.0)
shown = humidity.round().clamp(0.0, 100.0)
Console.print("{shown.passing(:equal(50.0)).ranges}")  // [29098..=29622]
Console.print("{shown.passing(:equal(100.0)).ranges}")  // [55313..=65535]
```

## Ranges as values
`as_values()` gives the ranges from the lowest value to the highest. Each has a `low` and a `high`, which are both included, and are readings of type R that pass.

```stet
fever = Chain<F32, F32>.new().multiply(1.8).add(32.0).passing(:greater(100.4))
Console.print("{fever.as_values()}")  // [38.00000762939453..=Infinity]
Console.print("{fever.complement().as_values()}")  // [-Infinity..=38.000003814697266] and NaN

inverse = Chain<F32, F32>.new().divide_into(1.0)
Console.print("{inverse.passing(:at_least(2.0)).as_values()}")  // [0..=0.5], but not -0
```

`low <= reading and reading <= high` is false for every NaN, and can't tell -0 from +0. So a `Values<R>` has two fields besides its ranges:

| Field | Gives |
|-|-|
| `ranges` | A list of `ValueRange<R>`, each with its `low` and `high` |
| `has_nan` | Whether NaN readings pass, as they do in most complements. No range has them |
| `failing_zero` | If just one of the two zeros passes, the other one, and otherwise none. It takes a `divide_into` to part them |

For an integer those two are always false and none. A filter of your own for floats needs all three:

```stet
fn passes(values: Values<F32>, reading: F32) -> Bool {
  if reading.is_nan() { return values.has_nan }
  if values.failing_zero is some(zero) and zero.bits() == reading.bits() { return false }
  values.ranges.any(range => range.low <= reading and reading <= range.high)
}
```

An F16 or a BF16 is compared by its `to_f32()`.

When you print ranges of values, or one of them, a float end has the digits that it has as an F64, and -0 has its sign. So it's exact whether you read it back as an R or as an F64. But an end that you print by itself is printed by Stet, which shows the fever's `low` as 38.000008, and -0 as 0. To get its exact digits and sign, pass it to this function, after `to_f32()` if it's an F16 or a BF16:

```stet
fn exact_text(end: F64) -> Text {
  if end.bits() == 1 << 63 { "-0" } else { "{end}" }
}
```

## Matching your own code
The chain has to match what the original code really does. In C, comparing a `float` with `25.3` widens it first, so add `to_f64()`. If your compiler fuses a multiply and an add, use `mul_add`. Python's `round` sends halves to the even number. No chain matches code that flushes subnormals to zero or changes the rounding mode.

C's `fmin` and `fmax`, and Rust's `min` and `max`, ignore a NaN, so the nearest steps are `min_ignoring_nan` and `max_ignoring_nan`. But compilers and libraries differ in two cases, so check what yours does:
- **A tie between -0 and +0.** These steps keep x, and your code may give either zero. That can only change an answer if the bound is a zero, x can be the other one, and a later `divide_into` turns the sign into an infinity. An integer reading can get there too, since 0 times a negative number is -0. If your code prefers +0 and the bound is +0, follow the step with `add(0.0)`, which changes -0 to +0 and nothing else. With a bound of -0, the step already prefers +0. The plain `max` prefers +0 too, but keeps a NaN, and the plain `min` prefers -0.
- **A signaling NaN,** such as the F32 0x7f800001. These steps ignore it like any other NaN, and your code may return a NaN, as glibc's does. So the chain's minimum of that reading and 5 equals 5, and yours may not. That can only change an answer if a float reading or the bound is a signaling NaN, and is still one at that step. Arithmetic makes it an ordinary NaN, but `negate` and `abs` don't. No chain tells the two kinds apart, so if you can get such readings, check them yourself.

```stet
// The original test is `1.0f / fmaxf(raw * -0.5f, 0.0f) > 100.0f`, where raw is an i16.
halved = Chain<i16, F32>.new().multiply(-0.5).max_ignoring_nan(0.0)
Console.print("{halved.divide_into(1.0).passing(:greater(100.0))}")  // [1..=32767]

// If that fmaxf prefers +0, the reading 0 passes too.
Console.print("{halved.add(0.0).divide_into(1.0).passing(:greater(100.0))}")  // [0..=32767]
```

## Speed and limits
Solving a chain like the first one above takes about 0.2 microseconds. The table has the nanoseconds for each reading, of `screen` and of `count`, on a shared machine with four cores and AVX-512. The times in brackets are for running that chain's float code on vectors, on one core.

| Raw type | 65,536 readings | 67 million readings |
|-|-|-|
| u16 | 0.02, 0.02 (0.20) | 0.04, 0.02 (0.38) |
| i32 | 0.04, 0.04 (0.18) | 0.08, 0.07 (0.44) |
| F32 | 0.07, 0.06 (0.18) | 0.09, 0.08 (0.54) |
| F64 | 0.10, 0.09 (0.16) | 0.18, 0.17 (1.0) |

- **Large arrays** go as fast as memory can supply them. A longer chain costs no more to screen, but more ranges do. `screen` and `count` each read the whole array, so if you need both, count the `BitSet` that `screen` returns.
- **Short packets** cost no more than about what `has` costs on each reading, plus 10 to 30 nanoseconds for the call. The exception is on a processor without AVX-512, where 64-bit readings against about 64 to 128 ranges can take two or three times as long as `has` on each.
- **An array of 128 KB or more is shared among the cores,** and waking them takes about 5 microseconds. `STET_CORES=1` keeps it on one. Any program that screens or counts gets Stet's runtime for threads, which adds about 1 MB to its file and 0.6 MB to its memory.
- **Each `abs` folds the chain's value,** which can double the ranges, and the time and memory for solving. Past about 16 folds, the cost goes instead by the number of *stretches*, which are runs of readings that have the same sign at every fold. Each takes up to about 5 KB, and a time that grows with the folds times the steps. With 40 folds, a u8 takes 0.1 seconds and 20 MB, and a u16 up to 7 seconds and 230 MB. A wider type can have far more stretches: 22 folds of an F64 give two million ranges in 4 seconds and 260 MB, and 30 would need about 60 GB.
- **`as_values` works its ranges out on each call,** which takes about 0.35 seconds for four million of them.
- **Your first release takes 15 to 40 seconds** on four cores, or about two minutes if your program uses all twelve raw types. That's because your `stet prove` and `stet release` prove a part of the package again. Later ones reuse those proofs.

## The proofs and tests in detail
These are proved as well:
- Two readings that have the same float after some step pass or fail together, as when they're rounded or clamped to it, or a bound replaces a NaN.
- `has` is true exactly for the readings whose value, or a float's `bits()`, is in the ranges, and `is_empty` exactly when there are no ranges. `screen` and `count` agree with `has`, on one core or several.
- The ranges of combined answers, including those from `union_of`, are right down to each NaN's bit pattern.
- The ranges from `as_values` hold exactly the readings that `has` accepts, apart from NaNs, and every end is one of them. They ascend and never overlap or touch, with -0 just below +0.
- `has_nan` is true exactly when some NaN is in the answer. `failing_zero` is the zero that's left out if just one is, and otherwise none.
- A filter that checks `low <= reading and reading <= high` agrees with `has`, except on NaNs and the failing zero. For F16 that's only tested.

The main rule and the first of these take three things as given, which tests/model.tests tests:
- **Real floats behave as solver/ieee.stet says.** That's a model of IEEE 754 in exact arithmetic, which shares only the widths of each format's fields with the solver. It's compared with real floats on special values, at each format's extremes, around halves and whole numbers, and along generated chains.
- **A chain records the steps that you asked for,** as when `subtract(c)` becomes `x * 1 + -c`. The proof starts from the recorded steps.
- **An F32, F16 or BF16 constant, bound or limit keeps its value** when the chain stores it as an F64. Every F16 and BF16 is tried.

The whole package is also tested without the model:
- Generated chains of up to 100 steps are run forward on real floats, for every raw type, around the ends of each range and at random. Short ones are tried on every reading of 8 or 16 bits, and four chains on all 2^32 readings. Ranges of values are tried around their ends too, for combined answers as well.
- Every finite F16 and BF16, and generated F32s and F64s, are printed as ends and read back.
- Built programs, with real vectors and several cores, screen every raw type against up to 1,000 ranges, and arrays of up to 50 million readings.
- Chains of up to 48 folds are solved under limits on memory. Short packets and `union_of` are held to limits on time.

## Working on the package
The comparison becomes a set of floats. Each step, from the last to the first, turns that set into the inputs that round into it, with exact integer arithmetic. The last set becomes readings.

| Where | What's there |
|-|-|
| preimage.stet, passing.stet, values.stet | Chains, answers, and their ranges as values |
| solver/ | Working backward. Start at readings.stet and step.stet |
| screening.stet, screening/ | Screening arrays. screening/method.stet chooses how |
| proved.stet | Has the claims proved for every type. Most lemmas are in folders named proofs/ |
| tests/ | The tests that aren't beside a module. What they share is in tests/helpers/ |
| test/ | Scripts that build and run the programs in programs/test/ |
| slow/ | Scripts to run by hand, with their programs in programs/slow/ |
| bench/ | The table's times, a whole measurement rig, and arrays and answers of many shapes |

A change has to pass `stet prove --thorough`, which takes about five minutes from nothing on four cores, and `stet test --thorough --scripts`. After changing a proof, run slow/release.sh, which releases users' programs in projects of their own. The other two scripts there compare times, so they need a quiet Linux machine. To read a file without its proofs, use `stet doc FILE --code`.
