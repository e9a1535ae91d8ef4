# Reviews

The bug and the questions below have since been fixed or answered. README.md and NOTES.md say what holds today.

## 2027-01-08, of c82c3c2, with Stet 20270105-b000e3838
I found one bug, and no wrong answer.

### Bug: a program that uses the package can't be released
**Input.** README.md's first example, in a project of its own:
1. Run `stet new . tool` in an empty folder, and remove the starter's test/, src/main.tests and src/rules.stet.
2. Run `stet add PATH/TO/THIS/FOLDER lab/preimage`, and save the example as src/main.stet.
3. Run `stet release`.

**Right answer.** It builds the release. SPEC.md asks for "a package that other programs import", and README.md said that such a release just takes about 15 seconds longer the first time.

**What it did.** It exits with 1 after about 30 seconds, and builds nothing:

```
deps/lab.preimage/solver/proofs/step.stet:231: not proved: no proof was found. The search reached its limit at the end of the function.
  It couldn't prove `step.applied(-1) is :zero`.
…
release: FAILED: the claim at deps/lab.preimage/solver/proofs/step.stet:231 isn't proved.
```

All three programs that I tried to release failed this way. The example also fails with `--fresh`, with `--thorough`, under the user's `stet prove`, and against 2cd8bf5, from before `as_values`. `stet build` works, and so does the user's `stet prove deps`. The package's own `stet prove` passes, and no test releases a user's project.

### For the owner to decide
README.md or NOTES.md names each of these, so I don't count them as bugs.
1. **Is it enough that your own filter needs two more checks?** This is NOTES.md's open question. With `low <= reading and reading <= high` alone, an F32's `not_equal(1.0)` drops a NaN that passes, and `1 / x >= 2` lets in -0, which fails.
2. **Should a report show an end's exact digits?** The ends themselves are exact, but their text is only right when it's read back as the raw type. README.md's fever prints 38.000008 for 38.00000762939453, so a spreadsheet or a Python filter that uses the text drops that reading. The BF16s above 1e9 print as starting at 1002438660, and really start at 1002438656. An end of -0 that's printed by itself shows as 0, which for `1 / x < -2` is a reading that fails.
3. **Does anyone fold a 16-bit reading 100 times or more?** Take a u16 in F64, divide by 65536, repeat `mul_add(1.9, -1.0).abs()`, and ask for less than 0.5. That took 6 seconds for 40 repeats, 32 for 100 and 121 for 200, though there are only 65,536 readings.
4. **Does the limit on folds stand, even when the answer is empty?** You accepted that about 25 folds may use up memory. An F64 with 25 took 29 seconds and 3 GB, with one intersection. For an i32 in F64, `subtract(w).abs()` with w halving from 2^29 to 1 is never equal to 0.5, but solving that ran out of the 6 GB that I gave it, after 75 seconds.

### Tried, with nothing found
All of this ran in built programs, in a project that added the package as README.md says.
- 300,000 random chains and combined answers, at 4.9 million readings, against a separate model in Python. They had every step, comparison, float type and raw type, with ties, zeros, subnormals, infinities and NaNs. I compared `ranges`, `has`, `screen`, `count`, `is_empty`, `as_values` and its printed text, at each end and next to it.
- 600 more with a clamp, a rounding and 18 to 23 folds. A chain of 400,000 steps, which I only timed, took 0.1 seconds.
- F32 arrays of 0 to 20 million readings, with NaNs that the processor made, at the sizes where screening changes its method, on one core and on four.
- README.md's filter, and the same one for F16, where it isn't proved: 2,048 answers, each on all 65,536 readings.
- README.md's examples, which print what it says.

## 2027-01-08, a second look, of 6301795, with the same Stet
I found no new bug. **The one above is still open.** It also stops the release of a program that adds the tar from `stet publish`, and `stet release --lib python` of a library that uses the package.

### For the owner to decide
README.md defines the step in the first of these, and says that more ranges cost more, so I don't count them as bugs.
1. **Should README.md warn that C's `fmin` and `fmax` aren't quite `min_ignoring_nan` and `max_ignoring_nan`?** Its hint leads a user of C or Rust to those steps, and then the answer can differ from their code's, with no warning.
   - Zeros: for an i16, `1.0f / fmaxf(raw * -0.5f, 0.0f) > 100.0f` passes the reading 0 with gcc 12 and glibc. The chain gives `[1..=32767]`, since it keeps the -0. Rust's `max` passed that reading when optimized, and failed it when not.
   - Signaling NaNs: glibc's `fminf(x, 5.0f) == 5.0f` fails the F32 0x7f800001, and the chain passes it.
2. **Will anyone screen short packets against thousands of ranges?** Each call of `count` takes time for every range, however few readings it's given. With 131,072 ranges, a million u32s took 0.05 seconds in one call, 0.3 by `has` on each, and 15 in packets of 64. The packets were slower than `has` from 256 ranges up.
3. **Will anyone join tens of thousands of answers, one at a time?** Adding one allowed display value after another by `union` took 0.01 seconds for 1,000 values, 1.6 for 10,000 and 56 for 50,000.
4. **Will the package be published?** `stet publish` passes, with two warnings. Importers will have to prove the claims that they rely on, because of 11 `proved require` lines that use a proofs folder (`malformed-claim`). And tests/model.tests won't run for them, because of its imports that start with `/`.

### Tried, with nothing found
All of this ran in projects that added the package.
- 200,000 random chains against C code on the processor's own floats, F16 included, with BF16 rounded by hand. They had every step, comparison and raw type, and were tried at 18 million readings, among them each end and its neighbor.
- The same chains in other builds: `--no-avx512`, `--dev`, `--min`, JavaScript and Wasm. Ranges, printed values, `has`, `screen` and `count` all matched the plain build's. I couldn't build for ARM here.
- Every finite F16 and BF16 but the zeros, printed as an end. Each reads back as itself.
- Large arrays screened from inside `parallel.map` and `cores.map`, and, through a Python library, from 16 threads and after a fork.
- Three chains with subnormals, solved in a host that had turned on flush-to-zero or changed the rounding mode. The answers didn't change.
- Answers solved at build time in a `const`, and a user's own generic code and tests.
- Up to 100,000 repeats of `divide_into` and an offset, or of `abs().sqrt()`, which each took under 0.1 seconds.
