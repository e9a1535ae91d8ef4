// Checks the package's ranges for a program against running the plain version forward.

import preimage { Range }
import ./plain { Program }
import ./raw_types { RawType }

pub fn expect_agreement(raw: RawType, program: Program, ranges: [Range], code: i128) {
  is_inside = ranges.any(range => range.first <= code <= range.last)
  if is_inside != raw.passes(program, code) {
    panic("{ranges} is wrong about the {raw} with code {code}, in {program}")
  }
}

// Tries the given codes, the landmarks and the ends of the ranges, and each one's neighbors.
pub fn expect_agreement_around(raw: RawType, program: Program, codes: [i128]) {
  ranges = raw.solve(program)
  expect ranges.all(range => raw.lowest() <= range.first and range.last <= raw.highest())

  var centers = copy codes
  for range in ranges { centers.extend([range.first, range.last]) }
  for code in raw.probes(centers) { expect_agreement(raw, program, ranges, code) }
}
