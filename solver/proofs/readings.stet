part of readings

// For the codes from `first` to `last`, the other steps compute the same floats.
spec fn Readings.run_alike(
  self,
  steps: [Step],
  others: [Step],
  output: Format,
  first: Int,
  last: Int,
) -> Bool {
  (not formats_fit(steps, output) or formats_fit(others, output))
    and every code: Point, floats: List<Int?> {
      if first <= code <= last
          and formats_fit(steps, output)
          and @is_run(steps, output, code, floats) {
        @is_run(others, output, code, floats)
      }
    }
}

// If the codes all reach a fold with one sign, multiplying by that sign can take its place.
proof fn unfolds(
  readings: Readings,
  before: [Step],
  after: [Step],
  output: Format,
  at: Int,
  sign: Sign,
  negatives: [Range],
  first: Int,
  last: Int,
) {
  require 0 <= at < before.size, before[at].operation is :abs, after.size == before.size
  require every other in 0..before.size { other == at or identical(after[other], before[other]) }
  require after[at].input == before[at].input,
    identical(after[at].operation, Operation.multiply(sign.factor))
  require readings.are_solved(
    before[..at],
    FloatSet.negatives(before[at].input),
    first,
    last,
    negatives,
  )
  require every code: Point {
    if first <= code <= last { covers(negatives, code) == (sign is :negative) }
  }

  claim readings.run_alike(before, after, output, first, last)

  prove every code: Point, floats: List<Int?> {
    if first <= code <= last
        and formats_fit(before, output)
        and readings.is_run(before, output, code, floats) {
      readings.is_run(after, output, code, floats)
    }
  } by {
    prove readings.is_run(before[..at], before[at].input, code, floats[..at + 1])
    abs_multiplies(
      before[at],
      after[at],
      format_after(before, at + 1, output),
      sign,
      floats[at],
      floats[at + 1],
    )
  }
}

proof fn abs_multiplies(
  fold: Step,
  product: Step,
  output: Format,
  sign: Sign,
  float: Int?,
  rounded: Int?,
) {
  require fold.operation is :abs, product.input == fold.input
  require identical(product.operation, Operation.multiply(sign.factor))
  require ieee.is_float(fold.input, float), (sign is :negative) == ((float else 0) < 0)
  require ieee.rounds_to(output, fold.applied(float), rounded)

  claim ieee.rounds_to(output, product.applied(float), rounded)

  unfold product.applied(float)
  ieee.kind_of(-0.0)
  prove value_of(sign.factor) == :number(sign.applied(scale.weight(0))) by {
    scale.weight_ratio(-52, 0)
  }

  ieee.sizes_are_in_order(fold.input, 0, ieee.magnitude(float else 0))
  spec size = ieee.size(fold.input, ieee.magnitude(float else 0))
  scale.scaling_keeps_order(size, ieee.midpoint_below(output, rounded else 0), scale.weight(0))
  scale.scaling_keeps_order(
    size,
    ieee.midpoint_below(output, (rounded else 0) + 1),
    scale.weight(0),
  )
}
