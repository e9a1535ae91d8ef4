part of step

// The rank of the float with this sign and magnitude.
spec fn signed_rank(sign: Sign, magnitude: Int) -> Int {
  if sign is :negative { -1 - magnitude } else { magnitude }
}

spec fn Step.is_sloping_line(self, is_rising: Bool) -> Bool {
  @operation.is_line()
    and @operation.true_slope(:positive) == if is_rising { :rising } else { :falling }
}

spec fn Step.is_monotone(self, is_rising: Bool) -> Bool {
  @is_sloping_line(is_rising) or (is_rising and @operation is :to_whole(_))
}

// From the input `crossing` on, a monotone step's results have risen to the rank, or have fallen
// below it.
spec fn Step.crosses_at(self, is_rising: Bool, output: Format, rank: Int, crossing: Int) -> Bool {
  -1 - highest_rank(@input) <= crossing <= highest_rank(@input) + 1 and every input: Int {
    if is_rank(@input, input) {
      (input >= crossing) == (reaches(output, @applied(input), rank) == is_rising)
    }
  }
}

// A monotone step's results enter the target at the input `first`, and leave it at `end`.
spec fn Step.is_source(
  self,
  is_rising: Bool,
  output: Format,
  target: Range,
  first: Int,
  end: Int,
) -> Bool {
  @crosses_at(is_rising, output, target.first, if is_rising { first } else { end })
    and @crosses_at(is_rising, output, target.last + 1, if is_rising { end } else { first })
}

spec fn Step.are_sources(self, sources: [Range], output: Format, targets: [Range]) -> Bool {
  every input: Point {
    covers(sources, input)
      == (is_rank(@input, input) and lands_in_any(output, targets, @applied(Int(input))))
  }
}

spec fn are_met_in_order(targets: [Range], is_rising: Bool) -> Bool {
  every j in 0..targets.size {
    every i in 0..j {
      if is_rising {
        targets[i].last < targets[j].first
      } else {
        targets[j].last < targets[i].first
      }
    }
  }
}

proof fn gives_a_valid_result(step: Step, float: Int?) {
  require ieee.is_float(step.input, float)
  claim step.applied(float).is_valid()

  unfold step.applied(float)
  ieee.sizes_are_in_order(step.input, 0, ieee.magnitude(float else 0))
}

proof fn steps_back(steps: [Step], last: Format, at: Int, inputs: FloatSet, results: FloatSet) {
  require 0 <= at < steps.size, results.format == format_after(steps, at + 1, last)
  require if steps[at].can_round_to(results.format) { steps[at].inverts(inputs, results) }
  claim every floats: List<Int?> {
    if formats_fit(steps, last) and is_run(steps, last, floats) {
      inputs.includes(floats[at]) == results.includes(floats[at + 1])
    }
  } by {
    gives_a_valid_result(steps[at], floats[at])
    float_set.catches_what_it_includes(results, steps[at].applied(floats[at]), floats[at + 1])
  }
}

// A step has only one result for each input, so runs that meet never part again.
pub proof fn runs_stay_together(
  steps: [Step],
  last: Format,
  floats: [Int?],
  others: [Int?],
  at: Int,
) {
  require is_run(steps, last, floats), is_run(steps, last, others)
  require 0 <= at <= steps.size, floats[at] == others[at]
  decreases steps.size - at
  claim floats[steps.size] == others[steps.size]

  if at < steps.size {
    spec (output, exact) = (format_after(steps, at + 1, last), steps[at].applied(floats[at]))
    gives_a_valid_result(steps[at], floats[at])
    if floats[at + 1] is some(rank) and others[at + 1] is some(other) {
      ieee.reaches_up_to(output, exact, rank, other)
    }

    runs_stay_together(steps, last, floats, others, at + 1)
  }
}

// The last input so far lands in an earlier target, and so hasn't got as far as this one.
proof fn source_comes_next(
  step: Step,
  is_rising: Bool,
  sources: [Range],
  output: Format,
  targets: [Range],
  at: Int,
  first: Int,
  end: Int,
) {
  require 0 <= at < targets.size, are_met_in_order(targets, is_rising)
  require step.are_sources(sources, output, targets[..at]),
    step.is_source(is_rising, output, targets[at], first, end)
  claim sources.size == 0 or sources[sources.size - 1].last < first

  if sources.size > 0 {
    spec last = sources[sources.size - 1].last
    spec exact = step.applied(Int(last))
    gives_a_valid_result(step, Int(last))
    prove every earlier in 0..at {
      if lands_in(output, targets[earlier], exact) { last < first }
    } by {
      if is_rising {
        ieee.reaches_lower(output, exact, targets[earlier].last + 1, targets[at].first)
      }
    }
  }
}

proof fn one_more_source(
  step: Step,
  is_rising: Bool,
  before: [Range],
  after: [Range],
  output: Format,
  targets: [Range],
  at: Int,
  first: Int,
  end: Int,
) {
  require 0 <= at < targets.size
  require step.are_sources(before, output, targets[..at]),
    step.is_source(is_rising, output, targets[at], first, end)
  require every input: Point {
    covers(after, input) == (covers(before, input) or first <= input < end)
  }

  claim step.are_sources(after, output, targets[..at + 1]), are_ranks(step.input, after)

  ranges.within_by_points(after, -1 - highest_rank(step.input), highest_rank(step.input))
}

// Every finite float is short, so it can be compared with a root.
proof fn compares_with_root(step: Step, sign: Sign, target: Int, root: Int, rank: Int) {
  spec size = ieee.signed_size(step.input, rank)

  require step.operation.has_root(sign, target, root),
    ieee.magnitude(rank) < highest_rank(step.input)

  claim scale.have_same_sign(size - root, step.operation.overshoot(sign, target, size))

  spec magnitude = ieee.magnitude(rank)
  spec short = Dyadic {
    significand: scale.signed_by(rank, ieee.significand_of(step.input, magnitude)),
    exponent: ieee.exponent_of(step.input, magnitude),
  }

  prove short.is_short() and short.value() == size
}

// Whether an input that lands just on the boundary below a rank has crossed it.
spec fn tie_crosses(rank: Int, is_rising: Bool) -> Bool {
  (ieee.magnitude(rank) % 2 == 0) == is_rising
}

proof fn root_splits_line(step: Step, is_rising: Bool, output: Format, rank: Int, root: Int) {
  spec target = ieee.midpoint_below(output, rank)

  require step.is_sloping_line(is_rising), -highest_rank(output) <= rank <= highest_rank(output)
  require step.operation.has_root(:positive, target, root)

  claim every input: Int {
    if is_rank(step.input, input) and (rank != 0 or root != 0 or ieee.magnitude(input) != 0) {
      (reaches(output, step.applied(input), rank) == is_rising)
        == if ieee.magnitude(input) == highest_rank(step.input) or (rank == 0 and root == 0) {
          input > 0
        } else {
          is_past(ieee.signed_size(step.input, input), root, tie_crosses(rank, is_rising))
        }
    }
  } by {
    // An infinity stays one, and any other input is compared with the root.
    if ieee.magnitude(input) == highest_rank(step.input) {
      line_keeps_infinities(step, is_rising, input)
    } else {
      root_splits_finite(step, is_rising, output, rank, root, input)
    }
  }
}

proof fn line_keeps_infinities(step: Step, is_rising: Bool, input: Int) {
  require step.is_sloping_line(is_rising), ieee.magnitude(input) == highest_rank(step.input)
  claim step.applied(input) == :infinite((input < 0) == is_rising)

  // This follows from the model's rules for infinities.
  unfold step.applied(input)
}

proof fn root_splits_finite(
  step: Step,
  is_rising: Bool,
  output: Format,
  rank: Int,
  root: Int,
  input: Int,
) {
  spec target = ieee.midpoint_below(output, rank)
  spec size = ieee.signed_size(step.input, input)

  require step.is_sloping_line(is_rising), -highest_rank(output) <= rank <= highest_rank(output)
  require step.operation.has_root(:positive, target, root)
  require ieee.magnitude(input) < highest_rank(step.input)
  require rank != 0 or root != 0 or ieee.magnitude(input) != 0

  claim (reaches(output, step.applied(input), rank) == is_rising)
    == is_past(size, root, tie_crosses(rank, is_rising))
  claim scale.have_same_sign(size, if ieee.magnitude(input) == 0 { 0 } else { input })

  ieee.midpoint_splits(output, rank, 0)
  compares_with_root(step, :positive, target, root, input)
  overshoot_decides(step.operation, :positive, target, size)

  // The model keeps the zeros apart from the other numbers.
  if ieee.magnitude(input) != 0 {
    prove step.applied(input) == step.operation.applied(:number(size))
  } else {
    prove size == 0 and step.applied(input) == step.operation.applied(:zero(input < 0))
  }
}

// A line through the origin sends the zeros to zeros, and doesn't go the wrong way between them.
proof fn zeros_give_zeros(step: Step, is_rising: Bool, output: Format) {
  require step.is_sloping_line(is_rising),
    step.operation.has_root(:positive, ieee.midpoint_below(output, 0), 0)
  claim value_of(-0.0) == :zero(true), step.applied(-1) == step.operation.applied(:zero(true))
  claim value_of(0.0) == :zero(false), step.applied(0) == step.operation.applied(:zero(false))
  claim step.applied(-1) is :zero(_), step.applied(0) is :zero(_)
  claim step.applied(-1) == :zero(is_rising) or step.applied(0) == :zero(not is_rising)

  // A zero's size is 0.
  ieee.sizes_at_the_ends(step.input)

  // So is the midpoint between the two zeros.
  ieee.midpoint_splits(output, 0, 0)
  compares_with_root(step, :positive, 0, 0, 0)
  operation.keeps_zeros(step.operation, is_rising)
}

proof fn root_splits_magnitudes(step: Step, sign: Sign, output: Format, rank: Int, root: Int) {
  spec target = ieee.midpoint_below(output, rank)
  spec is_rising = step.operation.true_slope(sign) is :rising

  require step.operation.true_slope(sign) is not :flat,
    -highest_rank(output) <= rank <= highest_rank(output)
  require step.operation.has_root(sign, target, root), not step.operation.never_meets(sign, target)

  claim every magnitude in 1..highest_rank(step.input) {
    ieee.size(step.input, magnitude) > 0
      and (reaches(output, step.applied(signed_rank(sign, magnitude)), rank) == is_rising)
        == is_past(ieee.size(step.input, magnitude), root, tie_crosses(rank, is_rising))
  } by {
    compares_with_root(step, sign, target, root, magnitude)
    overshoot_decides(step.operation, sign, target, ieee.size(step.input, magnitude))
  }
}

proof fn never_crosses(step: Step, sign: Sign, output: Format, rank: Int) {
  spec target = ieee.midpoint_below(output, rank)
  spec slope = step.operation.true_slope(sign)

  require slope is not :flat, -highest_rank(output) <= rank <= highest_rank(output)
  require step.operation.never_meets(sign, target)

  claim every magnitude in 1..highest_rank(step.input) {
    reaches(output, step.applied(signed_rank(sign, magnitude)), rank) == (slope is :falling)
  }
}

proof fn slope_gives_numbers(step: Step, sign: Sign) {
  require step.operation.true_slope(sign) is not :flat
  claim every magnitude in 1..highest_rank(step.input) {
    step.applied(signed_rank(sign, magnitude)) is not :nan
  }
}

proof fn results_are_flat(step: Step, sign: Sign) {
  require step.operation.is_arithmetic(), step.operation.true_slope(sign) is :flat
  claim step.operation.is_special(sign.factor)
  claim every magnitude in 1..highest_rank(step.input) {
    step.applied(signed_rank(sign, magnitude)) == step.operation.applied(value_of(sign.factor))
  } by {
    flat_gives_one_result(step.operation, sign, ieee.size(step.input, magnitude))
  }
}

proof fn results_at_the_ends(step: Step, sign: Sign) {
  spec zero = value_of(sign.factor * 0.0)
  spec infinity = value_of(sign.factor * F64.infinity())

  claim zero is :zero(_), step.applied(signed_rank(sign, 0)) == step.operation.applied(zero)
  claim infinity is :infinite(_),
    step.applied(signed_rank(sign, highest_rank(step.input))) == step.operation.applied(infinity)
}
