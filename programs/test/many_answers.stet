// Joins tens of thousands of answers as README.md shows, under a limit on time.

import preimage { Chain, Passing, Range }
import random
import tasks

fn joined(answers: [Passing<u32>]) -> Passing<u32> {
  tasks.isolated(limits: tasks.Limits { cpu: :total(3s) }, () => Passing<u32>.union_of(answers))
}

fn check_each_order(name: Str, take answers: List<Passing<u32>>, expected: [Range]) {
  var shuffled = copy answers, rng = random.new(1)
  rng.shuffle(edit shuffled)
  for order in [answers.reversed(), shuffled, answers] {
    if joined(order).ranges != expected { panic("{name} are joined wrongly") }
  }
}

fn main() {
  shown = Chain<u32, F64>.new().divide(10.0).floor()
  evens = List.filled_by(50_000, at => shown.passing(:equal(F64(2 * at))))
  apart = List.filled_by(50_000, at => Range { first: 20 * at, last: 20 * at + 9 })
  check_each_order("answers that are apart", evens, apart)
  check_each_order("repeated answers", evens + evens, apart)

  odds = List.filled_by(50_000, at => shown.passing(:equal(F64(2 * at + 1))))
  check_each_order("answers that touch", evens + odds, [Range { first: 0, last: 999_999 }])

  // Each of these has a range on both sides of the middle, so no order of them is sorted.
  folded = shown.subtract(49_999.0).abs()
  pairs = List.filled_by(25_000, at => folded.passing(:equal(F64(2 * at + 1))))
  check_each_order("answers with two ranges", pairs, apart)
  Console.print("many answers are joined in time")
}
