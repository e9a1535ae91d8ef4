// Joins tens of thousands of answers as README.md shows, under a limit on time.

import preimage { Chain, Passing, Range }
import tasks

fn joined(answers: [Passing<u32>]) -> Passing<u32> {
  tasks.isolated(limits: tasks.Limits { cpu: :total(3s) }, () => {
    var all = answers[0]
    for answer in answers[1..] { all = all.union(answer) }
    all
  })
}

fn main() {
  shown = Chain<u32, F64>.new().divide(10.0).floor()
  evens = List.filled_by(50_000, at => shown.passing(:equal(F64(2 * at))))
  expected = List.filled_by(50_000, at => Range { first: 20 * at, last: 20 * at + 9 })
  if joined(evens).ranges != expected { panic("the joined ranges are wrong") }
  Console.print("many answers are joined in time")
}
