// Screens and counts a million readings in packets of 64, against 131,072 ranges, and compares the
// time with asking about each reading.

import preimage { Chain }
import extra/timing

fn main() {
  var chain = Chain<u32, F64>.new()
  for power in reverse 14..=31 { chain = chain.subtract(F64(1 << power)).abs() }
  passing = chain.passing(:less(8192.0))
  if passing.ranges.size != 131_072 { panic("there are {passing.ranges.size} ranges") }

  raws = List.filled_by(1_000_000, at => u32.wrap(at * 2_654_435_761))
  packets = raws.chunks(64).map(packet => copy packet)
  counted = packets.sum(packet => passing.count(packet))
  screened = packets.sum(packet => passing.screen(packet).count())
  if counted != 499_970 or screened != 499_970 { panic("they found {counted} and {screened}") }

  inputs = timing.inputs(packets[..1000])
  report = timing.run(timing.Options { rounds: 20 }, (edit bench) => {
    bench.time("has", inputs, packet => packet.count(raw => passing.has(raw)))
    bench.time("count", inputs, packet => passing.count(packet))
    bench.time("screen", inputs, packet => passing.screen(packet))
  })

  // Other scripts run at the same time, so this goes by each one's best round, and leaves room.
  Console.print(report.text())
  times = report.cases.map(case => case.best())
  if max(times[1], times[2]) > 3.0 * times[0] { panic("short packets are slow") }
}
