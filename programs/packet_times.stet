// Times packets of readings, for the scripts that check that they keep up with `has`.

import preimage { Passing, Raw }
import extra/timing

// The nanoseconds for a packet, in each way's best round. `has` is asked about every reading.
pub data PacketTimes { has: F64, count: F64, screen: F64 }

PacketTimes is Shown {
  fn text(self) -> Text {
    [@has, @count, @screen].map(time => time.to_fixed(0)).join("/")
  }
}

pub fn PacketTimes.measure<R: Raw>(
  passing: Passing<R>,
  packets: [List<R>],
  options: timing.Options,
) -> PacketTimes {
  inputs = timing.inputs(packets)
  report = timing.run(options, (edit bench) => {
    bench.time("has", inputs, packet => packet.count(raw => passing.has(raw)))
    bench.time("count", inputs, packet => passing.count(packet))
    bench.time("screen", inputs, packet => passing.screen(packet))
  })

  best = report.cases.map(case => case.best())
  PacketTimes { has: best[0], count: best[1], screen: best[2] }
}

// The slower of the two calls that take a whole packet.
pub fn PacketTimes.slower_call(self) -> F64 { max(@count, @screen) }
