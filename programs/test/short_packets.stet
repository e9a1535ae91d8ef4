// Screens and counts a million readings in packets of 64, against 131,072 ranges, and compares the
// time with asking about each reading.

import preimage { Chain }
import extra/timing
import ../packet_times { PacketTimes }

fn main() {
  var chain = Chain<u32, F64>.new()
  for power in reverse 14..=31 { chain = chain.subtract(F64(1 << power)).abs() }
  passing = chain.passing(:less(8192.0))
  if passing.ranges.size != 131_072 { panic("there are {passing.ranges.size} ranges") }

  raws = List.filled_by(1_000_000, at => u32.wrap(at * 2_654_435_761))
  packets = raws.chunks(64).map(packet => copy packet)
  counted = packets.sum(packet => passing.count(packet))
  screened = packets.sum(packet => passing.screen(packet).count())
  if counted != 499_970 or screened != 499_970 { panic("they found {counted} and {screened}") }

  // Other scripts run at the same time, so this leaves room.
  times = PacketTimes.measure(passing, packets[..1000], timing.Options { rounds: 20 })
  Console.print("The nanoseconds for has/count/screen are {times}")
  if times.slower_call() > 3.0 * times.has { panic("short packets are slow") }
}
