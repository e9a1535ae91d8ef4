// A program that uses the package. A logger raises an alarm when a 16-bit thermometer reads 30.7
// degrees or more, and this finds the same alarms in raw readings without converting any.

import preimage { Chain }

// The logger's own code.
fn raises_alarm(raw: u16) -> Bool { F32(raw) * 0.01 - 40.0 >= 30.7 }

fn main() {
  alarms = Chain<u16, F32>.new().multiply(0.01).subtract(40.0).passing(:at_least(30.7))
  Console.print("On paper, the alarms start at (30.7 + 40) / 0.01 = 7070.")
  Console.print("Does the logger raise one at 7070? {raises_alarm(7070)}")
  Console.print("The readings that do: {alarms}")

  readings: List<u16> = [6512, 7069, 7070, 7071, 6980, 9004]
  Console.print("In {readings}, they're at {alarms.screen(readings).list()}.")
}
