// Times a measurement rig. Each of 2,000 channels solves its own limits, and then screens and
// counts 16 blocks of readings. After that, so does one long recording of each raw type. The
// readings take 2 GB. The totals go to standard output, so that two builds can be compared, and the
// times to the log.

import preimage { Chain, Passing, Raw }
import random { Rng }

const rounds = 20
const blocks_per_channel = 16
const recording_size = 50_000_000

// A normal distribution has 1 in 100 of its values further than this from its mean.
const deviations_to_limit = 2.576

// What a chain does besides scaling, offsetting and narrowing.
type Extra = nothing | divide | abs | sqrt

data Sensor {
  mean: F64,
  deviation: F64,
  scale: F64,
  offset: F64,
  extra: Extra,
  trims: Size,  // How many of a second scale and a second offset it has
}

type Channel<R: Raw> { sensor: Sensor, blocks: List<List<R>> }

// The channels of one raw type, and its recording, which is a channel with one long block.
type Bank<R: Raw> { channels: List<Channel<R>>, recording: Channel<R> }

data Totals {
  counted: Int = 0,
  last_positions: Int = 0,
  solving: Duration = 0s,
  blocks: Duration = 0s,
  recordings: Duration = 0s,
  fresh_blocks: Duration = 0s,
}

fn Sensor.any(edit rng: Rng, is_signed: Bool) -> Sensor {
  Sensor {
    mean: if is_signed {
      rng.float() * 20_000.0 - 10_000.0
    } else {
      20_000.0 + rng.float() * 20_000.0
    },
    deviation: 200.0 + rng.float() * 1500.0,
    scale: (0.001 + rng.float() * 0.01) * if rng.chance(0.2) { -1.0 } else { 1.0 },
    offset: 600.0 + rng.float() * 100.0,
    extra: if rng.chance(0.25) { Extra.all[rng.between(1, 3)] } else { :nothing },
    trims: rng.below(3),
  }
}

// The rig's own code, which is only used to place the limits.
fn Sensor.measure(self, raw: F64) -> F32 {
  var value = raw * @scale + @offset
  if @trims > 0 { value *= 1.003 }
  if @trims > 1 { value -= 0.25 }
  F32(match @extra {
    :nothing => value
    :divide => value / 3.7
    :abs => value.abs()
    :sqrt => value.sqrt()
  })
}

fn Sensor.outside_limits<R: Raw>(self) -> Passing<R> {
  var chain = Chain<R, F64>.new().multiply(@scale).add(@offset)
  if @trims > 0 { chain = chain.multiply(1.003) }
  if @trims > 1 { chain = chain.subtract(0.25) }
  match @extra {
    :nothing => {}
    :divide => chain = chain.divide(3.7)
    :abs => chain = chain.abs()
    :sqrt => chain = chain.sqrt()
  }

  narrowed = chain.to_f32()
  reach = deviations_to_limit * @deviation
  (a, b) = (@measure(@mean - reach), @measure(@mean + reach))
  narrowed.passing(:less(min(a, b))).union(narrowed.passing(:greater(max(a, b))))
}

fn Sensor.readings<R: Raw>(self, edit rng: Rng, size: Size, convert: fn(F64) -> R) -> List<R> {
  List.filled_by(size, _ => convert(@mean + @deviation * rng.normal()))
}

fn Bank.new(edit rng: Rng, size: Size, is_signed: Bool, convert: fn(F64) -> R) -> Bank<R> {
  channels = List.filled_by(size, at => {
    sensor = Sensor.any(edit rng, is_signed)
    block_size = if at % 2 == 0 { 1000 } else { 16_384 }
    blocks = List.filled_by(blocks_per_channel, _ => sensor.readings(edit rng, block_size, convert))
    Channel { sensor, blocks }
  })

  sensor = Sensor.any(edit rng, is_signed)
  readings = sensor.readings(edit rng, recording_size, convert)
  Bank { channels, recording: Channel { sensor, blocks: [readings] } }
}

fn Bank.run_channels(self, edit totals: Totals) {
  start = Clock.monotonic()
  alarms = @channels.map(channel => channel.sensor.outside_limits<R>())
  solved = Clock.monotonic()
  for at, channel in @channels { channel.screen(alarms[at], edit totals) }
  totals.solving += solved - start
  totals.blocks += Clock.monotonic() - solved
}

// Copies each block into one buffer first, as a driver would, so that it's in this core's cache.
// The copying isn't timed.
fn Bank.run_fresh_blocks(self, edit totals: Totals) {
  var buffer = List<R>()
  for channel in @channels {
    alarms = channel.sensor.outside_limits<R>()
    for block in channel.blocks {
      buffer.clear()
      buffer.extend(block)
      start = Clock.monotonic()
      totals.add(alarms, buffer)
      totals.fresh_blocks += Clock.monotonic() - start
    }
  }
}

fn Bank.run_recording(self, edit totals: Totals) {
  start = Clock.monotonic()
  @recording.screen(@recording.sensor.outside_limits<R>(), edit totals)
  totals.recordings += Clock.monotonic() - start
}

fn Channel.screen(self, alarms: Passing<R>, edit totals: Totals) {
  for block in @blocks { totals.add(alarms, block) }
}

fn Totals.add<R: Raw>(edit self, alarms: Passing<R>, block: [R]) {
  @last_positions += alarms.screen(block).last() else 0
  @counted += alarms.count(block)
}

fn main() {
  var rng = random.new(1)
  u16s = Bank<u16>.new(edit rng, 500, false, x => u16(x.to_int_clamped(0, 65_535)))
  i16s = Bank<i16>.new(edit rng, 500, true, x => i16(x.to_int_clamped(-32_768, 32_767)))
  i32s = Bank<i32>.new(edit rng, 334, true, x => i32(x.to_int_clamped(-8_388_608, 8_388_607)))
  f32s = Bank<F32>.new(edit rng, 333, true, x => F32(x))
  f64s = Bank<F64>.new(edit rng, 333, true, x => x)

  var totals = Totals {}
  for _ in 0..rounds {
    u16s.run_channels(edit totals)
    i16s.run_channels(edit totals)
    i32s.run_channels(edit totals)
    f32s.run_channels(edit totals)
    f64s.run_channels(edit totals)

    u16s.run_recording(edit totals)
    i16s.run_recording(edit totals)
    i32s.run_recording(edit totals)
    f32s.run_recording(edit totals)
    f64s.run_recording(edit totals)
  }

  for _ in 0..rounds {
    u16s.run_fresh_blocks(edit totals)
    i16s.run_fresh_blocks(edit totals)
    i32s.run_fresh_blocks(edit totals)
    f32s.run_fresh_blocks(edit totals)
    f64s.run_fresh_blocks(edit totals)
  }

  Console.print("{totals.counted} alarms, whose last positions add up to {totals.last_positions}")
  Log.line("A round takes {(totals.solving + totals.blocks + totals.recordings) / rounds}:")
  Log.line("  solving     {totals.solving / rounds}")
  Log.line("  blocks      {totals.blocks / rounds}")
  Log.line("  recordings  {totals.recordings / rounds}")
  Log.line("The blocks take {totals.fresh_blocks / rounds} if they're in the cache.")
}
