// Converts between times and ticks. A tick is the longest step that all of a table's times are
// whole multiples of, up to a minute. So ticks are small numbers, and nothing is rounded away.

// A time in microseconds since 1970.
pub type Micros = Int where -(1 << 59) <= it <= 1 << 59

// No time is as late as `end_of_time`, on any scale.
pub const end_of_time = 3 << 60
pub type Tick = Int where -end_of_time <= it <= end_of_time

const minute = 60_000_000

// Adding this makes any time positive, and it's a whole number of ticks on every scale.
const bias = (1 << 59).round_up(minute)

// A tick lasts `unit` microseconds, and tick 0 is at `origin`, which is a whole minute. The other
// fields divide by `unit` with a multiplication.
pub type Scale {
  origin: Origin,
  unit: Unit,
  reciprocal: u64 where it <= 1 << 62,
  shift: Int where 0 <= it < 64,
  biased_origin: Int where 0 <= it <= 2 * bias,
}

// This is far enough from the ends of time that any 32-bit tick is a Moment, with no need to check.
type Origin = Int where -(1 << 58) - minute <= it <= 1 << 58

type Unit = Int where 1 <= it <= minute

pub fn Scale.new() -> Scale { Scale.of(0, minute) }

// As Granlund and Montgomery show, this reciprocal is exact for every number below 1 << 61.
fn Scale.of(origin: Origin, unit: Unit) -> Scale {
  shift = (unit - 1).bit_width()
  reciprocal = u64((i128(1) << (61 + shift)) / unit + 1)
  Scale { origin, unit, reciprocal, shift, biased_origin: (origin + bias) / unit }
}

// Returns the last tick that's at `time` or earlier.
inline fn Scale.tick_until(self, time: Int) -> Int {
  require -(1 << 59) - 1 <= time <= 1 << 59

  (Int((i128(u64(time + bias) << 3) * @reciprocal) >> 64) >> @shift) - @biased_origin
}

// Returns the tick at exactly `time`, if there is one.
pub inline fn Scale.tick_at(self, time: Micros) -> Tick? {
  tick = @tick_until(time)
  if @origin + tick * @unit == time { tick } else { none }
}

// Returns the first tick that's later than `time`.
pub inline fn Scale.tick_after(self, time: Micros) -> Tick { @tick_until(time) + 1 }

// Returns the first tick that's at `time` or later.
pub inline fn Scale.tick_from(self, time: Micros) -> Tick { @tick_until(time - 1) + 1 }

pub fn Scale.first_tick(self) -> Tick { @tick_from(-(1 << 59)) }

pub inline fn Scale.time_of(self, tick: Tick) -> Micros { @origin + tick * @unit }

pub inline fn moment_at(time: Micros) -> Moment {
  Moment.checked_from_micros(time) else panic("a Micros is in a Moment's range")
}

// Returns a scale that has ticks at `time` and at all of this one's times, with its origin nearby.
// The unit at least halves if `time` is new, so a table's scale is refined at most 16 times.
pub fn Scale.refined(self, time: Micros) -> Scale {
  Scale.of(time.clamp(-(1 << 58), 1 << 58).round_down(minute), @unit.gcd(time))
}
