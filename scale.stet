// Converts between times and ticks. A tick is the longest step that all of a table's times are
// whole multiples of, up to a minute. So ticks are small numbers, and nothing is rounded away.

part proofs/scale

// A time in microseconds since 1970.
pub type Micros = Int where -(1 << 59) <= it <= 1 << 59

// No time is as late as `end_of_time`, on any scale.
pub const end_of_time = 3 << 60
pub type Tick = Int where -end_of_time <= it <= end_of_time

const minute = 60_000_000

// Adding this makes any time positive, and it's a whole number of ticks on every scale.
const bias = (1 << 59).round_up(minute)

// A tick lasts `unit` microseconds, and tick 0 is at `origin`, which is a whole minute. The other
// fields divide by `unit` with a multiplication.
pub type Scale {
  origin: Origin,
  unit: Unit,
  reciprocal: u64 where it <= 1 << 62,
  shift: Int where 0 <= it < 64,
  biased_origin: Int where 0 <= it <= 2 * bias,
}
  claim minute % @unit == 0 and @origin % minute == 0
  claim @biased_origin * @unit == @origin + bias
  claim is_reciprocal(@reciprocal, @unit, @shift)

// What a tick stands for. Every conversion is proved against this.
pub spec fn Scale.exact_time(self, tick: Int) -> Int { @origin + tick * @unit }

pub spec fn Scale.has_tick_at(self, time: Int) -> Bool { (time - @origin) % @unit == 0 }

pub spec fn Scale.refines(self, coarse: Scale) -> Bool {
  every tick: Tick { @has_tick_at(coarse.exact_time(tick)) }
}

// This is far enough from the ends of time that any 32-bit tick is a Moment, with no need to check.
type Origin = Int where -(1 << 58) - minute <= it <= 1 << 58

type Unit = Int where 1 <= it <= minute

pub fn Scale.new() -> Scale { Scale.of(0, minute) }

// As Granlund and Montgomery show, this reciprocal is exact for every number below 1 << 61.
fn Scale.of(origin: Origin, unit: Unit) -> Scale {
  proved require minute % unit == 0 and origin % minute == 0
  claim result.origin == origin and result.unit == unit

  shift = (unit - 1).bit_width()
  reciprocal = u64((i128(1) << (61 + shift)) / unit + 1)
  Scale { origin, unit, reciprocal, shift, biased_origin: (origin + bias) / unit }
}

// Returns the last tick that's at `time` or earlier.
inline fn Scale.tick_until(self, time: Int) -> Int {
  require -(1 << 59) - 1 <= time <= 1 << 59
  claim @exact_time(result) <= time < @exact_time(result + 1)

  biased_tick = @divided(time + bias)
  biased_tick - @biased_origin
}

inline fn Scale.divided(self, n: Int) -> Int {
  require 0 <= n < 1 << 61
  claim result == n / @unit

  proof reciprocal_divides(@reciprocal, @unit, @shift, n)
  Int((i128(u64(n) << 3) * @reciprocal) >> 64) >> @shift
}

// Returns the tick at exactly `time`, if there is one.
pub inline fn Scale.tick_at(self, time: Micros) -> Tick? {
  claim if result is some(tick) { @exact_time(tick) == time }
  claim every tick: Tick { (result == tick) == (@exact_time(tick) == time) }

  tick = @tick_until(time)
  if @origin + tick * @unit == time { tick } else { none }
}

// Returns the first tick that's later than `time`.
pub inline fn Scale.tick_after(self, time: Micros) -> Tick {
  claim every tick: Tick { (tick < result) == (@exact_time(tick) <= time) }

  @tick_until(time) + 1
}

// Returns the first tick that's at `time` or later.
pub inline fn Scale.tick_from(self, time: Micros) -> Tick {
  claim every tick: Tick { (tick < result) == (@exact_time(tick) < time) }
  claim if @has_tick_at(time) { @exact_time(result) == time }

  @tick_until(time - 1) + 1
}

pub fn Scale.first_tick(self) -> Tick { @tick_from(-(1 << 59)) }

pub inline fn Scale.time_of(self, tick: Tick) -> Micros {
  claim result == @exact_time(tick)

  @origin + tick * @unit
}

// Returns this scale's tick at the time of a coarser scale's.
pub inline fn Scale.converted(self, coarse: Scale, tick: Tick) -> Tick {
  proved require @refines(coarse)
  claim @exact_time(result) == coarse.exact_time(tick)

  @tick_from(coarse.time_of(tick))
}

pub inline fn moment_at(time: Micros) -> Moment {
  claim result.micros() == time

  Moment.checked_from_micros(time) else panic("a Micros is in a Moment's range")
}

// Returns a scale that has ticks at `time` and at all of this one's times, with its origin nearby.
// The unit at least halves if `time` is new, so a table's scale is refined at most 16 times.
pub fn Scale.refined(self, time: Micros) -> Scale {
  claim result.has_tick_at(time)
  claim result.refines(self)

  Scale.of(time.clamp(-(1 << 58), 1 << 58).round_down(minute), @unit.gcd(time))
}
