// Converts between times and ticks. A tick is the longest step that all of a table's times are
// whole multiples of, up to a minute. So ticks are small numbers, and nothing is rounded away.

// A time in microseconds since 1970.
pub type Micros = Int where -(1 << 59) <= it <= 1 << 59

// No time is as late as `end_of_time`, on any scale.
pub const end_of_time = (1 << 60) + 1
pub type Tick = Int where -(1 << 60) <= it <= end_of_time

const minute = 60_000_000

// Tick 0 is at `origin`, and a tick lasts `unit` microseconds.
pub type Scale { origin: Micros, unit: Int where 1 <= it <= minute }

pub fn Scale.new() -> Scale { Scale { origin: 0, unit: minute } }

// Returns the tick at exactly `time`, if there is one.
pub inline fn Scale.tick_at(self, time: Micros) -> Tick? {
  if (time - @origin) % @unit == 0 { (time - @origin) / @unit } else { none }
}

// Returns the first tick that's later than `time`.
pub inline fn Scale.tick_after(self, time: Micros) -> Tick { (time - @origin).floor_div(@unit) + 1 }

// Returns the first tick that's at `time` or later.
pub inline fn Scale.tick_from(self, time: Micros) -> Tick { -(@origin - time).floor_div(@unit) }

pub fn Scale.first_tick(self) -> Tick { @tick_from(-(1 << 59)) }

pub inline fn Scale.time_of(self, tick: Tick) -> Micros { @origin + tick * @unit }

// Returns a scale that has all of this one's times, and has `time` as its tick 0. The unit at least
// halves if `time` is new, so a table's scale can't be refined more than 16 times.
pub fn Scale.refined(self, time: Micros) -> Scale {
  Scale { origin: time, unit: @unit.gcd(time - @origin) }
}
