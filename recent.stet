// Remembers the times of the last few adds, which show where the next ones are likely to land.

import ./scale { Tick, end_of_time }

// This is enough for several hot spots to take turns.
pub const remembered = 32

// `times` is a ring, and `newest` is the position of the last add's time.
pub type RecentAdds { times: [Tick; remembered], newest: Int where 0 <= it < remembered }

pub fn RecentAdds.new() -> RecentAdds { RecentAdds { times: [end_of_time; remembered], newest: 0 } }

pub inline fn RecentAdds.record(edit self, time: Tick) {
  @newest = (@newest + 1) % remembered
  @times[@newest] = time
}

pub inline fn RecentAdds.last(self) -> Tick { @times[@newest] }

pub fn RecentAdds.oldest(self) -> Tick { @times[(@newest + 1) % remembered] }

// Returns true if the recent adds all lie between the oldest of them and `time`.
pub fn RecentAdds.is_heading_for(self, time: Tick) -> Bool {
  (low, high) = (min(@oldest(), time), max(@oldest(), time))
  high < end_of_time and @times.all(recent => low <= recent <= high)
}

pub fn RecentAdds.earliest(self) -> Tick { @times.min() else end_of_time }

// Returns the step from the last add to `time`, if it's the same as the step before, as it is when
// a service is entered for day after day.
pub inline fn RecentAdds.stride_to(self, time: Tick) -> Int? {
  stride = time - @last()
  if stride == @last() - @times[(@newest + remembered - 1) % remembered] { stride } else { none }
}

pub fn RecentAdds.count_in(self, low: Tick, high: Tick) -> Int {
  @times.count(time => low <= time <= high)
}

pub fn RecentAdds.has(self, time: Tick) -> Bool { @times.has(time) }
