// Remembers the ticks of the last few adds and of some older ones, which show where the next ones
// are likely to land.

import ./scale { Tick, end_of_time }

// This is enough for several hot spots to take turns.
pub const remembered = 32

// It takes this many of a sample's ticks to tell where adds were landing. Fewer may be strays.
const quorum = 8

// `ticks` is a ring, with the nth add's tick at `n % remembered`. Each time around it's copied to
// `samples`, at the number of zeros that end the count of laps. So each is kept twice as long as
// the one before it.
pub type RecentAdds {
  ticks: [Tick; remembered],
  samples: List<[Tick; remembered]>,
  pub readonly count: Size,
}

// The ticks of some adds in a row, the last of which was `age` adds ago.
pub type Sample { ticks: [Tick], pub readonly age: Int }

// Some recent adds, whose ticks are from `early` to `late`.
pub data Cluster { early: Tick, late: Tick, count: Int }

pub fn RecentAdds.new() -> RecentAdds {
  RecentAdds { ticks: [end_of_time; remembered], samples: [], count: 0 }
}

pub inline fn RecentAdds.record(edit self, tick: Tick) {
  @count += 1
  @ticks[@count % remembered] = tick
  if @count % remembered == 0 { @keep_sample() }
}

fn RecentAdds.keep_sample(edit self) {
  level = (@count / remembered).trailing_zeros()
  if level == @samples.size { @samples.push(@ticks) } else { @samples[level] = @ticks }
}

// Returns a sample that's at least `age` adds old and under twice that, if there have been enough.
// `age` has to be `remembered` times a power of two.
pub fn RecentAdds.sample(self, age: Int) -> Sample? {
  taken_at = (@count - age).round_down(age)
  if taken_at <= 0 { return none }
  Sample { ticks: @samples[(taken_at / remembered).trailing_zeros()], age: @count - taken_at }
}

pub inline fn RecentAdds.last(self) -> Tick { @ticks[@count % remembered] }

pub fn RecentAdds.earliest(self) -> Tick { @ticks.min() else end_of_time }

// Returns the step from the last add to `tick`, if it's the same as the step before, as it is when
// a service is entered for day after day.
pub inline fn RecentAdds.stride_to(self, tick: Tick) -> Int? {
  stride = tick - @last()
  if stride == @last() - @ticks[(@count + remembered - 1) % remembered] { stride } else { none }
}

pub fn RecentAdds.count_in(self, low: Tick, high: Tick) -> Int { count_between(@ticks, low, high) }

pub fn RecentAdds.has(self, tick: Tick) -> Bool { @ticks.has(tick) }

// Returns the adds around `tick`, as far as the first wide ring of ticks that has none.
pub fn RecentAdds.cluster_at(self, tick: Tick) -> Cluster? {
  if @count < remembered { return none }
  var radius = 0, count = @count_near(tick, 0)
  while count < remembered {
    wider = @count_near(tick, 4 * radius + 3)
    if count >= quorum and wider == count { break }
    (radius, count) = (4 * radius + 3, wider)
  }

  var early = tick, late = tick
  for other in @ticks {
    if (other - tick).abs() <= radius { (early, late) = (min(early, other), max(late, other)) }
  }

  Cluster { early, late, count }
}

fn RecentAdds.count_near(self, tick: Tick, radius: Int) -> Int {
  @ticks.count(other => (other - tick).abs() <= radius)
}

pub fn Sample.count_in(self, low: Tick, high: Tick) -> Int { count_between(@ticks, low, high) }

// Returns where its adds were landing that were nearest to `tick`.
pub fn Sample.place_near(self, tick: Tick) -> Tick {
  @ticks.sorted_by(other => (other - tick).abs())[quorum - 1]
}

fn count_between(ticks: [Tick], low: Tick, high: Tick) -> Int {
  ticks.count(tick => low <= tick <= high)
}
