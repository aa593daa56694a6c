// Remembers the times of the last few adds and of some older ones, which show where the next ones
// are likely to land.

import ./scale { Tick, end_of_time }

// This is enough for several hot spots to take turns.
pub const remembered = 32

// It takes this many of a sample's times to tell where adds were landing. Fewer may be strays.
const quorum = 8

// `times` is a ring, with the nth add's time at `n % remembered`. Each time around it's copied to
// `samples`, at the number of zeros that end the count of laps. So each is kept twice as long as
// the one before it.
pub type RecentAdds {
  times: [Tick; remembered],
  samples: List<[Tick; remembered]>,
  pub readonly count: Size,
}

// The times of some adds in a row, the last of which was `age` adds ago.
pub type Sample { times: [Tick], pub readonly age: Int }

// Some recent adds, whose times are from `early` to `late`.
pub data Cluster { early: Tick, late: Tick, count: Int }

pub fn RecentAdds.new() -> RecentAdds {
  RecentAdds { times: [end_of_time; remembered], samples: [], count: 0 }
}

pub inline fn RecentAdds.record(edit self, time: Tick) {
  @count += 1
  @times[@count % remembered] = time
  if @count % remembered == 0 { @keep_sample() }
}

fn RecentAdds.keep_sample(edit self) {
  level = (@count / remembered).trailing_zeros()
  if level == @samples.size { @samples.push(@times) } else { @samples[level] = @times }
}

// Returns a sample that's at least `age` adds old and under twice that, if there have been enough.
// `age` has to be `remembered` times a power of two.
pub fn RecentAdds.sample(self, age: Int) -> Sample? {
  taken_at = (@count - age).round_down(age)
  if taken_at <= 0 { return none }
  Sample { times: @samples[(taken_at / remembered).trailing_zeros()], age: @count - taken_at }
}

pub inline fn RecentAdds.last(self) -> Tick { @times[@count % remembered] }

pub fn RecentAdds.earliest(self) -> Tick { @times.min() else end_of_time }

// Returns the step from the last add to `time`, if it's the same as the step before, as it is when
// a service is entered for day after day.
pub inline fn RecentAdds.stride_to(self, time: Tick) -> Int? {
  stride = time - @last()
  if stride == @last() - @times[(@count + remembered - 1) % remembered] { stride } else { none }
}

pub fn RecentAdds.count_in(self, low: Tick, high: Tick) -> Int { count_between(@times, low, high) }

pub fn RecentAdds.has(self, time: Tick) -> Bool { @times.has(time) }

// Returns the adds around `time`, as far as the first wide ring of time that has none.
pub fn RecentAdds.cluster_at(self, time: Tick) -> Cluster? {
  if @count < remembered { return none }
  var radius = 0, count = @count_near(time, 0)
  while count < remembered {
    wider = @count_near(time, 4 * radius + 3)
    if count >= quorum and wider == count { break }
    (radius, count) = (4 * radius + 3, wider)
  }

  var early = time, late = time
  for other in @times {
    if (other - time).abs() <= radius { (early, late) = (min(early, other), max(late, other)) }
  }

  Cluster { early, late, count }
}

fn RecentAdds.count_near(self, time: Tick, radius: Int) -> Int {
  @times.count(other => (other - time).abs() <= radius)
}

pub fn Sample.count_in(self, low: Tick, high: Tick) -> Int { count_between(@times, low, high) }

// Returns where its adds were landing that were nearest to `time`.
pub fn Sample.place_near(self, time: Tick) -> Tick {
  @times.sorted_by(other => (other - time).abs())[quorum - 1]
}

fn count_between(times: [Tick], low: Tick, high: Tick) -> Int {
  times.count(time => low <= time <= high)
}
