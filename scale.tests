fn micros_of(n: Int) -> Micros { n % ((1 << 59) + 1) }

test "a refined scale has a tick for each time so far" (numbers: List<Int>, step: u32) {
  times = numbers.map(n => micros_of(n) / (Int(step) + 1) * (Int(step) + 1))
  var scale = Scale.new()
  for time in times { scale = scale.refined(time) }
  for time in times {
    expect scale.tick_at(time).map(tick => scale.time_of(tick)) == time
  }
}

test "times between ticks round up" {
  scale = Scale.new().refined(30_000_000)
  expect scale.unit == 30_000_000 and scale.tick_at(-1) is none and scale.tick_at(0) == -1
  times = [-1, 0, 1, 30_000_000, 30_000_001]
  expect times.map(time => scale.tick_from(time)) == [-1, -1, 0, 0, 1]
  expect times.map(time => scale.tick_after(time)) == [-1, 0, 0, 1, 1]
}

test "the finest scale reaches from one end of time to the other" {
  (earliest, latest) = (-(1 << 59), 1 << 59)
  expect Scale.new().refined(1).refined(earliest).tick_after(latest) == end_of_time
  expect Scale.new().refined(1).refined(latest).first_tick() == -(1 << 60)
}
