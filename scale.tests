fn micros_of(n: Int) -> Micros { n % ((1 << 59) + 1) }

test "a refined scale has a tick for each time so far" (numbers: List<Int>, step: u32) {
  times = numbers.map(n => micros_of(n) / (Int(step) + 1) * (Int(step) + 1))
  var scale = Scale.new()
  for time in times { scale = scale.refined(time) }
  for time in times {
    expect scale.tick_at(time).map(tick => scale.time_of(tick)) == time
  }
}

test "times between ticks round up" {
  scale = Scale.new().refined(90_000_000)
  expect scale.unit == 30_000_000 and scale.tick_at(-1) is none and scale.tick_at(0) == -2
  times = [-1, 0, 1, 30_000_000, 30_000_001]
  expect times.map(time => scale.tick_from(time)) == [-2, -2, -1, -1, 0]
  expect times.map(time => scale.tick_after(time)) == [-2, -1, -1, 0, 0]
}

test "every scale agrees with plain division, out to the ends of time" (a: Int, b: Int) {
  units = List.filled_by(9 * 2 * 8, n => 2.pow(n % 9) * 3.pow(n / 9 % 2) * 5.pow(n / 18))
  for unit in units {
    for origin in [-(1 << 59), micros_of(a), 1 << 59] {
      scale = Scale.of(Scale.new().refined(origin).origin, unit)
      for near in [-(1 << 59), micros_of(b), 1 << 59] {
        for nudge in [-unit, -1, 0, 1] {
          time = (near.round_up(unit) + nudge).clamp(-(1 << 59), 1 << 59)
          expect scale.tick_after(time) == (time - scale.origin).floor_div(unit) + 1
          expect scale.tick_from(time) == -(scale.origin - time).floor_div(unit)
          expect (scale.tick_at(time) is not none) == (time % unit == 0)
        }
      }
    }
  }
}
