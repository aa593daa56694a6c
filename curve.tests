import random
import ./helpers/timetables { Pattern }

fn curve_through(starts: [Tick]) -> Curve {
  var curve = Curve.new(starts.size)
  for piece, tick in starts { curve.set_knot(piece, tick) }
  curve
}

test "a short, busy span gets as many slots as a long, quiet one" {
  curve = curve_through([0, 63_999, 64_638])
  expect [-5, 0, 32_000, 63_999].map(tick => curve.home(tick)) == [0, 0, 32, 63]
  expect [64_000, 64_319, 64_638, 64_639].map(tick => curve.home(tick)) == [64, 96, 127, 128]
}

test "a tick that fills several pieces is at home just before them" {
  curve = curve_through([0, 639, 639, 639, 1278])
  expect curve.home(639) == 63 and curve.home(640) == 192
}

test "a piece can span all of time" {
  curve = curve_through([-end_of_time])
  expect curve.home(-end_of_time) == 0 and curve.home(0) == 31 and curve.home(end_of_time) == 63
}

test "every guess gives the same home" (pattern: Pattern, seed: u32) {
  var rng = random.new(seed)
  starts =
    List.filled_by(1 + rng.below(200), n => Tick(pattern.time(n, edit rng).micros())).sorted()
  curve = curve_through(starts)
  for tick in starts {
    guess = rng.below(starts.size * 64 + 1)
    expect curve.home(tick, guess) == curve.home(tick)
    expect curve.home(tick + 1, guess) == curve.home(tick + 1)
  }
}
