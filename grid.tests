import random
import ./helpers/timetables { Pattern }

fn slots_at(ticks: [Tick]) -> Slots<Int> {
  var slots = Slots<Int>.new()
  for tick in ticks[1..] {
    slots.widen_for(tick, 0)
    slots.push(tick, 0, 0)
  }

  slots.widen_for(ticks[0], 0)
  slots.set_tick(0, ticks[0])
  slots
}

fn grid_for(ticks: [Tick]) -> Grid {
  var grid = Grid.new()
  grid.fit(slots_at(ticks))
  grid
}

fn expect_true_knots(grid: Grid, ticks: [Tick]) {
  for knot in 0..grid.offsets.size {
    expect grid.slot_of(knot) == ticks.partition_point(tick => tick < grid.tick_of(knot))
  }
}

test "a busy timetable has a knot at every tick" {
  grid = grid_for([10, 10, 10, 11, 14, 14, 15])
  expect List.filled_by(6, n => grid.quick_home(10 + n) else -1) == [0, 3, 4, 4, 4, 6]
  expect grid.quick_home(9) is none and grid.quick_home(16) is none
}

test "gaps before the first departure give the times just before it knots too" {
  ticks = List.filled(200, Tick(-1_000_000)) + List.filled_by(1000, n => Tick(n))
  var grid = Grid.new()
  grid.fit(slots_at(ticks), first: 200)
  expect grid.quick_home(-200) == 200 and grid.quick_home(-300) is none
  expect_true_knots(grid, ticks)
}

test "one far-off departure doesn't make the intervals wide" {
  grid = grid_for(List.filled_by(2000, n => Tick(if n < 1999 { n * 1000 } else { 1 << 59 })))
  for n in 0..1990 { expect (grid.bracket(n * 1000, 2000).home - n).abs() <= 1 }
}

test "a tick's edge is in its bracket" (pattern: Pattern, seed: u32) {
  var rng = random.new(seed)
  ticks = List.filled_by(1 + rng.below(600), n => Tick(pattern.time(n, edit rng).micros())).sorted()
  grid = grid_for(ticks)
  expect grid.offsets.size <= max_knots(ticks.size)
  for asked in ticks.flat_map(tick => [Tick(tick - 1), tick, Tick(tick + 1)]) {
    Bracket { low, home, high } = grid.bracket(asked, ticks.size)
    expect low <= ticks.partition_point(tick => tick < asked) <= high and low <= home <= high
  }
}

test "a group with too many slots for its offsets is bracketed as a whole" {
  ticks = List.filled_by(71_000, n => Tick(if n < 500 { n } else { max(n - 70_000, 500) }))
  grid = grid_for(ticks)
  for asked in -1..1002 {
    Bracket { low, high, .. } = grid.bracket(asked, ticks.size)
    expect low <= ticks.partition_point(tick => tick < asked) <= high
  }
}

// The ticks are in two clusters, so that some groups between them are empty.
test "the knots stay true through any change" (seed: u32) {
  var rng = random.new(seed)
  scale = try rng.choice([1, 1, 1000])
  var ticks = List.filled_by(700, n => Tick(scale * (n % 2 * 1100 + rng.below(300)))).sorted()
  var grid = grid_for(ticks)
  for _ in 0..20 {
    match rng.below(3) {
      0 => {
        old_tick = ticks.remove(rng.below(ticks.size))
        reach = scale * try rng.choice([20, 2000])
        new_tick = Tick(old_tick + rng.below(2 * reach) - reach)
        slot = ticks.partition_point(tick => tick <= new_tick)
        ticks.insert(slot, new_tick)
        grid.replace(old_tick, new_tick)
        grid.extend_to(slots_at(ticks), slot, new_tick)
      }
      1 => {
        ticks.push(ticks[ticks.size - 1] + scale * rng.below(30))
        grid.append(ticks[ticks.size - 1])
      }
      else => {
        start = 1 + rng.below(ticks.size - 1)
        end = start + rng.below(ticks.size - start + 1)
        (low, high) = (ticks[start - 1], ticks[min(end, ticks.size - 1)])
        for edit tick in ticks[start..end] {
          tick = if rng.chance(0.5) { low } else { high }
        }

        ticks[start..end].sort()
        grid.refit(slots_at(ticks), start, end, proof_only([]))
      }
    }

    expect_true_knots(grid, ticks)
  }
}

test "the knots are true however thinly the slots are spread over their groups" (seed: u32) {
  var rng = random.new(seed)
  spacing = try rng.choice([5, 8, 60, 256, 700])
  thin = List.filled_by(3000 / spacing, _ => Tick(rng.below(3000)))
  var ticks = (List.filled(800, Tick(0)) + thin + List.filled(800, Tick(3000))).sorted()
  var grid = grid_for(ticks)
  expect grid.shift == 0
  expect_true_knots(grid, ticks)

  start = 801 + rng.below(thin.size - 1)
  for edit tick in ticks[start..800 + thin.size] { tick += rng.below(3001 - tick) / 8 }
  ticks.sort()
  grid.refit(slots_at(ticks), start, 800 + thin.size, proof_only([]))
  expect_true_knots(grid, ticks)
}
