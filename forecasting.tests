// Where the next adds are expected.

import random
import ./helpers/boards { any_time_on, minute, trains }
import ./helpers/plain_list { rows_of, thin_board }

// Returns the trend that an add at `tick` would see.
fn DepartureTable.trend_for(self, tick: Tick) -> Trend { @trend_at(@edge_before(tick + 1), tick) }

fn DepartureTable.front_at(self, tick: Tick) -> Front? {
  if @trend_for(tick) is :front(front) { front } else { none }
}

// Refits the whole table into `size` slots, with its room where an add at `time` would leave it.
fn DepartureTable.refit_for(edit self, time: Moment, size: Int) {
  (tick, region) = (@tick(time), @whole())
  (edge, room) = (@edge_before(tick + 1), @room_in(Region { ..region, end: size }))
  @refit(region, size, @forecast(edge, tick, @trend_for(tick), region, room))
}

test "adds that crowd the end of the array make a busy tail" {
  var board = DepartureTable<Int>.new()
  for n in 0..10_000 { board.add(minute(n), n) }
  board.add(minute(9990), 0)
  for n in 10_000..10_300 { board.add(minute(n), n) }
  expect board.trend_for(10_200) is :busy_tail(_)
  expect board.trend_for(9000) is :unknown
}

test "adds make a front if they're close, a loose cluster if not, and neither if they're all over" {
  var board = DepartureTable<Int>.new()
  for n in 0..10_000 { board.add(minute(n), n) }
  expect board.trend_for(5000) is :unknown
  for n in 0..remembered { board.add(minute(300 * n), n) }
  expect board.trend_for(4800) is :unknown
  for n in 0..remembered { board.add(minute(5000 + 30 * n), n) }
  expect board.trend_for(5480) is :loose_cluster
  for n in 0..remembered { board.add(minute(2000 + n), n) }
  expect board.trend_for(2016) is :front(_)
}

test "a few adds that land close together don't make a front that has lasted" {
  var rng = random.new(1), board = DepartureTable<Int>.new()
  for n in 0..20_000 { board.add(minute(rng.below(100_000)), n) }
  for n in 0..remembered { board.add(minute(50_000 + n), n) }
  expect (try board.front_at(50_000)).run <= 2 * remembered
}

test "a sorted timetable that's merged in finds its room ahead of it" {
  is_falling = each(false, true)
  var board = DepartureTable<Int>.new(), times = List.filled_by(3000, n => minute(2 * n))
  times.extend(List.filled_by(3000, n => minute(if is_falling { 5999 - 2 * n } else { 2 * n + 1 })))
  for train, time in times[..4000] { board.add(time, train) }
  tick = board.tick(times[4000])
  forecast = board.forecast_front(try board.front_at(tick), board.whole(), 200)
  (behind, ahead) = if is_falling {
    (forecast.late, forecast.early)
  } else {
    (forecast.early, forecast.late)
  }

  expect forecast.is_falling == is_falling and forecast.adds == 200
  expect (behind - tick).abs() <= 2 * remembered + 1 and 275 <= (ahead - tick).abs() <= 325
  for train in 4000..6000 { board.add(times[train], train) }
  expect trains(board.iter()) == times.sorted_indexes((a, b) => a < b)
  expect_sound(board)
}

test "days that are entered in no order are expected to go on the way that they came" (seed: u32) {
  direction = each(1, -1)
  var rng = random.new(seed), board = thin_board(1m).0
  for n in 0..2048 {
    board.add(any_time_on(30 + direction * (n / 128), edit rng), n)
  }

  tick = board.tick(any_time_on(30 + direction * 15, edit rng))
  front = try board.front_at(tick)
  expect front.run >= 256

  // Three quarters of another eight days is six, which are after the day that's being entered.
  forecast = board.forecast_front(front, board.whole(), 1024)
  expect forecast.is_falling == (direction < 0) and forecast.early <= tick <= forecast.late
  expect forecast.late - forecast.early >= 4 * 1440
}

test "a refit leaves its spare room where the adds keep landing" {
  var board = DepartureTable<Int>.new()
  for n in 0..1000 { board.add(minute(n), n) }
  newest = board.add(minute(900), 1000)
  board.refit_all()
  expect board.is_hot_spot(board.edge_before(board.tick(newest.time()) + 1))
  expect not board.is_hot_spot(board.edge_before(board.tick(minute(500)) + 1))

  before = rows_of(board.iter())
  board.refit_for(newest.time(), 2000)
  slot = try board.slot_of(newest)
  expect (try board.occupancy.next_taken(slot + 1)) - slot > 500
  expect rows_of(board.iter()) == before
  expect_sound(board)
}
