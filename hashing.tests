// How near the hash comes, and that answers are exact when it doesn't.

import random
import ./helpers/boards { minute, trains }
import ./helpers/plain_list { Row, add_row, expect_cancel, expect_same_answers, moments_to_ask }
import ./helpers/timetables { Pattern }

test "a search starts within one piece of where it ends, however times arrive" {
  pattern = each(Pattern.all)
  var rng = random.new(1), board = DepartureTable<Int>.new()
  times = List.filled_by(5000, n => pattern.time(n, edit rng))
  for train, time in times { board.add(time, train) }
  for time in times {
    for asked in [board.tick(time), board.tick(time) + 1] {
      expect (board.home(asked) - board.edge_before(asked)).abs() <= 64
    }
  }

  expect trains(board.iter()) == times.sorted_indexes((a, b) => a < b)
  expect_sound(board)
}

test "a busy timetable has a knot at each of its minutes, even if it's only appended to" {
  pattern = each(Pattern.sorted_minutes, Pattern.daily_services)
  var rng = random.new(1), board = DepartureTable<Int>.new()
  times = List.filled_by(5000, n => pattern.time(n, edit rng))
  for train, time in times { board.add(time, train) }
  expect times.all(time => board.grid.quick_home(board.tick(time)) is not none)
}

test "a time with more departures than the grid's offsets can count is still exact" {
  set_time_limit(120s)
  var board = DepartureTable<Int>.new()
  for n in 0..2000 { board.add(minute(n), n) }
  crowd = List.filled_by(70_000, n => board.add(minute(1000), n))
  for n in 700..1300 { expect board.next_after(minute(n))?.train == n + 1 }
  for n in 1002..1300 { expect board.last_before(minute(n))?.train == n - 1 }
  expect board.last_before(minute(1001))?.id == crowd.last()
  expect board.at(minute(1000)).count() == 70_001
  for n in 0..70_000 {
    expect board.cancel(crowd[n * 11 % 70_000]) == n * 11 % 70_000
  }

  expect trains(board.iter()) == List.filled_by(2000, n => n)
  expect_sound(board)
}

test "answers are exact with a curve that was fitted to another timetable" (
  pattern: Pattern,
  other: Pattern,
  seed: u32,
) {
  var rng = random.new(seed), board = DepartureTable<Int>.new(), rows = List<Row>()
  for train in 0..500 {
    add_row(edit board, edit rows, pattern.time(train, edit rng), train)
  }

  board.misfit(other, board.curve.knots.size - 1, edit rng, repeats: 60)
  for _ in 0..50 { expect_cancel(edit board, rows.remove(rng.below(rows.size))) }
  expect_same_answers(board, rows, moments_to_ask(rows, edit rng))
}

test "adds are exact with a function that was fitted to another timetable" (
  pattern: Pattern,
  other: Pattern,
  later: Pattern,
  seed: u32,
) {
  var rng = random.new(seed), board = DepartureTable<Int>.new(), rows = List<Row>()
  for train in 0..300 {
    add_row(edit board, edit rows, pattern.time(train, edit rng), train)
  }

  for round in 1..=3 {
    board.misfit(other, try rng.choice([1, 30, 300, 1500]), edit rng)
    for train in round * 300..round * 300 + 150 {
      time = (if rng.chance(0.5) { pattern } else { later }).time(train % 400, edit rng)
      add_row(edit board, edit rows, time, train)
      if rng.chance(0.2) { expect_cancel(edit board, rows.remove(rng.below(rows.size))) }
    }

    expect_same_answers(board, rows, moments_to_ask(rows, edit rng))
  }
}
