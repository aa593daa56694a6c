// What adding, canceling, editing and copying do.

import random
import ../departures { DepartureTable, expect_sound }
import ../helpers/boards { any_time_on, clock, minute, morning_board, trains }
import ../helpers/plain_list {
  Row, add_row, expect_cancel, expect_same_answers, moments_to_ask, thin_board,
}
import ../helpers/timetables { Pattern }

fn enter_days(edit board: DepartureTable<Text>, first: Int, end: Int) {
  for day in first..end {
    for n in 0..500 {
      board.add(minute(day * 1440 + 300 + 7 * n % 1140), "{day}/{n}")
    }
  }
}

test "growing keeps every train, in the order of a stable sort" (seed: u32) {
  var rng = random.new(seed), board = DepartureTable<Int>.new()
  times = List.filled_by(500, _ => minute(rng.below(300)))
  for train, time in times { board.add(time, train) }
  expect trains(board.iter()) == times.sorted_indexes((a, b) => a < b)
  expect_sound(board)
}

test "a canceled id doesn't name the train that takes its place" {
  var board = DepartureTable<Text>.new()
  canceled = board.add(minute(5), "Chur")
  expect board.cancel(canceled) == "Chur"
  again = board.add(minute(5), "Chur")
  expect board.cancel(canceled) is none and board.get(canceled) is none
  expect board.get(again) == "Chur" and board.size == 1
}

test "an id is never given twice, and later ones at a time are greater" (
  pattern: Pattern,
  seed: u32,
) {
  var rng = random.new(seed), board = DepartureTable<Int>.new(), rows = List<Row>()
  for train in 0..300 {
    add_row(edit board, edit rows, pattern.time(train, edit rng), train)
    if rng.chance(0.5) { _ = board.cancel(rows[train].id) }
  }

  rows.sort_by(row => row.time)
  expect rows.all(row => row.id.time() == row.time)
  for index in 1..rows.size { expect rows[index - 1].id < rows[index].id }
}

test "a train that's none is told apart from no train" {
  var board = DepartureTable<Int?>.new()
  id = board.add(clock(8, 7), none)
  expect board.size == 1 and board.next_after(clock(8, 0))?.id == id
  expect board.get(id) is some(none)
  expect board.cancel(id) is some(none)
  expect board.cancel(id) is none
  expect board.is_empty()
}

test "a train can be changed in place" {
  var board = DepartureTable<Text>.new()
  id = board.add(minute(5), "Chur")
  if edit board.get(id) is some(train) { train.add(", platform 4") }
  expect trains(board.iter()) == ["Chur, platform 4"]
}

test "changing a train in place changes no other" {
  pattern = each(Pattern.all)
  var rng = random.new(1), board = DepartureTable<Int>.new(), rows = List<Row>()
  for train in 0..300 {
    add_row(edit board, edit rows, pattern.time(train, edit rng), train)
  }

  for index in 0..rows.size by 3 {
    if edit board.get(rows[index].id) is some(train) { train += 1000 }
    rows[index].train += 1000
  }

  expect_same_answers(board, rows, moments_to_ask(rows, edit rng))
}

test "a change in place shows in every answer, and not in a copy" {
  var (board, ids) = morning_board()
  draft = copy board
  chur = ids["Chur"]
  if edit board.get(chur) is some(train) { train = "Chur, platform 4" }
  next = try board.next_after(clock(8, 2))
  expect next.train == "Chur, platform 4" and next.id == chur
  expect trains(board.back_from(ids["Basel"])) == ["Chur, platform 4", "Thun"]
  expect board.cancel(chur) == "Chur, platform 4"
  expect draft.get(chur) == "Chur"
}

test "a copy that's made while days are being entered goes on by itself" {
  var board = DepartureTable<Text>.new()
  for n in 0..60 * 6 { board.add(minute(240 * n), "thin {n}") }
  enter_days(edit board, 10, 20)
  var draft = copy board
  noon = minute(20 * 1440 + 12 * 60)
  extra = draft.add(noon + 30s, "Extra")
  enter_days(edit board, 20, 30)
  enter_days(edit draft, 20, 30)
  expect board.size == 10_360 and draft.size == 10_361
  expect draft.next_after(noon)?.train == "Extra"
  expect draft.cancel(extra) == "Extra"
  expect draft.iter().map(found => found.time) == board.iter().map(found => found.time)
  expect trains(draft.iter()) == trains(board.iter())
}

// This is bench/year.stet's load, with ten days of four hours each.
test "it agrees with a plain list through a planner's small year" (seed: u32) {
  var rng = random.new(seed), board = DepartureTable<Int>.new(), rows = List<Row>()
  services = List.filled_by(150, n => if n % 2 == 0 { 60 + rng.below(8) } else { rng.below(200) })
  for train, after_midnight in services {
    for day in 0..10 {
      add_row(edit board, edit rows, minute(day * 240 + after_midnight), train)
    }
  }

  for _ in 0..300 {
    row = rows.remove(rng.below(rows.size))
    expect_cancel(edit board, row)
    add_row(edit board, edit rows, row.time + 1m * rng.below(31), row.train)
  }

  for day in 10..20 {
    expect_same_answers(board, rows, moments_to_ask(rows, edit rng))
    cutoff = minute((day - 9) * 240)
    for row in rows.filter(row => row.time < cutoff) { expect_cancel(edit board, row) }
    rows.retain(row => row.time >= cutoff)
    for train, after_midnight in services {
      add_row(edit board, edit rows, minute(day * 240 + after_midnight), train)
    }
  }

  expect_sound(board)
}

test "it agrees with a plain list while a thin stretch is filled in" (has_strays: Bool, seed: u32) {
  var rng = random.new(seed)
  var (board, rows) = thin_board(try rng.choice([1m, 1s, 1us]))
  for _ in 0..3 {
    (first, direction, daily) = (rng.below(60), rng.below(3) - 1, 1 + rng.below(200))
    var times = List.filled_by(600, n => any_time_on(first + direction * (n / daily), edit rng))
    if rng.chance(0.3) { times.sort_by(time => direction * time.micros()) }
    for time in times {
      add_row(edit board, edit rows, time, rows.size)
      if has_strays and rng.chance(0.02) {
        add_row(edit board, edit rows, Pattern.ends_of_time.time(0, edit rng), -1)
      }

      if rng.chance(0.05) { expect_cancel(edit board, rows.remove(rng.below(rows.size))) }
    }
  }

  expect_same_answers(board, rows, moments_to_ask(rows, edit rng))
  expect_sound(board)
}
