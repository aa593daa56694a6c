// What the queries answer, in either direction.

import ../departures { DepartureTable, expect_sound }
import ../helpers/boards {
  clock, earliest, latest, micro, minute, morning_board, tagged, trains, zurich_tag,
}

test "departures come in time order, and equal times in the order they were added" {
  var board = DepartureTable<Text>.new()
  board.add(minute(20), "Zurich")
  board.add(minute(30), "Milan")
  board.add(minute(20), "Basel")
  board.add(minute(10), "Chur")
  expect trains(board.iter()) == ["Chur", "Zurich", "Basel", "Milan"]
  expect board.next_after(minute(10))?.train == "Zurich"
  expect board.next_after(minute(20))?.time == minute(30)
  expect board.next_after(minute(30)) is none
}

test "an empty table has no departures" {
  board = DepartureTable<Text>.new()
  expect board.is_empty() and board.iter().count() == 0 and board.next_after(earliest) is none
}

test "a range has its start and not its end" {
  var board = DepartureTable<Int>.new()
  for train, time in [10, 20, 20, 30] { board.add(minute(time), train) }
  expect trains(board.between(minute(10), minute(30))) == [0, 1, 2]
  expect trains(board.between(minute(20), minute(20))) == []
  expect trains(board.between(minute(30), minute(10))) == []
  expect trains(board.starting_at(minute(20))) == [1, 2, 3]
  expect trains(board.at(minute(20))) == [1, 2]
  expect trains(board.at(minute(20) - 1us)) == []
}

test "the previous train is strictly earlier, and the last that was added at its time" {
  (board, ids) = morning_board()
  expect board.last_before(clock(8, 2)) is none
  for moment in [clock(8, 2) + 1us, clock(8, 7)] {
    expect board.last_before(moment)?.train == "Thun"
  }

  for moment in [clock(8, 7) + 1us, clock(8, 7) + 30s, clock(8, 30)] {
    found = try board.last_before(moment)
    expect found.train == "Lugano" and found.time == clock(8, 7) and found.id == ids["Lugano"]
  }

  expect board.last_before(clock(23, 0))?.train == "Zug"
}

test "an empty table has nothing to look back at" {
  board = tagged(zurich_tag)
  expect board.backward().count() == 0 and board.backward_between(earliest, latest).count() == 0
  for moment in [earliest, clock(8, 7), latest] {
    expect board.last_before(moment) is none
    expect board.backward_at(moment).count() == 0 and board.backward_before(moment).count() == 0
  }
}

test "a backward scan gives the last added first among equal times, with the ids from adding" {
  (board, ids) = morning_board()
  scans = [
    (board.backward(), "Zug Lugano Basel Chur Thun"),
    (board.backward_at(clock(8, 7)), "Lugano Basel Chur"),
    (board.backward_between(clock(8, 7), clock(8, 30)), "Lugano Basel Chur"),
    (board.backward_between(clock(8, 30), clock(8, 7)), ""),
    (board.backward_between(clock(8, 7), clock(8, 7)), ""),
    (board.backward_before(clock(8, 30)), "Lugano Basel Chur Thun"),
  ]

  for (scan, towns) in scans {
    expect trains(scan).join(" ") == towns
    expect (copy scan).all(found => found.id == ids[found.train])
  }
}

test "a scan that has ended keeps giving none, in either direction" {
  board = morning_board().0
  var onward = board.at(clock(8, 7)), back = board.backward_at(clock(8, 7))
  for town in ["Chur", "Basel", "Lugano"] { expect onward.next()?.train == town }
  for town in ["Lugano", "Basel", "Chur"] { expect back.next()?.train == town }
  for _ in 0..3 {
    expect onward.next() is none
    expect back.next() is none
  }
}

test "the first and last moments can be used like any others" {
  var board = DepartureTable<Int>.new()
  for train in 0..400 {
    board.add(if train % 2 == 0 { latest } else { earliest }, train)
  }

  expect trains(board.iter())
    == List.filled_by(200, i => 2 * i + 1) + List.filled_by(200, i => 2 * i)
  expect board.next_after(earliest)?.train == 0 and board.next_after(latest) is none
  expect_sound(board)
}

test "the first and last moments can be looked back from" {
  var (board, ids) = morning_board()
  (first, last) = (board.add(earliest, "First"), board.add(latest, "Last"))
  expect board.onward_from(last).count() == 0 and board.back_from(first).count() == 0
  expect trains(board.back_from(ids["Basel"])) == ["Chur", "Thun", "First"]
  expect board.last_before(earliest) is none
  expect board.last_before(earliest + 1us)?.train == "First"
  expect board.last_before(latest)?.train == "Zug"
  expect trains(board.backward()) == ["Last", "Zug", "Lugano", "Basel", "Chur", "Thun", "First"]
}

test "a time between the stored ones keeps them all exact" {
  var board = DepartureTable<Int>.new()
  times = [minute(3), minute(-7), minute(3) + 30s, minute(2) + 1s, minute(3) - 1ms, micro(7)]
  ids = List.filled_by(times.size, train => board.add(times[train], train))
  expect board.iter().map(found => found.time) == times.sorted()
  for train, id in ids { expect board.get(id) == train }
  expect_sound(board)
}

test "times are exact on both sides of the start of 1970" {
  (late, midnight) = (minute(-1), minute(0))
  var board = DepartureTable<Text>.new()
  for (town, time) in [("Chur", late), ("Basel", midnight), ("Thun", late)] {
    board.add(time, town)
  }

  expect board.next_after(midnight - 1us)?.train == "Basel"
  expect board.last_before(midnight - 1us)?.train == "Thun"
  expect board.next_after(late - 1us)?.train == "Chur" and board.last_before(late - 1us) is none
  expect trains(board.between(late + 1us, midnight)) == []
  expect trains(board.between(late, midnight + 1us)) == ["Chur", "Thun", "Basel"]
}
