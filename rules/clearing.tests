// What clearing a table does to it, to its copies and to its old ids.

import ../departures { DepartureTable, WrongTag, expect_sound }
import ../helpers/boards {
  Sleeper, bern_tag, clock, minute, morning_board, tagged, trains, zurich_tag,
}

test "clearing removes every departure, says how many there were, and keeps the tag" {
  var board = morning_board().0
  expect board.clear() == 5
  expect board.size == 0 and board.is_empty() and board.tag == zurich_tag
  expect board.next_after(clock(0, 0)) is none and board.last_before(clock(23, 0)) is none
  expect board.iter().count() == 0 and board.backward().count() == 0
  expect board.clear() == 0

  var unused = tagged(zurich_tag)
  expect unused.clear() == 0
}

test "clearing doesn't count a canceled train" {
  var (board, ids) = morning_board()
  expect board.cancel(ids["Basel"]) == "Basel"
  expect board.clear() == 4
}

test "a cleared table takes a new timetable" {
  var board = morning_board().0
  board.clear()
  sion = board.add(clock(9, 10), "Sion")
  olten = board.add(clock(9, 5), "Olten")
  biel = board.add(clock(9, 10), "Biel")
  expect trains(board.iter()) == ["Olten", "Sion", "Biel"]
  expect board.iter().map(found => found.id) == [olten, sion, biel]
  expect [olten, sion, biel].all(id => id.tag == zurich_tag)
  expect board.next_after(clock(8, 0))?.train == "Olten" and board.last_before(clock(9, 5)) is none
  expect trains(board.onward_from(sion)) == ["Biel"]
  expect board.cancel(sion) == "Sion"
  expect board.clear() == 2
}

test "clearing a table leaves its copy alone, and clearing the copy leaves the original" {
  var board = morning_board().0
  var draft = copy board
  board.clear()
  expect trains(draft.iter()) == ["Thun", "Chur", "Basel", "Lugano", "Zug"]
  board.add(clock(9, 10), "Sion")
  expect draft.clear() == 5
  expect trains(board.iter()) == ["Sion"]
}

test "a table of trains that can't be copied can be cleared" {
  var board = DepartureTable<Sleeper>.new()
  for n in 0..300 { board.add(minute(n * 37 % 50), Sleeper { berths: [n] }) }
  expect board.clear() == 300
  expect_sound(board)
}

test "an old timetable's id names no train of a later one, and is a bookmark before its time's" {
  var (board, ids) = morning_board()
  expect board.cancel(ids["Basel"]) == "Basel"
  for _ in 0..each(1, 2) { board.clear() }
  for (town, minutes) in [("Sion", 7), ("Biel", 7), ("Olten", 2), ("Brig", 7), ("Arosa", 30)] {
    board.add(clock(8, minutes), town)
  }

  for _, id in ids {
    expect board.get(id) is none
    expect board.cancel(id) is none
  }

  expect trains(board.iter()) == ["Olten", "Sion", "Biel", "Brig", "Arosa"]
  expect trains(board.onward_from(ids["Lugano"])) == ["Sion", "Biel", "Brig", "Arosa"]
  expect trains(board.back_from(ids["Lugano"])) == ["Olten"]
}

test "a cleared table still refuses another tag's bookmark, and takes its own old ones" {
  var (board, ids) = morning_board()
  var bern = tagged(bern_tag)
  geneva = bern.add(clock(8, 7), "Geneva")
  board.clear()
  expect board.onward_from(geneva) fails WrongTag { table_tag: 8_503_000, id_tag: 8_507_000 }
  expect board.back_from(geneva) fails WrongTag { table_tag: 8_503_000, id_tag: 8_507_000 }
  expect board.onward_from(ids["Basel"]).count() == 0 and board.back_from(ids["Basel"]).count() == 0
}
