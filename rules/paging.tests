// Going on from an id, a page at a time.

import random
import ../departures { DepartureId, DepartureTable, WrongTag }
import ../helpers/boards { bern_tag, clock, earliest, morning_board, tagged, trains }
import ../helpers/timetables { Pattern }

type Direction = onward | back

// Returns up to `size` ids from the bookmark on, or from the table's end if there's no bookmark.
fn Direction.page<T: Owned>(
  self,
  board: DepartureTable<T>,
  bookmark: DepartureId?,
  size: Int,
) -> List<DepartureId> {
  var ids = List<DepartureId>()
  match self {
    :onward => {
      var scan = if bookmark is some(id) { board.onward_from(id) } else { board.iter() }
      while ids.size < size and scan.next() is some(found) { ids.push(found.id) }
    }
    :back => {
      var scan = if bookmark is some(id) { board.back_from(id) } else { board.backward() }
      while ids.size < size and scan.next() is some(found) { ids.push(found.id) }
    }
  }

  ids
}

test "pages of two give each train once, in either direction" {
  (board, ids) = morning_board()
  (direction, pages) = each(
    (Direction.onward, ["Thun Chur", "Basel Lugano", "Zug", ""]),
    (Direction.back, ["Zug Lugano", "Basel Chur", "Thun", ""]),
  )
  var bookmark: DepartureId? = none
  for towns in pages {
    page = direction.page(board, bookmark, 2)
    expect page == towns.words().map(town => ids[town])
    bookmark = page.last()
  }
}

test "a bookmark keeps its place after its train is canceled, or every train" {
  var (board, ids) = morning_board()
  basel = ids["Basel"]
  expect board.cancel(basel) == "Basel"
  board.add(clock(8, 7), "Sion")
  board.add(clock(8, 5), "Olten")
  expect trains(board.onward_from(basel)) == ["Lugano", "Sion", "Zug"]
  expect trains(board.back_from(basel)) == ["Chur", "Olten", "Thun"]

  for id in board.iter().map(found => found.id) { _ = board.cancel(id) }
  expect board.onward_from(basel).count() == 0 and board.back_from(basel).count() == 0
  board.add(clock(8, 7), "Biel")
  expect trains(board.onward_from(basel)) == ["Biel"] and board.back_from(basel).count() == 0
}

test "a canceled train's bookmark keeps its place through a finer step and wider slots" {
  var (board, ids) = morning_board()
  basel = ids["Basel"]
  expect board.cancel(basel) == "Basel"
  board.add(clock(8, 7) + 1us, "Sion")
  board.add(earliest, "First")
  expect trains(board.onward_from(basel)) == ["Lugano", "Sion", "Zug"]
  expect trains(board.back_from(basel)) == ["Chur", "Thun", "First"]
  expect trains(board.at(clock(8, 7))) == ["Chur", "Lugano"] and board.get(basel) is none
}

test "a bookmark with a different tag is refused, which isn't the same as no more trains" {
  (board, ids) = morning_board()
  var bern = tagged(bern_tag)
  geneva = bern.add(clock(8, 7), "Geneva")
  expect board.onward_from(geneva) fails WrongTag { table_tag: 8_503_000, id_tag: 8_507_000 }
  expect board.back_from(geneva) fails WrongTag { table_tag: 8_503_000, id_tag: 8_507_000 }
  expect board.onward_from(ids["Zug"]).count() == 0
}

test "a bookmark from a copy has a place, even between two of the table's ticks" {
  board = morning_board().0
  var draft = copy board
  arosa = draft.add(clock(8, 7) + 30s, "Arosa")
  expect trains(board.onward_from(arosa)) == ["Zug"]
  expect trains(board.back_from(arosa)) == ["Lugano", "Basel", "Chur", "Thun"]
}

test "a rescheduled train can be on two pages" {
  var (board, ids) = morning_board()
  board.add(clock(8, 45), try board.cancel(ids["Thun"]))
  expect trains(board.onward_from(ids["Chur"])) == ["Basel", "Lugano", "Zug", "Thun"]
}

test "paging repeats nothing and skips nothing that stays, whatever changes between pages" (
  direction: Direction,
  pattern: Pattern,
  later: Pattern,
  seed: u32,
) {
  var rng = random.new(seed), board = DepartureTable<Int>.new()
  var ids = List.filled_by(300, n => board.add(pattern.time(n, edit rng), n))
  at_start = copy ids
  var seen = direction.page(board, none, 10)
  while seen.last() is some(bookmark) {
    if rng.chance(0.5) { _ = board.cancel(bookmark) }
    for _ in 0..rng.below(8) { _ = board.cancel(try rng.choice(ids)) }
    for time in [bookmark.time(), later.time(ids.size, edit rng)] {
      if rng.chance(0.7) { ids.push(board.add(time, ids.size)) }
    }

    page = direction.page(board, bookmark, 1 + rng.below(20))
    if page.is_empty() { break }
    expect page.all(id => board.get(id) is not none)
    seen.extend(page)
  }

  expect Set.of(seen).size == seen.size
  expect (if direction is :onward { seen } else { seen.reversed() }).is_sorted()
  expect at_start.all(id => board.get(id) is none or seen.has(id))
}
