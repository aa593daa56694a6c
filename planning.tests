// When the array grows and shrinks, and how much of it is refitted.

import random
import ./helpers/boards { Sleeper, any_time_on, minute }
import ./helpers/timetables { Pattern }

test "an add that finds no gap grows the array if it's over 88% full, and not otherwise" {
  load = each(87, 89)
  var board = DepartureTable<Int>.new()
  ids = List.filled_by(10_000, n => board.add(minute(n), n))
  for id in ids[1000..1000 + (100 - load) * 100] { _ = board.cancel(id) }
  before = board.slots.size()
  board.add(minute(900), -1)
  expect (board.slots.size() > before) == (load > 88)
  expect_sound(board)
}

test "the array is never much under two thirds full, as departures come and go" {
  pattern = each(Pattern.all)
  var rng = random.new(1), board = DepartureTable<Int>.new(), ids = List<DepartureId>()
  for train in 0..4000 {
    ids.push(board.add(pattern.time(train, edit rng), train))
    expect (board.size + 64) * 100 >= board.slots.size() * 66
  }

  rng.shuffle(edit ids)
  for id in ids {
    _ = board.cancel(id)
    expect (board.size + 64) * 100 >= board.slots.size() * 66
  }
}

test "trains that can't be copied survive growing and shrinking" {
  var board = DepartureTable<Sleeper>.new()
  ids = List.filled_by(2000, n => board.add(minute(n * 37 % 500), Sleeper { berths: [n] }))
  for n, id in ids {
    expect board.cancel(id) is some(train) and train.berths == [n]
  }

  expect board.is_empty() and board.slots.size() <= 256
  expect_sound(board)
}

test "a new last day gets its room at the end, and moves no earlier day" {
  var rng = random.new(1), board = DepartureTable<Int>.new()
  ids = List.filled_by(8000, n => board.add(minute(n / 4), n))
  slots_before = ids[..7800].map(id => board.slot_of(id))
  for n in 0..300 { board.add(minute(2000 + rng.below(75)), n) }
  expect ids[..7800].map(id => board.slot_of(id)) == slots_before
  expect_sound(board)
}

test "days that are entered ahead of a short last season move no earlier season" {
  var rng = random.new(1), board = DepartureTable<Int>.new()
  ids = List.filled_by(20_000, n => board.add(minute(n / 4 - 5000), n))
  for n in 0..600 { board.add(minute(240 * n), n) }
  slots_before = ids[..15_000].map(id => board.slot_of(id))
  for n in 0..3000 { board.add(any_time_on(n / 100, edit rng), n) }
  expect ids[..15_000].map(id => board.slot_of(id)) == slots_before
  expect (board.size + 64) * 100 >= board.slots.size() * 66
  expect_sound(board)
}

test "a rush hour steepens the curve there, and moves nothing that's far away" {
  var board = DepartureTable<Int>.new()
  ids = List.filled_by(4000, n => board.add(minute(n), n))
  board.refit(board.whole(), slots_for(board.size, grown_load), none)
  far_away = ids[..1000] + ids[3000..]
  slots_before = far_away.map(id => board.slot_of(id))

  for n in 0..300 { board.add(minute(2000) + 100ms * (n * 7 % 300), 4000 + n) }
  expect board.home(board.tick(minute(2001))) - board.home(board.tick(minute(2000))) > 250
  expect far_away.map(id => board.slot_of(id)) == slots_before
  expect_sound(board)
}
