import random

fn minute(n: Int) -> Moment { Moment.from_seconds(n * 60) }
fn micro(n: Int) -> Moment { Moment.checked_from_micros(n) else panic("not a Moment") }

const earliest = micro(-(1 << 59))
const latest = micro(1 << 59)

fn trains<T: Owned + Copy>(scan: Scan<T>) -> List<T> { (copy scan).map(found => copy found.train) }

// Checks all that the table's code takes for granted.
fn expect_sound<T: Owned>(board: DepartureTable<T>) {
  expect board.slots.is_sorted_by(slot => slot.id)
  expect board.slots.count(slot => slot.train is not none) == board.size
  expect board.slots.size == (board.curve.knots.size - 1) * 64
  for index, slot in board.slots {
    expect (board.occupancy.next_taken(index) == index) == (slot.train is not none)
    if index % 64 == 0 { expect board.curve.knots[index / 64] == slot.id.micros }
  }
}

test "departures come in time order, and equal times in the order they were added" {
  var board = DepartureTable<Text>.new()
  board.add(minute(20), "Zurich")
  board.add(minute(30), "Milan")
  board.add(minute(20), "Basel")
  board.add(minute(10), "Chur")
  expect trains(board.iter()) == ["Chur", "Zurich", "Basel", "Milan"]
  expect board.next_after(minute(10))?.train == "Zurich"
  expect board.next_after(minute(20))?.time == minute(30)
  expect board.next_after(minute(30)) is none
}

test "an empty table has no departures" {
  board = DepartureTable<Text>.new()
  expect board.is_empty() and board.iter().count() == 0 and board.next_after(earliest) is none
}

test "the first and last moments can be used like any others" {
  var board = DepartureTable<Int>.new()
  for train in 0..400 {
    board.add(if train % 2 == 0 { latest } else { earliest }, train)
  }

  expect trains(board.iter())
    == List.filled_by(200, i => 2 * i + 1) + List.filled_by(200, i => 2 * i)
  expect board.next_after(earliest)?.train == 0 and board.next_after(latest) is none
  expect_sound(board)
}

test "growing keeps every train, in the order of a stable sort" (seed: u32) {
  var rng = random.new(seed), board = DepartureTable<Int>.new()
  times = List.filled_by(500, _ => minute(rng.below(300)))
  for train, time in times { board.add(time, train) }
  expect trains(board.iter()) == times.sorted_indexes((a, b) => a < b)
  expect_sound(board)
}

test "a range has its start and not its end" {
  var board = DepartureTable<Int>.new()
  for train, time in [10, 20, 20, 30] { board.add(minute(time), train) }
  expect trains(board.between(minute(10), minute(30))) == [0, 1, 2]
  expect trains(board.between(minute(20), minute(20))) == []
  expect trains(board.between(minute(30), minute(10))) == []
  expect trains(board.starting_at(minute(20))) == [1, 2, 3]
  expect trains(board.at(minute(20))) == [1, 2]
  expect trains(board.at(minute(20) - 1us)) == []
}

test "a canceled id doesn't name the train that takes its place" {
  var board = DepartureTable<Text>.new()
  canceled = board.add(minute(5), "Chur")
  expect board.cancel(canceled) == "Chur"
  again = board.add(minute(5), "Chur")
  expect board.cancel(canceled) is none and board.get(canceled) is none
  expect board.get(again) == "Chur" and board.size == 1
}

test "a train can be changed in place" {
  var board = DepartureTable<Text>.new()
  id = board.add(minute(5), "Chur")
  if edit board.get(id) is some(train) { train.add(", platform 4") }
  expect trains(board.iter()) == ["Chur, platform 4"]
}

unique type Sleeper { berths: List<Int> }

test "trains that can't be copied survive growing and shrinking" {
  var board = DepartureTable<Sleeper>.new()
  ids = List.filled_by(2000, n => board.add(minute(n * 37 % 500), Sleeper { berths: [n] }))
  for n, id in ids {
    expect board.cancel(id) is some(train) and train.berths == [n]
  }

  expect board.is_empty() and board.slots.size <= 256
  expect_sound(board)
}
