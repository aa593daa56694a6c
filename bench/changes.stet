// Adds and cancels that mustn't take much longer as a timetable grows. The script
// test/cheap_changes.py has `stet eval` count their work, which doesn't depend on the machine.

import departures { DepartureTable }

const per_minute = 8

fn minute(n: Int) -> Moment { Moment.from_seconds(60 * n) }

// Loads the last `calls` departures of a spring, when the autumn is already in the table.
pub fn finish_spring(count: Int, calls: Int) -> Bool {
  var board = DepartureTable<Int>.new()
  for n in 0..count / 2 { board.add(minute(n / per_minute), n) }
  for n in 0..count / 2 { board.add(minute(count + n / per_minute), n) }

  // The first add among the others makes the table grow, which isn't what's being counted.
  board.add(minute(count / 4 / per_minute), -1)
  for n in count / 2..count / 2 + calls { board.add(minute(n / per_minute), n) }
  board.size == count + 1 + calls
}
