// Adds and cancels that mustn't take much longer as a timetable grows. The script
// test/cheap_changes.py has `stet eval` count their work, which doesn't depend on the machine.

import departures { DepartureId, DepartureTable }
import ../bench/shared/times { minute }

const per_minute = 8

// Loads the last `calls` departures of a spring, when the autumn is already in the table.
pub fn finish_spring(count: Int, calls: Int) -> Bool {
  var board = DepartureTable<Int>.new()
  for n in 0..count / 2 { board.add(minute(n / per_minute), n) }
  for n in 0..count / 2 { board.add(minute(count + n / per_minute), n) }

  // The first add among the others makes the table grow, which isn't what's being counted.
  board.add(minute(count / 4 / per_minute), -1)
  for n in count / 2..count / 2 + calls { board.add(minute(n / per_minute), n) }
  board.size == count + 1 + calls
}

// Where the changes land. The timetable has two seasons, and the line is closed after each.
pub type Place = start | mid_season | closing | reopening | closing_and_reopening | end

pub type Order = rising | falling | one_time | scattered

// Whether each new departure stays, or is canceled at once or a while later.
pub type Stay = kept | canceled | rolling

// Returns the minute of a place's nth change, if a season starts every `period` minutes.
fn Place.minute(self, n: Int, season: Int, period: Int) -> Int {
  match self {
    :start => -reach
    :mid_season => season / 2
    :closing => season + reach
    :reopening => period - reach
    :closing_and_reopening => if n % 2 == 0 { season + reach } else { period - reach }
    :end => period + season + reach
  }
}

// The changes stay within this many minutes of their place.
const reach = 500

fn Order.minutes_away(self, n: Int) -> Int {
  match self {
    :rising => n / per_minute % reach
    :falling => -(n / per_minute % reach)
    :one_time => 0
    :scattered => n * 7919 % reach
  }
}

// Builds a table of `count` departures, and makes `calls` adds at one place.
pub fn Place.change(self, order: Order, stay: Stay, count: Int, calls: Int) -> Bool {
  (season, period) = (count / 2 / per_minute, count)
  var board = DepartureTable<Int>.new()
  for start in [0, period] {
    for n in 0..count / 2 { board.add(minute(start + n / per_minute), n) }
  }

  // The table grows, and then has a departure far beyond the rest for a moment.
  for time in [season / 4, 2 * period] { _ = board.cancel(board.add(minute(time), -1)) }

  var ids = List<DepartureId>()
  for n in 0..calls {
    ids.push(board.add(minute(@minute(n, season, period) + order.minutes_away(n)), n))
    ended = match stay {
      :kept => continue
      :canceled => n
      :rolling => n - 300
    }

    if ended >= 0 and board.cancel(ids[ended]) != ended { return false }
  }

  true
}
