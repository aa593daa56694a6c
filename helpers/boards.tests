// The times and small boards that the tests share.

import random
import ../departures { Departure, DepartureId, DepartureTable }

pub fn minute(n: Int) -> Moment { Moment.from_seconds(n * 60) }
pub fn micro(n: Int) -> Moment { Moment.checked_from_micros(n) else panic("not a Moment") }

pub fn clock(hours: Int, minutes: Int) -> Moment { minute(30_000_960 + hours * 60 + minutes) }

pub const earliest = micro(-(1 << 59))
pub const latest = micro(1 << 59)

pub const zurich_tag = 8_503_000
pub const bern_tag = 8_507_000

// A train that can't be copied.
pub unique type Sleeper { pub berths: List<Int> }

pub fn tagged(tag: Int) -> DepartureTable<Text> { DepartureTable.new(tag) }

// Returns Zurich's morning board, and the id that each of its trains got.
pub fn morning_board() -> (DepartureTable<Text>, Map<Text, DepartureId>) {
  var board = tagged(zurich_tag), ids = Map<Text, DepartureId>()
  for (town, minutes) in [("Chur", 7), ("Basel", 7), ("Thun", 2), ("Lugano", 7), ("Zug", 30)] {
    ids[town] = board.add(clock(8, minutes), town)
  }

  (board, ids)
}

pub fn any_time_on(day: Int, edit rng: random.Rng) -> Moment {
  minute(day * 1440 + 300 + rng.below(1140))
}

// A scan can go in either direction.
pub fn trains<T: Owned + Copy, S: Iterator of Departure<T>>(take scan: S) -> List<T> {
  (take scan).map(found => copy found.train)
}
