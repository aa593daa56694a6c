// Reissues a station's timetable. It panics at a wrong answer, and test/reissues.py measures it.
//
// Given a `Past`, it clears a table that has held that, and loads a year into it. Given `often`, it
// clears one table 100,000 times.

import departures { DepartureTable }
import random
import ../bench/shared/reporting { check }
import ../bench/shared/times { clock }

const tag = 8_503_000
const service_count = 8000
const day_count = 365

// What the table held before. `crowd` is more trains at one time than a narrow slot can number.
pub type Past = unused | strays | year | year_and_stray | crowd

fn micro(n: Int) -> Moment { Moment.checked_from_micros(n) else panic("not a Moment") }

fn add_morning(edit board: DepartureTable<u32>) {
  for train, minutes in [7, 7, 2, 7, 30] { board.add(clock(8, minutes), u32(train)) }
}

// Adds 8,000 trains a day on whole minutes, one service at a time.
fn add_days(edit board: DepartureTable<u32>, days: Int) {
  var rng = random.new(1)
  for train in 0..service_count {
    first = clock(5, rng.below(19 * 60))
    for day in 0..days { board.add(first + 24h * day, u32(train)) }
  }
}

// Returns how many departures it added.
fn Past.add_to(self, edit board: DepartureTable<u32>) -> Int {
  match self {
    :unused => 0
    :strays => {
      add_morning(edit board)
      for time in [micro(-(1 << 59)), micro(1 << 59), clock(8, 7) + 1us] { board.add(time, 0) }
      8
    }
    :year => {
      add_days(edit board, day_count)
      service_count * day_count
    }
    :year_and_stray => {
      board.add(clock(8, 7) + 1us, 0)
      add_days(edit board, day_count)
      service_count * day_count + 1
    }
    :crowd => {
      for _ in 0..1 << 24 { board.add(clock(8, 7), 0) }
      1 << 24
    }
  }
}

// Clears a table that has held this, and loads `days` into it. An unused table isn't cleared.
fn Past.reissued(self, days: Int) -> DepartureTable<u32> {
  var board = DepartureTable<u32>.new(tag)
  count = @add_to(edit board)
  old_id = board.iter().first()?.id
  if self is not :unused { check(board.clear() == count) }
  add_days(edit board, days)
  if old_id is some(id) { check(board.get(id) is none) }
  board
}

// Makes tables one after another, and returns a checksum of all their times and trains.
pub fn Past.keep_tables(self, table_count: Int, days: Int) -> u64 {
  var sum = u64(0)
  for board in List.filled_by(table_count, _ => @reissued(days)) {
    for found in board.iter() {
      sum = (sum ^ u64.wrap(found.time.micros()) ^ u64(found.train)) *% 0x100_0000_01b3
    }
  }

  sum
}

fn clear_often() {
  var board = DepartureTable<u32>.new(tag)
  for _ in 0..100_000 {
    add_morning(edit board)
    check(board.clear() == 5)
  }

  for n in 0..1_000_000 { board.add(clock(0, n), u32(n)) }
  check(board.clear() == 1_000_000)
}

fn main() -> u8 {
  if Env.args() is [arg] {
    if "{arg}" == "often" {
      clear_often()
      return 0
    }

    if Past.from_name("{arg}") is some(past) {
      Console.print("checksum {past.keep_tables(1, day_count).hex(16)}")
      return 0
    }
  }

  Log.line("usage: reissues often|unused|strays|year|year_and_stray|crowd")
  2
}
