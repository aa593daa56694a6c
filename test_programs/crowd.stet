// Pages through a million trains at one time, cancels them, and then asks across where they were.
// It panics at a wrong answer. test/crowd.sh runs it against the clock.

import departures { DepartureTable }
import ../bench/shared/reporting { check }
import ../bench/shared/times { clock }

const crowd_size = 1_000_000
const page_size = 10

// The crowd's trains are numbered from 1.
const early = 0
const late = crowd_size + 1

fn trains_paging_onward(board: DepartureTable<Int>) -> List<Int> {
  var trains = List<Int>(), scan = board.iter()
  while scan.next() is some(found) {
    trains.push(found.train)
    if trains.size % page_size == 0 { scan = board.onward_from(found.id) }
  }

  trains
}

fn trains_paging_back(board: DepartureTable<Int>) -> List<Int> {
  var trains = List<Int>(), scan = board.backward()
  while scan.next() is some(found) {
    trains.push(found.train)
    if trains.size % page_size == 0 { scan = board.back_from(found.id) }
  }

  trains
}

fn main() {
  var board = DepartureTable<Int>.new()
  board.add(clock(8, 0), early)
  crowd = List.filled_by(crowd_size, n => board.add(clock(8, 7), n + 1))
  board.add(clock(9, 0), late)

  in_order = List.filled_by(crowd_size + 2, train => train)
  check(trains_paging_onward(board) == in_order)
  check(trains_paging_back(board) == in_order.reversed())

  for n, id in crowd { check(board.cancel(id) == n + 1) }
  for id in crowd {
    check(board.last_before(clock(9, 0))?.train == early)
    check(board.onward_from(id).map(found => found.train) == [late])
    check(board.back_from(id).map(found => found.train) == [early])
  }
}
