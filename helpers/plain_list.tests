// The plain model that a table is compared with. It's a list of rows in the order of adding, which
// is sorted stably when it's asked. It shares no code with the table, and only makes its public
// calls.

import random
import ../departures { Departure, DepartureId, DepartureTable }
import ./boards { earliest, latest, minute }

pub data Row { id: DepartureId, time: Moment, train: Int }

pub fn add_row(edit board: DepartureTable<Int>, edit rows: List<Row>, time: Moment, train: Int) {
  rows.push(Row { id: board.add(time, train), time, train })
}

pub fn expect_cancel(edit board: DepartureTable<Int>, row: Row) {
  expect board.cancel(row.id) == row.train
  expect board.cancel(row.id) is none
}

// Returns a table with a train every four hours for 60 days, and 2,000 more on the last of them.
pub fn thin_board(step: Duration) -> (DepartureTable<Int>, List<Row>) {
  var board = DepartureTable<Int>.new(), rows = List<Row>()
  for n in 0..360 { add_row(edit board, edit rows, minute(240 * n), rows.size) }
  for n in 0..2000 {
    add_row(edit board, edit rows, minute(59 * 1440) + step * n, rows.size)
  }

  (board, rows)
}

fn row_of(found: Departure<Int>) -> Row {
  Row { id: found.id, time: found.time, train: found.train }
}

pub fn rows_of<S: Iterator of Departure<Int>>(take scan: S) -> List<Row> {
  (take scan).map(found => row_of(found))
}

pub fn moments_to_ask(rows: [Row], edit rng: random.Rng) -> List<Moment> {
  var moments: List<Moment> = [earliest, latest]
  for _ in 0..3 {
    if rng.choice(rows) is some(row) { moments.extend([row.time - 1us, row.time, row.time + 1us]) }
  }

  moments
}

pub fn expect_same_answers(board: DepartureTable<Int>, added: [Row], moments: [Moment]) {
  rows = added.sorted_by(row => row.time)
  expect board.size == rows.size and rows_of(board.iter()) == rows
  backward = rows.reversed()
  expect rows_of(board.backward()) == backward
  expect rows.all(row => board.get(row.id) == row.train and row.id.tag == board.tag)
  for index, moment in moments {
    end = moments[(index + 4) % moments.size]
    expect board.next_after(moment).map(found => row_of(found))
      == rows.first_where(row => row.time > moment)
    expect board.last_before(moment).map(found => row_of(found))
      == rows.last_where(row => row.time < moment)
    expect rows_of(board.at(moment)) == rows.filter(row => row.time == moment)
    expect rows_of(board.starting_at(moment)) == rows.filter(row => row.time >= moment)
    expect rows_of(board.between(moment, end)) == rows.filter(row => moment <= row.time < end)
    expect rows_of(board.backward_at(moment)) == backward.filter(row => row.time == moment)
    expect rows_of(board.backward_before(moment)) == backward.filter(row => row.time < moment)
    expect rows_of(board.backward_between(moment, end))
      == backward.filter(row => moment <= row.time < end)
    if rows.last_where(row => row.time <= moment) is some(row) {
      expect_same_place(board, rows, row.id)
    }
  }

  if added.get(added.size / 2) is some(row) { expect_same_place(board, rows, row.id) }
}

pub fn expect_same_place(board: DepartureTable<Int>, sorted: [Row], bookmark: DepartureId) {
  expect rows_of(board.onward_from(bookmark)) == sorted.filter(row => row.id > bookmark)
  expect rows_of(board.back_from(bookmark)) == sorted.filter(row => row.id < bookmark).reversed()
}
