// Where a refit leaves its gaps, and that it keeps every train.

import random
import ./helpers/boards { minute }
import ./helpers/plain_list { Row, add_row, expect_cancel, expect_same_answers, moments_to_ask }
import ./helpers/timetables { Pattern }

test "a refit shares its reserve evenly over time, and not among the departures" {
  is_falling = each(false, true)
  var board = DepartureTable<Int>.new(), rows = List<Row>()
  for train in 0..1000 { add_row(edit board, edit rows, minute(train / 10), train) }
  for train, time in [200, 300, 600, 1100, 1200] {
    add_row(edit board, edit rows, minute(time), train)
  }

  board.refit(board.whole(), 12_000, Forecast { early: 100, late: 1100, adds: 10_000, is_falling })
  slots = rows[999..].map(row => board.slot_of(row.id) else panic("it's in the table"))
  for n, minutes in [100, 100, 300, 500, 0] {
    expect 10 * minutes <= slots[n + 1] - slots[n] <= 11 * minutes + 2
  }

  // The gaps are where adds that rise or fall from the train at 300 will find them.
  (first, end) = (board.edge_before(300), board.edge_before(301))
  expect (first == slots[2]) == is_falling and (end == slots[2] + 1) != is_falling
  expect_same_answers(board, rows, [minute(99), minute(300)])
  expect_sound(board)
}

test "a reserve at any times keeps every train, and leaves a gap near each" (
  pattern: Pattern,
  other: Pattern,
  is_falling: Bool,
  seed: u32,
) {
  var rng = random.new(seed), board = DepartureTable<Int>.new(), rows = List<Row>()
  for train in 0..400 {
    add_row(edit board, edit rows, pattern.time(train, edit rng), train)
  }

  ticks = [pattern, other].map(chosen => board.tick(chosen.time(rng.below(800), edit rng)))
  (early, late) = (min(ticks[0], ticks[1]), max(ticks[0], ticks[1]))
  board.refit(board.whole(), 1000, Forecast { early, late, adds: rng.below(551), is_falling })
  for edge in 0..1000 { expect board.occupancy.nearest_gap(edge) is not none }
  expect_same_answers(board, rows, moments_to_ask(rows, edit rng))
  expect_sound(board)
}

// The forecast reaches past the last departure, which has to stay in the last slot.
test "a forecast that reaches the end of the array changes no train's time" {
  var board = DepartureTable<Int>.new(), rows = List<Row>()
  for train in 0..189 { add_row(edit board, edit rows, minute(10 * train), train) }
  for _ in 0..54 { expect_cancel(edit board, rows.remove(134)) }
  add_row(edit board, edit rows, minute(1875), 189)
  for _ in 0..remembered - 2 { _ = board.cancel(board.add(minute(495), 0)) }
  for train in [190, 191] { add_row(edit board, edit rows, minute(495), train) }
  expect_same_answers(board, rows, [minute(495), minute(1300)])
  expect_sound(board)
}
