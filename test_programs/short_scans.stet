// Calls that mustn't take much longer as a rush hour or a canceled stretch grows. The script
// test/short_scans.py has `stet eval` count their work, which doesn't depend on the machine.

import departures { DepartureId, DepartureTable }
import ../bench/shared/times { minute }

pub type Call =
  | next_after_cancellations
  | scan_over_cancellations
  | cancel_again
  | next_in_rush_hour
  | next_after_crowded_time
  | first_at_crowded_time
  | cancel_at_crowded_time
  | previous_before_cancellations
  | scan_back_over_cancellations
  | onward_from_canceled
  | back_from_canceled
  | previous_in_rush_hour
  | onward_in_rush_hour
  | back_in_rush_hour
  | previous_before_crowded_time
  | last_at_crowded_time
  | onward_in_crowded_time
  | back_in_crowded_time

// A departure each minute, with a disturbance a third of the way through. `ids` are those of the
// trains that it canceled or added, and trains `before` and `before + 1` are on each side of it.
type Timetable { board: DepartureTable<Int>, before: Int, ids: List<DepartureId> }

// The stretch is too short to make the table shrink, which would close it up.
fn with_cancellations(count: Int) -> Timetable {
  (before, canceled) = (count / 3, count * 3 / 10)
  var board = DepartureTable<Int>.new()
  for n in 0..=before { board.add(minute(n), n) }
  ids = List.filled_by(canceled, n => board.add(minute(before + 1 + n), -1))
  for n in before + 1..count - canceled { board.add(minute(n + canceled), n) }
  for id in ids { _ = board.cancel(id) }
  Timetable { board, before, ids }
}

// Half of the departures are in one minute, and `step` apart.
fn with_crowd(count: Int, step: Duration) -> Timetable {
  before = count / 6
  var board = DepartureTable<Int>.new()
  for n in 0..count / 2 { board.add(minute(n), n) }
  ids = List.filled_by(count / 2, n => board.add(minute(before) + 1s + step * n, n))
  Timetable { board, before, ids }
}

fn Call.timetable(self, count: Int) -> Timetable {
  match self {
    :next_after_cancellations | :scan_over_cancellations | :cancel_again =>
      with_cancellations(count)
    :previous_before_cancellations | :scan_back_over_cancellations => with_cancellations(count)
    :onward_from_canceled | :back_from_canceled => with_cancellations(count)
    :next_in_rush_hour | :previous_in_rush_hour | :onward_in_rush_hour | :back_in_rush_hour =>
      with_crowd(count, 7us)
    :next_after_crowded_time | :first_at_crowded_time | :cancel_at_crowded_time =>
      with_crowd(count, 0s)
    :previous_before_crowded_time | :last_at_crowded_time => with_crowd(count, 0s)
    :onward_in_crowded_time | :back_in_crowded_time => with_crowd(count, 0s)
  }
}

// Makes the call about the disturbance's nth train, and returns true if its answer is right.
fn Call.is_right(self, edit timetable: Timetable, n: Int) -> Bool {
  (id, before) = (timetable.ids[n], timetable.before)
  edit board = timetable.board
  match self {
    :next_after_cancellations | :next_after_crowded_time =>
      board.next_after(id.time())?.train == before + 1
    :scan_over_cancellations => board.starting_at(id.time()).first()?.train == before + 1
    :cancel_again => board.cancel(id) is none
    :next_in_rush_hour => board.next_after(id.time() - 1us)?.train == n
    :first_at_crowded_time => board.at(id.time()).first()?.train == 0
    :cancel_at_crowded_time => board.cancel(id) == n
    :previous_before_cancellations | :previous_before_crowded_time =>
      board.last_before(id.time())?.train == before
    :scan_back_over_cancellations => board.backward_before(id.time()).first()?.train == before
    :onward_from_canceled => board.onward_from(id).first()?.train == before + 1
    :back_from_canceled => board.back_from(id).first()?.train == before
    :previous_in_rush_hour => board.last_before(id.time() + 1us)?.train == n
    :last_at_crowded_time => board.backward_at(id.time()).first()?.id == timetable.ids.last()
    :onward_in_rush_hour | :onward_in_crowded_time => board.onward_from(id).first()?.train == n + 1
    :back_in_rush_hour | :back_in_crowded_time => board.back_from(id).first()?.train
      == if n == 0 { before } else { n - 1 }
  }
}

// Builds a table of `count` departures, and makes up to 100 calls all through its disturbance.
pub fn Call.make(self, count: Int, calls: Int) -> Bool {
  var timetable = @timetable(count)
  for call in 0..calls {
    if not @is_right(edit timetable, call * timetable.ids.size / 100) { return false }
  }

  true
}
