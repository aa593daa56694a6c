// Keeps tables after most of their departures are canceled, so that test/memory_returns.py can
// measure what they hold on to.
//
// Its arguments are `narrow` or `wide`, the number of tables, and the departures for each.

import departures { DepartureTable }

const kept = 1000

// Four departures to a minute fit in narrow slots. Times that are 10,001 microseconds apart widen
// them after about 215,000 departures.
pub type Width = narrow | wide

fn Width.time(self, n: Int) -> Moment {
  match self {
    :narrow => Moment.from_seconds(60 * (n / 4))
    :wide => Moment.from_seconds(0) + 10_001us * n
  }
}

// Adds `count` departures in time order, and cancels all but the last few.
fn Width.mostly_canceled(self, count: Int) -> DepartureTable<Int> {
  var board = DepartureTable<Int>.new()
  ids = List.filled_by(count, n => board.add(@time(n), n))
  for id in ids[..count - kept] { _ = board.cancel(id) }
  board
}

// Makes tables one after another, and returns true if each then lists its last departures.
pub fn Width.keep_tables(self, table_count: Int, count: Int) -> Bool {
  boards = List.filled_by(table_count, _ => @mostly_canceled(count))
  last = List.filled_by(kept, n => (@time(count - kept + n), count - kept + n))
  boards.all(board => board.iter().map(found => (found.time, copy found.train)) == last)
}

fn parse_arguments() -> (Width, Int, Int)? {
  [width, table_count, count] = Env.args() else return none
  (try Width.from_name("{width}"), try table_count.to_int(), try count.to_int())
}

fn main() -> u8 {
  if parse_arguments() is some((width, table_count, count)) and table_count > 0 and count >= kept {
    return if width.keep_tables(table_count, count) { 0 } else { 1 }
  }

  Log.line("usage: memory_returns narrow|wide TABLES DEPARTURES")
  2
}
