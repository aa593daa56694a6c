// The table's hash: a rising, piecewise-linear function from a time to its home slot.
//
// Every piece covers the same number of slots, and runs from the time at one knot to the time at
// the next. So knots crowd together where departures do, and the function is steep in a rush hour.

import ./scale { Tick, end_of_time }
import ./search { boundary_near }

// A piece has one word of the occupancy bitmap, so this can't be changed alone.
pub const piece_size = 64

// Piece i runs from `knots[i]` to `knots[i + 1]`. Changes are counted from when the directory was
// built.
pub type Curve {
  pub readonly knots: List<Tick>,
  directory: Directory = Directory {},
  knot_changes: Int = 0,
} where knots.size >= 2

// Guesses a time's piece in one step. It cuts time into buckets of `1 << shift` microseconds from
// `origin`, and has the piece that was at the middle of each when it was built.
type Directory { origin: Tick = 0, shift: Int = 0, pieces: List<Int> = [0] } where pieces.size >= 1

fn Directory.of(starts: [Tick]) -> Directory {
  // The ends are left out, so that a few far-off times don't make every bucket wide.
  margin = starts.size / 64
  origin = starts[margin]
  span = starts[starts.size - 1 - margin] - origin
  shift = u64(span / (2 * starts.size)).bit_width()
  var piece = 0
  pieces = List.filled_by((span >> shift) + 1, bucket => {
    middle = origin + ((2 * bucket + 1) << shift) / 2
    while piece + 1 < starts.size and starts[piece + 1] < middle { piece += 1 }
    piece
  })

  Directory { origin, shift, pieces }
}

fn Directory.guess(self, time: Tick) -> Int {
  @pieces[((time - @origin) >> @shift).clamp(0, @pieces.size - 1)]
}

// Every knot starts at the end of time.
pub fn Curve.new(piece_count: Int) -> Curve {
  Curve { knots: List.filled(piece_count + 1, end_of_time) }
}

pub fn Curve.grow_to(edit self, piece_count: Int) { @knots.grow_to(piece_count + 1, end_of_time) }

// The knots have to be back in order before the next call of `home`.
pub fn Curve.set_knot(edit self, piece: Int, time: Tick) {
  @knots[piece] = time
  @knot_changes += 1
}

// Rebuilds the directory once enough knots have changed to pay for that. A stale directory makes
// `home` slower, but doesn't change its result.
pub fn Curve.refresh_if_stale(edit self) {
  if @knot_changes <= @knots.size / 4 { return }
  @directory = Directory.of(@piece_starts())
  @knot_changes = 0
}

fn Curve.piece_starts(self) -> [Tick] { @knots[..@knots.size - 1] }

// Estimates the first slot whose time is `time` or later.
pub inline fn Curve.home(self, time: Tick) -> Int {
  spec found = result / piece_size

  claim 0 <= result < (@knots.size - 1) * piece_size
  claim found == 0 or @knots[found] < time
  claim if @knots.is_sorted() { found == @knots.size - 2 or time <= @knots[found + 1] }
  claim result % piece_size == offset_in_piece(time, @knots[found], @knots[found + 1])

  piece = @piece_for(time)
  piece * piece_size + offset_in_piece(time, @knots[piece], @knots[piece + 1])
}

// Returns the last piece that starts before `time`, or the first piece if none does.
inline fn Curve.piece_for(self, time: Tick) -> Int {
  max(boundary_near(@piece_starts(), @directory.guess(time), knot => knot < time) - 1, 0)
}

// Places a time in the piece that runs from `start` to `end`. The function is flat outside that
// span.
pub fn offset_in_piece(time: Tick, start: Tick, end: Tick) -> Int {
  require start <= end
  claim 0 <= result < piece_size

  (time.clamp(start, end) - start) / ((end - start) / piece_size + 1)
}

pub proof fn home_never_falls(curve: Curve, earlier: Tick, later: Tick) {
  require curve.knots.is_sorted(), earlier <= later
  claim if curve.home(earlier) returns home and curve.home(later) returns later_home {
    home <= later_home
  }

  if curve.home(earlier) returns home and curve.home(later) returns later_home {
    piece = home / piece_size
    prove piece <= later_home / piece_size
    offset_never_falls(earlier, later, curve.knots[piece], curve.knots[piece + 1])
  }
}

proof fn offset_never_falls(earlier: Tick, later: Tick, start: Tick, end: Tick) {
  require start <= end, earlier <= later
  claim offset_in_piece(earlier, start, end) <= offset_in_piece(later, start, end)
}
