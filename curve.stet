// The knots of the table's hash that are evenly spaced in slots. They place the ticks that the
// grid's knots are too far apart for.
//
// Every piece covers the same number of slots, and runs from the tick at one knot to the tick at
// the next. So knots crowd together where departures do, and the function is steep in a rush hour.

import ./scale { Tick, end_of_time }
import ./search { boundary_near }

// A piece has one word of the occupancy bitmap, so this can't be changed alone.
pub const piece_size = 64

// Piece i runs from `knots[i]` to `knots[i + 1]`.
pub type Curve { pub readonly knots: List<Tick> } where knots.size >= 2

// Every knot starts at the end of time.
pub fn Curve.new(piece_count: Int) -> Curve {
  Curve { knots: List.filled(piece_count + 1, end_of_time) }
}

pub fn Curve.grow_to(edit self, piece_count: Int) { @knots.grow_to(piece_count + 1, end_of_time) }

pub inline fn Curve.set_knot(edit self, piece: Int, tick: Tick) { @knots[piece] = tick }

fn Curve.piece_starts(self) -> [Tick] { @knots[..@knots.size - 1] }

// Estimates the first slot whose tick is `tick` or later. The search for its piece starts at slot
// `guess`, which doesn't affect the result.
pub inline fn Curve.home(self, tick: Tick, guess: Size = 0) -> Int {
  spec found = result / piece_size

  claim 0 <= result < (@knots.size - 1) * piece_size
  claim found == 0 or @knots[found] < tick
  claim if @knots.is_sorted() { found == @knots.size - 2 or tick <= @knots[found + 1] }
  claim result % piece_size == offset_in_piece(tick, @knots[found], @knots[found + 1])

  piece = @piece_for(tick, guess)
  piece * piece_size + offset_in_piece(tick, @knots[piece], @knots[piece + 1])
}

// Returns a guess for `home`, for a tick that begins in the slots `low..=high`.
pub inline fn Curve.guess_between(self, tick: Tick, low: Size, high: Size) -> Size {
  first = low / piece_size
  (first + @knots[first..high.ceil_div(piece_size)].partition_point(knot => knot < tick))
    * piece_size
}

// Returns the last piece that starts before `tick`, or the first piece if none does.
inline fn Curve.piece_for(self, tick: Tick, guess: Size) -> Int {
  start = min(guess / piece_size, @knots.size - 2)
  max(boundary_near(@piece_starts(), start, knot => knot < tick) - 1, 0)
}

// Places a tick in the piece that runs from `start` to `end`. The function is flat outside that
// span, and everywhere if the knots are out of order.
pub fn offset_in_piece(tick: Tick, start: Tick, end: Tick) -> Int {
  claim 0 <= result < piece_size

  span = max(end - start, 0)
  (tick - start).clamp(0, span) / (span / piece_size + 1)
}

pub proof fn home_never_falls(
  curve: Curve,
  earlier: Tick,
  later: Tick,
  guess: Size,
  later_guess: Size,
) {
  require curve.knots.is_sorted(), earlier <= later
  claim if curve.home(earlier, guess) returns home
      and curve.home(later, later_guess) returns later_home {
    home <= later_home
  }

  if curve.home(earlier, guess) returns home and curve.home(later, later_guess) returns later_home {
    piece = home / piece_size
    prove piece <= later_home / piece_size
    offset_never_falls(earlier, later, curve.knots[piece], curve.knots[piece + 1])
  }
}

proof fn offset_never_falls(earlier: Tick, later: Tick, start: Tick, end: Tick) {
  require earlier <= later
  claim offset_in_piece(earlier, start, end) <= offset_in_piece(later, start, end)
}
