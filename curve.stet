// The table's hash: a rising, piecewise-linear function from a time to its home slot.
//
// Every piece covers the same number of slots, and runs from the time at one knot to the time at
// the next. So knots crowd together where departures do, and the function is steep in a rush hour.

// A piece has one word of the occupancy bitmap, so this can't be changed alone.
pub const piece_size = 64

// This is one microsecond later than the last Moment.
pub const end_of_time = (1 << 59) + 1

// A time in microseconds since 1970.
pub type Micros = Int where -(1 << 59) <= it <= end_of_time

// Piece i runs from `knots[i]` to `knots[i + 1]`.
pub type Curve { pub readonly knots: List<Micros> } where knots.size >= 2

// Every knot starts at the end of time.
pub fn Curve.new(piece_count: Int) -> Curve {
  Curve { knots: List.filled(piece_count + 1, end_of_time) }
}

pub fn Curve.grow_to(edit self, piece_count: Int) { @knots.grow_to(piece_count + 1, end_of_time) }

// The knots have to be back in order before the next call of `home`.
pub fn Curve.set_knot(edit self, piece: Int, time: Micros) { @knots[piece] = time }

// Estimates the first slot whose time is `time` or later.
pub inline fn Curve.home(self, time: Micros) -> Int {
  piece = @piece_for(time)
  piece * piece_size + offset_in_piece(time, @knots[piece], @knots[piece + 1])
}

// Returns the last piece that starts before `time`, or the first piece if none does.
inline fn Curve.piece_for(self, time: Micros) -> Int {
  @knots[1..@knots.size - 1].partition_point(knot => knot < time)
}

// Places a time in the piece that runs from `start` to `end`. The function is flat outside that
// span.
pub fn offset_in_piece(time: Micros, start: Micros, end: Micros) -> Int {
  require start <= end
  claim 0 <= result < piece_size

  (time.clamp(start, end) - start) / ((end - start) / piece_size + 1)
}

pub proof fn home_is_a_slot(curve: Curve, time: Micros) {
  claim 0 <= curve.home(time) < (curve.knots.size - 1) * piece_size
}

pub proof fn home_never_falls(curve: Curve, earlier: Micros, later: Micros) {
  require curve.knots.is_sorted(), earlier <= later
  claim curve.home(earlier) <= curve.home(later)
}
