// The table's hash, and what's proved of it.

part of departures

// Estimates the first slot that's at `tick` or later.
inline fn DepartureTable.home(self, tick: Tick) -> Int {
  Bracket { low, home, high } = @grid.bracket(tick, @slots.size())
  if high - low <= piece_size { return home }
  @curve.home(tick, @curve.guess_between(tick, low, high)).clamp(low, high)
}

// Whether both kinds of knots are true to the slots.
pub spec fn DepartureTable.is_fitted(self) -> Bool {
  @grid.is_true(@slots.cells()) and passes_through(@curve, @slots.cells())
}

spec fn passes_through<T: Owned>(curve: Curve, cells: [Cell<T>]) -> Bool {
  pieces = cells.size.ceil_div(piece_size)
  curve.knots.size == pieces + 1
    and curve.knots[pieces] == end_of_time
    and every piece in 0..pieces { curve.knots[piece] == cells[piece * piece_size].tick }
}

// A later time never has an earlier home, since ticks are in the order of their times.
internal proof fn DepartureTable.hash_never_falls(self, earlier: Tick, later: Tick) {
  require @is_fitted(), earlier <= later
  claim if @home(earlier) returns home and @home(later) returns later_home { home <= later_home }

  size = @slots.size()
  @grid.brackets_never_fall(@slots.cells(), size, earlier, later)
  if @grid.bracket(earlier, size) returns first and @grid.bracket(later, size) returns second {
    if @curve.guess_between(earlier, first.low, first.high) returns guess
        and @curve.guess_between(later, second.low, second.high) returns later_guess {
      home_never_falls(@curve, earlier, later, guess, later_guess)
    }
  }
}

// However departures crowd, a search starts within 64 slots of where it ends.
internal proof fn DepartureTable.home_is_near(self, tick: Tick) {
  spec edge = edge_of(@slots.cells(), tick)

  require @is_fitted()

  claim if @home(tick) returns home { edge - 64 <= home <= edge + 64 }

  @grid.bracket_has_edge(@slots.cells(), @slots.size(), tick)
  edge_splits(@slots.cells(), tick)
}
