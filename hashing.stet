// The table's hash, the search that starts from it, and what's proved of them.

part of departures

// Estimates the first slot that's at `tick` or later.
inline fn DepartureTable.home(self, tick: Tick) -> Int {
  Bracket { low, home, high } = @grid.bracket(tick, @slots.size())
  if high - low <= piece_size { return home }
  @curve.home(tick, @curve.guess_between(tick, low, high)).clamp(low, high)
}

// Returns how many slots are earlier than `tick`, whatever the hash says.
inline fn DepartureTable.edge_before(self, tick: Tick) -> Int {
  claim splits_at(@slots.cells(), result, tick)

  // However departures crowd, a search starts within 64 slots of where it ends.
  claim before Slots.edge_near(_, start, _) {
    if @is_fitted() { (start - edge_of(@slots.cells(), tick)).abs() <= 64 }
  }

  if @grid.quick_home(tick) is some(home) and @slots.is_edge(home, tick) { return home }
  @search_from_home(tick)
}

fn DepartureTable.search_from_home(self, tick: Tick) -> Int {
  claim splits_at(@slots.cells(), result, tick)

  proof if @is_fitted() { @home_is_near(tick) }
  @slots.edge_near(@home(tick), tick)
}

// Whether both kinds of knots are true to the slots.
pub spec fn DepartureTable.is_fitted(self) -> Bool {
  @grid.is_true(@slots.cells()) and passes_through(@curve, @slots.cells())
}

spec fn passes_through<T: Owned>(curve: Curve, cells: [Cell<T>]) -> Bool {
  pieces = cells.size.ceil_div(piece_size)
  curve.knots.size == pieces + 1
    and curve.knots[pieces] == end_of_time
    and every piece in 0..pieces { curve.knots[piece] == cells[piece * piece_size].tick }
}

// A later time never has an earlier home, since ticks are in the order of their times.
internal proof fn DepartureTable.hash_never_falls(self, earlier: Tick, later: Tick) {
  require @is_fitted(), earlier <= later
  claim if @home(earlier) returns home and @home(later) returns later_home { home <= later_home }

  size = @slots.size()
  @grid.brackets_never_fall(@slots.cells(), size, earlier, later)
  if @grid.bracket(earlier, size) returns first and @grid.bracket(later, size) returns second {
    if @curve.guess_between(earlier, first.low, first.high) returns guess
        and @curve.guess_between(later, second.low, second.high) returns later_guess {
      home_never_falls(@curve, earlier, later, guess, later_guess)
    }
  }
}

// However departures crowd, a search starts within 64 slots of where it ends.
internal proof fn DepartureTable.home_is_near(self, tick: Tick) {
  spec edge = edge_of(@slots.cells(), tick)

  require @is_fitted()

  claim if @home(tick) returns home { edge - 64 <= home <= edge + 64 }

  @grid.bracket_has_edge(@slots.cells(), @slots.size(), tick)
  edge_splits(@slots.cells(), tick)
}
