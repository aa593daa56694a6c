// Puts a new departure in its slot, and shifts its neighbors if they're in the way.

part of departures

// An add that would take a gap further than this from its home refits first.
const max_probe = piece_size

// A new departure belongs just before slot `edge`, and `gap` is the nearest gap to that.
type Probe { home: Int, edge: Int, gap: Int? }

fn Probe.is_too_long(self) -> Bool { ((@gap else return true) - @home).abs() > max_probe }

inline fn DepartureTable.probe(self, time: Micros) -> Probe {
  // It goes after the others at its time, which is where the next microsecond starts.
  home = @curve.home(time + 1)
  edge = boundary_near(@slots, home, slot => slot.id.micros <= time)
  Probe { home, edge, gap: @occupancy.nearest_gap(edge) }
}

fn DepartureTable.insert(edit self, id: DepartureId, take train: T) {
  var probe = @probe(id.micros)
  if probe.is_too_long() or @is_overloaded() {
    if @is_overloaded() { @refit_all() } else { @refit_around(probe.edge) }
    probe = @probe(id.micros)
  }

  gap = probe.gap else panic("a refit leaves a gap in each of its pieces")
  if gap == probe.edge or gap == probe.edge - 1 {
    (start, end) = @occupancy.run_around(gap)
    @put_in_gap(probe.home.clamp(start, end - 1), probe.edge, Slot { id, train })
  } else {
    @shift_toward(gap, probe.edge, Slot { id, train })
  }

  @size += 1
  @curve.refresh_if_stale()
}

// There are only gaps between `gap` and `edge`. They get the new id, to stay in order.
fn DepartureTable.put_in_gap(edit self, gap: Int, edge: Int, take new: Slot<T>) {
  (start, end) = (min(gap, edge), max(gap + 1, edge))
  for edit slot in @slots[start..end] { slot.id = new.id }
  @slots[gap] = new
  @occupancy.mark_taken(gap)
  @update_knots(start, end)
}

// Moves the departures between `edge` and `gap` one slot toward the gap, to let the new one in.
fn DepartureTable.shift_toward(edit self, gap: Int, edge: Int, take new: Slot<T>) {
  var carried = new
  if gap >= edge {
    for index in edge..=gap { swap(edit @slots[index], edit carried) }
  } else {
    for index in reverse gap..edge { swap(edit @slots[index], edit carried) }
  }

  @occupancy.mark_taken(gap)
  @update_knots(min(gap, edge), max(gap + 1, edge))
}

// Keeps the curve true to the slots in start..end, after they've changed.
fn DepartureTable.update_knots(edit self, start: Int, end: Int) {
  for piece in start.ceil_div(piece_size)..end.ceil_div(piece_size) {
    @curve.set_knot(piece, @slots[piece * piece_size].id.micros)
  }
}
