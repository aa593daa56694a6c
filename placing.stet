// Puts a new departure in its slot, and shifts its neighbors if they're in the way.

part of departures

inline fn DepartureTable.insert(edit self, tick: Tick, serial: Int, take train: T) {
  @slots.widen_for(tick, serial)
  if tick >= @slots.tick(@slots.size() - 1) {
    @append(tick, serial, train)
  } else {
    @insert_among(tick, serial, train)
  }

  @size += 1
}

// A timetable that's loaded in order gets no gaps, until something has to go among its departures.
inline fn DepartureTable.append(edit self, tick: Tick, serial: Int, take train: T) {
  slot = @slots.size()
  @slots.push(tick, serial, train)
  @grid.append(tick)
  @grid.extend_to(@slots, slot, tick)
  if slot % piece_size == 0 { @add_piece() }
  @occupancy.mark_taken(slot)
}

simd fn DepartureTable.insert_among(edit self, tick: Tick, serial: Int, take train: T) {
  if @recent.stride_to(tick) is some(stride) { @prefetch_ahead(tick, stride) }

  // It goes after the others at its time, which is where the next tick starts.
  var edge = @edge_before(tick + 1), gap = @occupancy.nearest_gap(edge) else @slots.size()
  if gap == @slots.size() { (edge, gap) = @open_gap(edge, tick) }
  @grid.replace(@slots.tick(gap), tick)
  @slots.insert(edge, gap, tick, serial, train)
  @grid.extend_to(@slots, edge, tick)
  @occupancy.mark_taken(gap)
  @update_knots(min(gap, edge), max(gap + 1, edge))
  @recent.record(tick)
}

// Makes a gap near an edge that has none, and returns the new edge and the gap.
fn DepartureTable.open_gap(edit self, crowded_edge: Int, tick: Tick) -> (Int, Int) {
  if @occupancy.nearest_gap(crowded_edge) is none { @make_room(crowded_edge, tick) }
  edge = @edge_before(tick + 1)
  gap = @occupancy.nearest_gap(edge) else panic("a refit leaves a gap in each piece")
  if gap == @slots.size() {
    @slots.resize(gap + 1)
    @grid.append(@slots.tick(gap))
    if gap % piece_size == 0 { @add_piece() }
  }

  (edge, gap)
}

// Asks for what later adds will need if they keep to this stride. A knot has to arrive first, since
// it says where the slots are.
inline fn DepartureTable.prefetch_ahead(self, tick: Tick, stride: Int) {
  if stride.abs() > 1 << 55 { return }
  @grid.prefetch((Tick.of(tick + 1 + 12 * stride) else return))
  slot = @grid.cell_start(Tick.of(tick + 1 + 6 * stride) else return) else return
  @occupancy.prefetch(slot)
  @slots.prefetch_around(slot)
}

// Call this when the last slot is the first of a new piece.
fn DepartureTable.add_piece(edit self) {
  last = @slots.size() - 1
  grow_indexes(edit @occupancy, edit @curve, @slots.size())
  @update_knots(last, last + 1)
  if @grid.is_stale(@slots) { @fit_grid() }
}

fn grow_indexes(edit occupancy: Occupancy, edit curve: Curve, slot_count: Int) {
  pieces = slot_count.ceil_div(piece_size)
  occupancy.grow_to(pieces)
  curve.grow_to(pieces)
}

// Keeps the curve true to the slots in start..end, after they've changed.
inline fn DepartureTable.update_knots(edit self, start: Size, end: Size) {
  for piece in start.ceil_div(piece_size)..end.ceil_div(piece_size) {
    @curve.set_knot(piece, @slots.tick(piece * piece_size))
  }
}
