// Puts a new departure in its slot, and shifts its neighbors if they're in the way.

part of departures

inline fn DepartureTable.insert(edit self, tick: Tick, serial: Int, take train: T) {
  spec new = Listed { micros: (old @scale).exact_time(tick), serial, train: old train }

  proved require can_add(@listing(), @serials, new)
  claim identical(@listing(), with_added((old self).listing(), new))
  claim if (old self).is_fitted() { @is_fitted() }

  @slots.widen_for(tick, serial)
  if tick >= @slots.tick(@slots.size() - 1) {
    @append(tick, serial, train)
  } else {
    @insert_among(tick, serial, train)
  }
}

// A timetable that's loaded in order gets no gaps, until something has to go among its departures.
inline fn DepartureTable.append(edit self, tick: Tick, serial: Int, take train: T) {
  spec new = Listed { micros: (old @scale).exact_time(tick), serial, train: old train }

  proved require can_add(@listing(), @serials, new)
  claim identical(@listing(), with_added((old self).listing(), new))
  claim if (old self).is_fitted() { @is_fitted() }
  proved require @slots.cells()[@slots.cells().size - 1].tick <= tick

  proof @listing_is_sound()
  slot = @slots.size()
  @slots.push(tick, serial, train)
  @grid.append(tick)
  proof if (old self).is_fitted() {
    @grid.appended_is_true(old @grid, (old @slots).cells(), @slots.cells())
  }

  @grid.extend_to(@slots, slot, tick)
  if slot % piece_size == 0 { grow_indexes(edit @occupancy, edit @curve, slot + 1) }
  @occupancy.mark_taken(slot)
  @size += 1
  proof appending_adds((old @slots).cells(), @slots.cells(), @scale)
  proof adding_keeps_order((old self).listing(), @serials, new)
  proof slots_follow_listing(@slots.cells(), @occupancy, @scale, @serials)
  if slot % piece_size == 0 { @fit_last_piece() }
}

simd fn DepartureTable.insert_among(edit self, tick: Tick, serial: Int, take train: T) {
  spec new = Listed { micros: (old @scale).exact_time(tick), serial, train: old train }

  proved require can_add(@listing(), @serials, new)
  claim identical(@listing(), with_added((old self).listing(), new))
  claim if (old self).is_fitted() { @is_fitted() }
  proved require tick < @slots.cells()[@slots.cells().size - 1].tick

  proof @listing_is_sound()
  if @recent.stride_to(tick) is some(stride) { @prefetch_ahead(tick, stride) }

  // It goes after the others at its time, which is where the next tick starts.
  var edge = @edge_before(tick + 1), gap = @occupancy.nearest_gap(edge) else @slots.size()
  if gap == @slots.size() { (edge, gap) = @open_gap(edge, tick) }
  spec was_fitted = @is_fitted()
  spec grid = @grid
  @grid.replace(@slots.tick(gap), tick)
  spec cells = @slots.cells()
  spec marks = @occupancy
  @slots.insert(edge, gap, tick, serial, train)
  spec cell: Cell<T> = Slot { tick, content: :taken(serial, old train) }
  proof if was_fitted {
    shifting_moves_edges(cells, @slots.cells(), edge, gap, cell)
    @grid.replaced_is_true(grid, cells, @slots.cells(), cells[gap].tick, tick)
  }

  @grid.extend_to(@slots, edge, tick)
  @occupancy.mark_taken(gap)
  @size += 1
  proof shifting_keeps_layout(cells, @slots.cells(), marks, @occupancy, edge, gap, cell)
  proof shifting_adds(cells, @slots.cells(), @scale, edge, gap, cell)
  proof adding_keeps_order((old self).listing(), @serials, new)
  proof slots_follow_listing(@slots.cells(), @occupancy, @scale, @serials)
  @update_curve(min(gap, edge), max(gap + 1, edge))
  @recent.record(tick)
}

// Makes a gap near an edge that has none, and returns the new edge and the gap.
fn DepartureTable.open_gap(edit self, crowded_edge: Int, tick: Tick) -> (Int, Int) {
  proved require crowded_edge < @slots.cells().size,
    splits_at(@slots.cells(), crowded_edge, tick + 1)
  claim identical(@listing(), (old self).listing())
  claim splits_at(@slots.cells(), result.0, tick + 1)
    and is_next_gap(@occupancy, result.0, result.1)
  claim if (old self).is_fitted() { @is_fitted() }

  if @occupancy.nearest_gap(crowded_edge) is none {
    @make_room(crowded_edge, tick)
    proof departure_is_still_there((old @slots).cells(), @slots.cells(), @scale, crowded_edge)
  }

  edge = @edge_before(tick + 1)
  gap = @occupancy.nearest_gap(edge) else panic("a refit leaves a gap in each piece")
  if gap == @slots.size() {
    proof @listing_is_sound()
    spec cells = @slots.cells()
    @slots.resize(gap + 1)
    proof resizing_keeps_listing(cells, @slots.cells(), @scale)
    proof slots_follow_listing(@slots.cells(), @occupancy, @scale, @serials)
    spec grid = @grid
    @grid.append(@slots.tick(gap))
    proof if (old self).is_fitted() { @grid.appended_is_true(grid, cells, @slots.cells()) }
    if gap % piece_size == 0 {
      grow_indexes(edit @occupancy, edit @curve, gap + 1)
      @fit_last_piece()
    }
  }

  (edge, gap)
}

// Asks for what later adds will need if they keep to this stride. A knot has to arrive first, since
// it says where the slots are.
inline fn DepartureTable.prefetch_ahead(self, tick: Tick, stride: Int) {
  if stride.abs() > 1 << 55 { return }
  @grid.prefetch((Tick.of(tick + 1 + 12 * stride) else return))
  slot = @grid.interval_start(Tick.of(tick + 1 + 6 * stride) else return) else return
  @occupancy.prefetch(slot)
  @slots.prefetch_around(slot)
}

// Call this when the last slot is the first of a new piece.
fn DepartureTable.fit_last_piece(edit self) {
  spec cells = (old @slots).cells()

  claim has_new_knots(@curve, old @curve, cells, cells.size - 1, cells.size)
  claim if (old @grid).is_true(cells) { @grid.is_true(cells) }

  last = @slots.size() - 1
  @update_curve(last, last + 1)
  if @grid.is_stale(@slots) { @fit_grid() }
}

fn grow_indexes(edit occupancy: Occupancy, edit curve: Curve, slot_count: Int) {
  claim every slot: Int { occupancy.has(slot) == (old occupancy).has(slot) }
  claim occupancy.slot_count() >= max((old occupancy).slot_count(), slot_count)
  claim curve.knots.size == max((old curve).knots.size, slot_count.ceil_div(piece_size) + 1)
  claim every piece, knot in curve.knots { knot == ((old curve).knots.get(piece) else end_of_time) }

  pieces = slot_count.ceil_div(piece_size)
  occupancy.grow_to(pieces)
  curve.grow_to(pieces)
}

// Keeps the curve true to the slots in start..end, after they've changed.
inline fn DepartureTable.update_curve(edit self, start: Size, end: Size) {
  spec cells = (old @slots).cells()

  claim has_new_knots(@curve, old @curve, cells, start, end)

  for piece in start.ceil_div(piece_size)..end.ceil_div(piece_size) {
    @curve.set_knot(piece, @slots.tick(piece * piece_size))
  }
}
