// Puts a new departure in its slot, and shifts its neighbors if they're in the way.

part of departures

// Slots are asked for this many adds ahead, which gives them time to arrive from memory. In loading
// a year by service, 3 is measurably slower and 12 is no faster.
const slot_lead = 6

// A knot says where its slots are, so it needs as long again to arrive before they're asked for.
const knot_lead = 2 * slot_lead

// A far longer stride would overflow when it's multiplied by `knot_lead` and added to a tick. This
// is over a thousand years on any scale, so no timetable loses by it.
const max_stride = 1 << 55

inline fn DepartureTable.insert(edit self, tick: Tick, serial: Int, take train: T) {
  spec new = Listed { micros: (old @scale).exact_time(tick), serial, train: old train }

  proved require can_add(@listing(), @serials, new)
  claim identical(@listing(), with_added((old self).listing(), new))
  claim if (old self).is_fitted() { @is_fitted() }

  @slots.widen_for(tick, serial)
  if tick >= @slots.tick(@slots.size() - 1) {
    @append(tick, serial, train)
  } else {
    @insert_among(tick, serial, train)
  }
}

// A timetable that's loaded in order gets no gaps, until something has to go among its departures.
inline fn DepartureTable.append(edit self, tick: Tick, serial: Int, take train: T) {
  spec new = Listed { micros: (old @scale).exact_time(tick), serial, train: old train }

  proved require can_add(@listing(), @serials, new)
  claim identical(@listing(), with_added((old self).listing(), new))
  claim if (old self).is_fitted() { @is_fitted() }
  proved require @slots.cells()[@slots.cells().size - 1].tick <= tick

  proof @listing_is_sound()
  slot = @slots.size()
  @slots.push(tick, serial, train)
  index_new_slot(edit @occupancy, edit @grid, edit @curve, slot, tick)
  proof if (old self).is_fitted() {
    @grid.appended_is_true(old @grid, (old @slots).cells(), @slots.cells())
  }

  @grid.extend_to(@slots, slot, tick)
  @occupancy.mark_taken(slot)
  @size += 1
  proof appending_adds((old @slots).cells(), @slots.cells(), @scale)
  proof adding_keeps_order((old self).listing(), @serials, new)
  proof slots_follow_listing(@slots.cells(), @occupancy, @scale, @serials)
  @renew_grid(slot)
}

simd fn DepartureTable.insert_among(edit self, tick: Tick, serial: Int, take train: T) {
  spec new = Listed { micros: (old @scale).exact_time(tick), serial, train: old train }

  proved require can_add(@listing(), @serials, new)
  claim identical(@listing(), with_added((old self).listing(), new))
  claim if (old self).is_fitted() { @is_fitted() }
  proved require tick < @slots.cells()[@slots.cells().size - 1].tick

  proof @listing_is_sound()
  if @recent.stride_to(tick) is some(stride) { @prefetch_ahead(tick, stride) }

  // It goes after the others at its time, which is where the next tick starts.
  first_edge = @edge_before(tick + 1)
  (edge, gap) = match @occupancy.nearest_gap(first_edge) {
    some(near) => (first_edge, near)
    none => @open_gap(first_edge, tick)
  }

  // The bitmap counts the slot after the array's last as a gap, so that one has to be made.
  if gap == @slots.size() { @push_gap() }
  spec was_fitted = @is_fitted()
  spec grid = @grid
  @grid.replace(@slots.tick(gap), tick)
  spec cells = @slots.cells()
  spec marks = @occupancy
  @slots.insert(edge, gap, tick, serial, train)
  spec cell: Cell<T> = Slot { tick, content: :taken(serial, old train) }
  proof if was_fitted {
    shifting_moves_edges(cells, @slots.cells(), edge, gap, cell)
    @grid.replaced_is_true(grid, cells, @slots.cells(), cells[gap].tick, tick)
  }

  @grid.extend_to(@slots, edge, tick)
  @occupancy.mark_taken(gap)
  @size += 1
  proof shifting_keeps_layout(cells, @slots.cells(), marks, @occupancy, edge, gap, cell)
  proof shifting_adds(cells, @slots.cells(), @scale, edge, gap, cell)
  proof adding_keeps_order((old self).listing(), @serials, new)
  proof slots_follow_listing(@slots.cells(), @occupancy, @scale, @serials)
  @update_curve(min(gap, edge), max(gap + 1, edge))
  @recent.record(tick)
}

// Refits the slots around an edge that has no gap near it, and returns the new edge and its gap.
fn DepartureTable.open_gap(edit self, crowded_edge: Int, tick: Tick) -> (Int, Int) {
  proved require @occupancy.has(crowded_edge), splits_at(@slots.cells(), crowded_edge, tick + 1)
  claim identical(@listing(), (old self).listing())
  claim splits_at(@slots.cells(), result.0, tick + 1)
    and is_next_gap(@occupancy, result.0, result.1)
  claim result.0 < @slots.cells().size
  claim if (old self).is_fitted() { @is_fitted() }

  @make_room(crowded_edge, tick)
  proof departure_is_still_there((old @slots).cells(), @slots.cells(), @scale, crowded_edge)
  edge = @edge_before(tick + 1)
  (edge, @occupancy.nearest_gap(edge) else panic("a refit leaves a gap in each piece"))
}

// Adds a gap at the end of the array, with the last slot's tick.
fn DepartureTable.push_gap(edit self) {
  spec before = (old @slots).cells()

  claim identical(@listing(), (old self).listing())
  claim identical(@slots.cells(), before + [before[before.size - 1].emptied()])
  claim every slot: Int { @occupancy.has(slot) == (old @occupancy).has(slot) }
  claim if (old self).is_fitted() { @is_fitted() }

  proof @listing_is_sound()
  gap = @slots.size()
  @slots.resize(gap + 1)
  proof resizing_keeps_listing(before, @slots.cells(), @scale)
  index_new_slot(edit @occupancy, edit @grid, edit @curve, gap, @slots.tick(gap))
  proof if (old self).is_fitted() { @grid.appended_is_true(old @grid, before, @slots.cells()) }
  proof slots_follow_listing(@slots.cells(), @occupancy, @scale, @serials)
  @renew_grid(gap)
}

// Asks for what later adds will need if they keep to this stride.
inline fn DepartureTable.prefetch_ahead(self, tick: Tick, stride: Int) {
  if stride.abs() > max_stride { return }
  @grid.prefetch((Tick.of(tick + 1 + knot_lead * stride) else return))
  slot = @grid.interval_start(Tick.of(tick + 1 + slot_lead * stride) else return) else return
  @occupancy.prefetch(slot)
  @slots.prefetch_around(slot)
}

// Makes the indexes follow a new last slot, which the bitmap then has as a gap. It takes the
// table's fields, since the table's claims don't hold again until its caller has finished with that
// slot.
inline fn index_new_slot(
  edit occupancy: Occupancy,
  edit grid: Grid,
  edit curve: Curve,
  slot: Int,
  tick: Tick,
) {
  grid.append(tick)
  if slot % piece_size == 0 {
    grow_indexes(edit occupancy, edit curve, slot + 1)
    curve.set_knot(slot / piece_size, tick)
  }
}

// Fits the grid again if the array has outgrown it. It's enough to ask when a piece starts.
inline fn DepartureTable.renew_grid(edit self, new_slot: Int) {
  claim if (old @grid).is_true(@slots.cells()) { @grid.is_true(@slots.cells()) }

  if new_slot % piece_size == 0 and @grid.is_stale(@slots) { @fit_grid() }
}

fn grow_indexes(edit occupancy: Occupancy, edit curve: Curve, slot_count: Int) {
  claim every slot: Int { occupancy.has(slot) == (old occupancy).has(slot) }
  claim occupancy.slot_count() >= max((old occupancy).slot_count(), slot_count)
  claim curve.knots.size == max((old curve).knots.size, slot_count.ceil_div(piece_size) + 1)
  claim every piece, knot in curve.knots { knot == ((old curve).knots.get(piece) else end_of_time) }

  pieces = slot_count.ceil_div(piece_size)
  occupancy.grow_to(pieces)
  curve.grow_to(pieces)
}

// Keeps the curve true to the slots in start..end, after they've changed.
inline fn DepartureTable.update_curve(edit self, start: Size, end: Size) {
  spec cells = (old @slots).cells()

  claim has_new_knots(@curve, old @curve, cells, start, end)

  for piece in start.ceil_div(piece_size)..end.ceil_div(piece_size) {
    @curve.set_knot(piece, @slots.tick(piece * piece_size))
  }
}
