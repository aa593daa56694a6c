// What follows from a grid's knots being true, and why they stay so.

part of grid

proof fn knots_rise(origin: Int, shift: Int, first: Int, second: Int) {
  require 0 <= shift

  about tick_at_knot(origin, shift, first), tick_at_knot(origin, shift, second)
  claim (first < second)
    == (tick_at_knot(origin, shift, first) < tick_at_knot(origin, shift, second))
}

// The slot at a knot, or the end of the array if the grid stops before it.
spec fn Grid.slot_at<T: Owned>(self, cells: [Cell<T>], knot: Int) -> Int {
  if knot < 0 {
    0
  } else if knot < @offsets.size {
    edge_of(cells, @exact_tick(knot))
  } else {
    cells.size
  }
}

proof fn Grid.slots_rise<T: Owned>(self, cells: [Cell<T>], first: Int, second: Int) {
  require first <= second
  claim @slot_at(cells, first) <= @slot_at(cells, second)
}

spec fn Grid.is_overfull<T: Owned>(self, cells: [Cell<T>], group: Int) -> Bool {
  @slot_at(cells, (group + 1) * group_size) - @slot_at(cells, group * group_size) > u16.max_value()
}

// The knots at the two ends of an interval's bracket.
spec fn Grid.ends_of<T: Owned>(self, cells: [Cell<T>], interval: Int) -> (Int, Int) {
  knot = min(interval, @offsets.size - 1)
  group = knot / group_size
  if interval < 0 {
    (-1, 0)
  } else if @is_overfull(cells, group) {
    (group * group_size, (group + 1) * group_size)
  } else {
    (knot, knot + 1)
  }
}

proof fn Grid.knot_is_exact<T: Owned>(self, cells: [Cell<T>], knot: Int) {
  require @is_true(cells), 0 <= knot < @offsets.size
  claim if knot % group_size == 0 or not @is_overfull(cells, knot / group_size) {
    @bases.slots()[knot / group_size] + @offsets[knot] == @slot_at(cells, knot)
  }
}

proof fn Grid.bracket_is_at_knots<T: Owned>(self, cells: [Cell<T>], size: Size, tick: Tick) {
  spec ends = @ends_of(cells, @interval_of(tick))

  require @is_true(cells), size == cells.size

  claim if @bracket(tick, size) returns found {
    found.low == @slot_at(cells, ends.0) and found.high == @slot_at(cells, ends.1)
  }

  knot = max(min(@interval_of(tick), @offsets.size - 1), 0)
  group = knot / group_size
  prove @has_knot(group * group_size, @slot_at(cells, group * group_size))
  @knot_is_exact(cells, knot)
  @slots_rise(cells, knot, knot + 1)
}

pub proof fn Grid.bracket_has_edge<T: Owned>(self, cells: [Cell<T>], size: Size, tick: Tick) {
  require @is_true(cells), size == cells.size
  claim if @bracket(tick, size) returns found { found.low <= edge_of(cells, tick) <= found.high }

  @bracket_is_at_knots(cells, size, tick)
}

// A later tick has a later bracket, or else the same one and a home that's no earlier. The home in
// an overfull group is left out, since the table doesn't use it.
pub proof fn Grid.brackets_never_fall<T: Owned>(
  self,
  cells: [Cell<T>],
  size: Size,
  earlier: Tick,
  later: Tick,
) {
  require @is_true(cells), size == cells.size, earlier <= later
  claim if @bracket(earlier, size) returns first and @bracket(later, size) returns second {
    first.high <= second.low
      or (first.low == second.low
        and first.high == second.high
        and (first.home <= second.home or first.high - first.low > u16.max_value()))
  }

  @bracket_is_at_knots(cells, size, earlier)
  @bracket_is_at_knots(cells, size, later)
  (interval, later_interval) = (@interval_of(earlier), @interval_of(later))
  prove interval <= later_interval
  (ends, later_ends) = (@ends_of(cells, interval), @ends_of(cells, later_interval))
  if ends.1 <= later_ends.0 {
    // The brackets are at different knots, and later knots have later slots.
    @slots_rise(cells, ends.1, later_ends.0)
  } else {
    prove ends == later_ends
    if interval == later_interval and interval >= 0 {
      if @bracket(earlier, size) returns first {
        @interpolation_rises(earlier, later, first.low, first.high)
      }
    }
  }
}

proof fn Grid.interpolation_rises(self, earlier: Tick, later: Tick, low: Size, high: Size) {
  require @origin <= earlier <= later, @interval_of(earlier) == @interval_of(later), low <= high
  claim @interpolate(earlier, low, high, 0).home <= @interpolate(later, low, high, 0).home

  fraction_rises(u64(earlier - @origin), u64(later - @origin), @shift)
}

proof fn fraction_rises(earlier: u64, later: u64, shift: Int) {
  require 0 <= shift <= 62, earlier <= later, earlier >> shift == later >> shift
  claim (earlier <<% 1) <<% (63 - shift) <= (later <<% 1) <<% (63 - shift) by bits
}

// The shortcut that most queries take is exactly where a time begins, unless its group is overfull.
pub proof fn Grid.quick_home_is_exact<T: Owned>(self, cells: [Cell<T>], tick: Tick) {
  require @is_true(cells)
  claim if @quick_home(tick) returns some(home) {
    home == edge_of(cells, tick) or @is_overfull(cells, (tick - @origin) / group_size)
  }

  if @shift == 0 and 0 <= tick - @origin < @offsets.size {
    prove @exact_tick(tick - @origin) == tick
  }
}

spec fn step_in_lane(distance: Int, lane: Int) -> Int {
  if lane < distance { 1 } else if lane < -distance { u16.max_value() } else { 0 }
}

proof fn rows_have_steps(distance: Int) {
  require -lanes <= distance <= lanes
  claim every lane in 0..lanes {
    steps_by_distance[distance + lanes][lane] == step_in_lane(distance, lane)
  }
}

proof fn Grid.moved_is_true<T: Owned>(
  self,
  before: Grid,
  old_cells: [Cell<T>],
  cells: [Cell<T>],
  start: Int,
  end: Int,
  step: Int,
) {
  require before.is_true(old_cells), @has_moved(before, start, end, step)
  require every knot in 0..@offsets.size {
    edge_of(cells, @exact_tick(knot))
      == edge_of(old_cells, @exact_tick(knot)) + if start <= knot < end { step } else { 0 }
  }

  claim @is_true(cells)
}

pub proof fn Grid.replaced_is_true<T: Owned>(
  self,
  before: Grid,
  old_cells: [Cell<T>],
  cells: [Cell<T>],
  old_tick: Tick,
  new_tick: Tick,
) {
  require before.is_true(old_cells), @has_replaced(before, old_tick, new_tick)
  require every tick: Tick {
    edge_of(cells, tick) == edge_of(old_cells, tick) - Int(old_tick < tick) + Int(new_tick < tick)
  }

  claim @is_true(cells)

  (low, high) = (min(old_tick, new_tick), max(old_tick, new_tick))
  @moved_is_true(
    before,
    old_cells,
    cells,
    before.first_after(low),
    before.first_after(high),
    if new_tick < old_tick { 1 } else { -1 },
  )
}

pub proof fn Grid.appended_is_true<T: Owned>(
  self,
  before: Grid,
  old_cells: [Cell<T>],
  cells: [Cell<T>],
) {
  spec new = cells[old_cells.size]

  require cells.size == old_cells.size + 1, identical(cells[..old_cells.size], old_cells)
  require before.is_true(old_cells), @has_appended(before, new.tick)

  claim @is_true(cells)

  @moved_is_true(before, old_cells, cells, before.first_after(new.tick), @offsets.size, 1)
}

pub proof fn Grid.knots_are_ticks(self) {
  require @is_well_formed()
  claim every knot in 0..@offsets.size { @origin <= @exact_tick(knot) <= end_of_time }
}

// The state in the middle of a refit, where the knots from `next` on are still as they were.
spec fn Grid.is_true_up_to<T: Owned>(self, next: Int, cells: [Cell<T>], before: [Cell<T>]) -> Bool {
  @is_well_formed() and every knot in 0..@offsets.size {
    @has_knot(
      knot,
      if knot < next {
        edge_of(cells, @exact_tick(knot))
      } else {
        edge_of(before, @exact_tick(knot))
      },
    )
  }
}

proof fn Grid.refit_covers_changes<T: Owned>(
  self,
  cells: [Cell<T>],
  before: [Cell<T>],
  start: Int,
  end: Int,
  first: Int,
  stop: Int,
) {
  require @is_well_formed(), in_order(cells), keeps_edges_outside(cells, before, start, end)
  require first == if start > 0 { @first_after(cells[start - 1].tick) } else { 0 }
  require stop == @first_after(if end < cells.size { cells[end].tick } else { end_of_time })
  claim every knot in 0..@offsets.size {
    first <= knot < stop or edge_of(cells, @exact_tick(knot)) == edge_of(before, @exact_tick(knot))
  }

  claim first >= @offsets.size or start <= edge_of(cells, @exact_tick(first))

  edge_splits(cells, @exact_tick(first))
}

// Whether `ends` says how to get from each knot's slot to the next one's.
spec fn Grid.has_edges<T: Owned>(self, cells: [Cell<T>], first: Int, ends: [Int]) -> Bool {
  every interval in 0..ends.size {
    max(edge_of(cells, @exact_tick(first + interval)), ends[interval])
      == edge_of(cells, @exact_tick(first + interval + 1))
  }
}

proof fn Grid.interval_ends_are_edges<T: Owned>(
  self,
  cells: [Cell<T>],
  first: Int,
  end: Int,
  ends: [Int],
  before: [Int],
) {
  spec origin = @exact_tick(first)
  spec start = edge_of(cells, origin)

  require in_order(cells), has_interval_ends(cells, start, end, origin, @shift, ends, before)
  require end >= cells.size or not 0 <= (cells[end].tick - origin) >> @shift < ends.size
  require every noted in before { noted <= start }

  claim end == edge_of(cells, @exact_tick(first + ends.size)) and @has_edges(cells, first, ends)

  @edge_splits_intervals(cells, first, 0)
  @edge_splits_intervals(cells, first, ends.size)
  prove every interval in 0..ends.size {
    max(edge_of(cells, @exact_tick(first + interval)), ends[interval])
      == edge_of(cells, @exact_tick(first + interval + 1))
  } by {
    (low, high) = (
      edge_of(cells, @exact_tick(first + interval)),
      edge_of(cells, @exact_tick(first + interval + 1)),
    )
    @edge_splits_intervals(cells, first, interval)
    @edge_splits_intervals(cells, first, interval + 1)
    prove if low < high {
      (cells[high - 1].tick - origin) >> @shift == interval and ends[interval] >= high
    }
  }
}

proof fn Grid.edge_splits_intervals<T: Owned>(self, cells: [Cell<T>], first: Int, interval: Int) {
  require in_order(cells)
  claim every slot in 0..cells.size {
    (slot < edge_of(cells, @exact_tick(first + interval)))
      == ((cells[slot].tick - @exact_tick(first)) >> @shift < interval)
  }
}

proof fn Grid.edges_split_slots<T: Owned>(self, cells: [Cell<T>]) {
  require in_order(cells)
  claim every knot in 0..@offsets.size {
    splits_at(cells, edge_of(cells, @exact_tick(knot)), @exact_tick(knot))
  }
}

// The knots of groups that had no slots, and have none now, all move by the same step.
proof fn Grid.empty_stretch_is_true<T: Owned>(
  self,
  unmoved: Grid,
  cells: [Cell<T>],
  before: [Cell<T>],
  start: Int,
  end: Int,
) {
  spec edge = edge_of(cells, unmoved.exact_tick(start))

  require in_order(cells), unmoved.is_true_up_to(start, cells, before)
  require unmoved.spans_empty_groups(start, end)
  require edge >= cells.size or unmoved.exact_tick(end) <= cells[edge].tick
  require @has_moved(unmoved, start, end, edge - unmoved.bases.slots()[start / group_size])

  claim @is_true_up_to(end, cells, before) and edge_of(cells, @exact_tick(end)) == edge

  spec old_edge = edge_of(before, @exact_tick(start))
  prove unmoved.has_knot(start, old_edge)
    and unmoved.has_knot(end, edge_of(before, @exact_tick(end)))

  // Edges never fall, so those between two equal ones are equal too.
  prove every knot in start..=end {
    edge_of(before, @exact_tick(knot)) == old_edge and edge_of(cells, @exact_tick(knot)) == edge
  } by {
    edge_splits(cells, @exact_tick(knot))
  }
}
