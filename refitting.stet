// Spreads a region's departures among its gaps again, and fits the curve to where they land.

part of departures

// These are percentages of the slots that are taken. The table grows when it's over `max_load` and
// an add finds no gap, and shrinks when it's under `min_load`.
const max_load = 88
const grown_load = 72
const min_load = 66
const shrunk_load = 84

// New days are entered at the end of the array, which gets more room since it fills quickly.
const tail_load = 52

// A refit leaves at most this percentage of a piece's slots taken.
const max_piece_load = 95

// Adds in time order are too thinly spread to be a hot spot if the recent ones cover this many
// slots.
const max_trail = 16 * remembered

// The slots from `start` up to `end`, which hold `count` departures. It starts where a piece does,
// and ends where a piece or the array does.
type Region { start: Int, end: Int, count: Int }

fn Region.width(self) -> Int { @end - @start }

spec fn Region.has_room(self) -> Bool { 0 <= @count <= @end - @start }

spec fn DepartureTable.has_region(self, region: Region) -> Bool {
  is_whole_words(region.start, region.end, @slots.cells().size)
    and region.start < region.end
    and region.count == @occupancy.number_in(region.start, region.end)
}

// A place where adds keep landing, as when a timetable is loaded in order, in reverse or all at one
// time. It moves if they're merged with what's there, and `passed` is how many departures the
// recent adds have gone past.
type HotSpot { edge: Int, is_falling: Bool, passed: Int }

// A region that's split at a hot spot. The spare slots go in its `path`, where it will reach them.
type Parts { before: Region, path: Region, after: Region }

// Whether the parts have exactly a region's slots and departures, and each has room for its own.
spec fn Parts.divide(self, region: Region) -> Bool {
  region.start == @before.start
    and @before.end == @path.start
    and @path.end == @after.start
    and @after.end == region.end
    and @before.count + @path.count + @after.count == region.count
    and @before.has_room()
    and @path.has_room()
    and @after.has_room()
    and @path.start % piece_size == 0
    and (@after.start % piece_size == 0 or @after.start == region.end)
}

fn slots_for(count: Int, load: Int) -> Int { count * 100 / load + 1 }

fn DepartureTable.whole(self) -> Region {
  claim @has_region(result) and result.start == 0 and result.end == @slots.cells().size

  Region { start: 0, end: @slots.size(), count: @size }
}

fn DepartureTable.is_overloaded(self) -> Bool { @size * 100 > @slots.size() * max_load }

inline fn DepartureTable.is_mostly_gaps(self) -> Bool {
  (@size + piece_size) * 100 < @slots.size() * min_load
}

fn DepartureTable.refit_all(edit self) {
  claim identical(@listing(), (old self).listing())
  claim if (old self).is_fitted() { @is_fitted() }

  @refit(@whole(), slots_for(@size, shrunk_load), none)
}

// Refits the smallest region around a crowded edge that has enough gaps. One that reaches the end
// of the array gets new slots instead, so adding later and later times never disturbs the rest.
fn DepartureTable.make_room(edit self, edge: Int, tick: Tick) {
  proved require @occupancy.has(edge)
  claim identical(@listing(), (old self).listing())
  claim if (old self).is_fitted() { @is_fitted() }

  hot_spot = @hot_spot(edge, tick)
  if @busy_tail(edge) is some(tail) {
    return @refit(tail, tail.start + slots_for(tail.count, tail_load), none)
  }

  var region = if @is_overloaded() { @whole() } else { @piece_at(max(edge - 1, 0)) }
  while region.end < @slots.size() and region.count > @capacity_of(region) {
    // Its count stays right, which is what keeps a refit from leaving a departure behind.
    invariant @has_region(region) and region.start <= edge <= region.end

    region = @widened(region)
  }

  proof counts_add_up(@occupancy, region.start, edge, region.end)
  is_last = region.end == @slots.size()
  end = if is_last { region.start + slots_for(region.count, grown_load) } else { region.end }
  @refit(region, max(end, region.end), hot_spot)
}

// Returns a short, crowded stretch at the end of the array that has `edge` and all the recent adds.
fn DepartureTable.busy_tail(self, edge: Int) -> Region? {
  claim if result is some(tail) {
    @has_region(tail) and tail.end == @slots.cells().size and tail.count > 0
  }

  proved require edge < @slots.cells().size

  start = max(min(@edge_before(@recent.earliest()), edge) - 1, 0).round_down(piece_size)
  if start < @slots.size() - @slots.size() / 16 { return none }
  tail = Region { start, end: @slots.size(), count: @occupancy.count(start, @slots.size()) }
  if tail.count * 100 > tail.width() * grown_load { tail } else { none }
}

fn DepartureTable.hot_spot(self, edge: Int, tick: Tick) -> HotSpot? {
  claim if result is some(spot) { spot.edge == edge }

  is_falling = tick < @recent.last()
  if @recent.is_heading_for(tick) {
    trail = (edge - @edge_before(@recent.oldest() + 1)).abs()
    if trail < max_trail {
      return HotSpot { edge, is_falling, passed: max(trail - remembered, 0) }
    }
  }

  if @is_hot_spot(edge) { HotSpot { edge, is_falling, passed: 0 } } else { none }
}

fn DepartureTable.is_hot_spot(self, edge: Int) -> Bool {
  @recent.has(@slots.tick(edge)) or (edge > 0 and @recent.has(@slots.tick(edge - 1)))
}

// Returns how many departures a region may be refitted with. As in a packed memory array, wider
// regions have to be emptier, so that a costly refit pays for many cheap ones inside it.
fn DepartureTable.capacity_of(self, region: Region) -> Int {
  level = u64(region.width() / piece_size).bit_width()
  levels = u64(@slots.size() / piece_size).bit_width() + 1
  blended_load = max_load * level + max_piece_load * (levels - level)
  region.width() * blended_load / (100 * levels)
}

fn DepartureTable.piece_at(self, slot: Int) -> Region {
  proved require 0 <= slot < @slots.cells().size
  claim @has_region(result) and result.start <= slot < result.end

  start = slot.round_down(piece_size)
  end = min(start + piece_size, @slots.size())
  Region { start, end, count: @occupancy.count(start, end) }
}

// Makes a region about twice as wide.
fn DepartureTable.widened(self, region: Region) -> Region {
  proved require @has_region(region)
  claim @has_region(result) and result.start <= region.start and region.end <= result.end

  margin = (region.width() / 2).round_up(piece_size)
  (start, end) = (max(region.start - margin, 0), min(region.end + margin, @slots.size()))
  added = @occupancy.count(start, region.start) + @occupancy.count(region.end, end)
  proof counts_add_up(@occupancy, start, region.start, region.end)
  proof counts_add_up(@occupancy, start, region.end, end)
  Region { start, end, count: region.count + added }
}

// Only a region that reaches the end of the array can be given a new end.
fn DepartureTable.refit(edit self, region: Region, new_end: Int, hot_spot: HotSpot?) {
  spec slot_count = (old @slots).cells().size

  proved require @has_region(region), new_end > region.start, new_end >= region.start + region.count
  proved require new_end == region.end or region.end == slot_count
  proved require new_end >= region.end or region.start == 0

  // A region at the end of the array needs a departure for its last slot, after any hot spot.
  proved require region.end < slot_count or region.count > 0 or region.start == 0
  proved require if hot_spot is some(spot) {
    region.start <= spot.edge <= region.end and @occupancy.has(spot.edge)
  }

  claim identical(@listing(), (old self).listing())
  claim if (old self).is_fitted() { @is_fitted() }

  proof @listing_is_sound()
  resized = Region { ..region, end: new_end }
  parts = if hot_spot is some(spot) {
    rank = @occupancy.count(region.start, spot.edge)
    proof counts_add_up(@occupancy, region.start, spot.edge, region.end)
    resized.split(rank, spot, @capacity_beside(spot, region, new_end))
  } else {
    none
  }

  @slots.gather(edit @occupancy, region.start, region.end)
  proof same_taken_same_listing((old @slots).cells(), @slots.cells(), @scale)
  if new_end != region.end {
    spec unsized = @slots.cells()
    @slots.resize(new_end)
    proof resizing_keeps_listing(unsized, @slots.cells(), @scale)
    if new_end < region.end { (@occupancy, @curve) = (Occupancy.new(1), Curve.new(1)) }
    grow_indexes(edit @occupancy, edit @curve, new_end)
  }

  prove is_gathered(@slots.cells(), @occupancy, region.start, region.start + region.count, new_end)
  spec gathered = @slots.cells()
  prove identical(listing_of(gathered, @scale), (old self).listing())
  match parts {
    some(Parts { before, path, after }) => {
      // Each part's departures are still packed right after the earlier ones.
      after.spread(edit @slots, edit @occupancy, region.start, before.count + path.count)
      path.spread(edit @slots, edit @occupancy, region.start, before.count)
      before.spread(edit @slots, edit @occupancy, region.start, 0)
    }
    none => resized.spread(edit @slots, edit @occupancy, region.start, 0)
  }

  proof same_taken_same_listing(gathered, @slots.cells(), @scale)
  proof slots_follow_listing(@slots.cells(), @occupancy, @scale, @serials)
  if parts is some(Parts { path, .. }) and path.count == 0 and hot_spot?.is_falling == true {
    @backdate(path)
  }

  prove @slots.cells().size == if new_end == region.end { slot_count } else { new_end }
  prove same_outside(@slots.cells(), (old @slots).cells(), region.start, new_end)
  proof refit_keeps_edges(@slots.cells(), (old @slots).cells(), region.start, new_end)
  @update_knots(region.start, new_end)
  prove if (old self).is_fitted() { passes_through(@curve, @slots.cells()) }
  if resized.width() == @slots.size() or @grid.is_stale(@slots) {
    @fit_grid()
  } else {
    @grid.refit(@slots, region.start, new_end, proof_only((old @slots).cells()))
  }
}

// Returns how full the rest of a region is packed to leave room for a hot spot. If recent adds have
// landed elsewhere in the region too, the spot only gets its share of the room.
fn DepartureTable.capacity_beside(self, spot: HotSpot, region: Region, new_end: Int) -> Int {
  room = @capacity_of(Region { ..region, end: new_end }) - region.count
  near = @recent_adds_in(
    max(spot.edge - max_trail, region.start),
    min(spot.edge + max_trail, region.end),
  )
  region.count + room * (near + 1) / (@recent_adds_in(region.start, region.end) + 1)
}

fn DepartureTable.recent_adds_in(self, start: Int, end: Int) -> Int {
  @recent.count_in(@slots.tick(start), @slots.tick(end - 1))
}

// Splits a region at a hot spot that's just after its first `rank` departures, if there's room to.
fn Region.split(self, rank: Int, spot: HotSpot, capacity: Int) -> Parts? {
  proved require 0 <= rank <= @count, @start % piece_size == 0
  claim if result is some(parts) {
    parts.divide(self)
      and parts.before.count <= rank
      and (parts.after.count > 0 or parts.after.start == @end)
  }

  in_path = if spot.is_falling { rank } else { @count - rank }
  count = ((capacity - @count) * spot.passed / remembered).clamp(0, in_path)
  before = if spot.is_falling { rank - count } else { rank }
  after = @count - before - count
  start = @start + @width_for(before, capacity).round_up(piece_size)
  end = if after == 0 { @end } else { (@end - @width_for(after, capacity)).round_down(piece_size) }
  if end - start <= @width_for(count, capacity) { return none }
  Parts {
    before: Region { start: @start, end: start, count: before },
    path: Region { start, end, count },
    after: Region { start: end, end: @end, count: after },
  }
}

// Returns how many slots `count` departures need, at the load of a region that's filled to
// capacity. However badly that was chosen, they get a slot each.
fn Region.width_for(self, count: Int, capacity: Int) -> Int {
  width = count.mul_div(@width(), capacity, :up) else panic("a refitted region has some capacity")
  max(width, count)
}

// Its departures are packed after `earlier` others, which begin at slot `first`.
inline fn Region.spread<T: Owned>(
  self,
  edit slots: Slots<T>,
  edit occupancy: Occupancy,
  first: Int,
  earlier: Int,
) {
  slots.spread(edit occupancy, proof_only(first), first + earlier, @count, @start, @end)
}

// An add takes the gap beside it, so falling times have to sort after the spare slots.
fn DepartureTable.backdate(edit self, spare: Region) {
  spec before = (old @slots).cells()

  proved require 0 <= spare.start <= spare.end <= before.size
  proved require every slot in spare.start..spare.end { not before[slot].is_taken() }
  claim identical(@listing(), (old self).listing())
  claim @slots.cells().size == before.size
    and same_outside(@slots.cells(), before, spare.start, spare.end)

  proof @listing_is_sound()
  tick = if spare.start > 0 {
    @slots.tick(spare.start - 1)
  } else {
    min(@first_tick(), @slots.tick(0))
  }

  for slot in spare.start..spare.end {
    invariant @slots.cells().size == before.size
    invariant every i in 0..before.size {
      identical(
        @slots.cells()[i],
        if spare.start <= i < slot { Slot { ..before[i], tick } } else { before[i] },
      )
    }

    @slots.set_tick(slot, tick)
  }

  proof gaps_hold_nothing(@slots.cells(), before)
}

fn DepartureTable.fit_grid(edit self) { @grid.fit(@slots, @occupancy.next_taken(0) else 0) }

fn DepartureTable.first_tick(self) -> Tick { @slots.nearest_tick(@scale.first_tick()) }

// Moves to a finer scale that has a tick at `time`, and returns that tick.
fn DepartureTable.rescale_for(edit self, time: Micros) -> Tick {
  claim identical(@listing(), (old self).listing()) and @scale.exact_time(result) == time
  claim if (old self).is_fitted() { @is_fitted() }

  (coarse, fine) = (@scale, @scale.refined(time))
  @slots.rescale(coarse, fine)
  @scale = fine
  proof rescaling_keeps_listing((old @slots).cells(), @slots.cells(), coarse, fine)
  @recent = RecentAdds.new()
  @update_knots(0, @slots.size())
  @fit_grid()
  fine.tick_from(time)
}
