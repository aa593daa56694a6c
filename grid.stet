// The knots of the table's hash that are evenly spaced in time, so that they're found without a
// search. Each says how many slots are earlier than its tick, and the hash is linear between them.
//
// A busy timetable has a knot at every tick, and then each time's home is exactly where it begins.

part proofs/grid

import ./bases { Bases }
import ./scale { Tick, end_of_time }
import ./slots {
  Cell, Slots, edge_never_falls, edge_of, edge_splits, has_interval_ends, in_order, splits_at,
}

// A knot is stored as an offset from the first in its group. That keeps the grid small enough for
// the cache, and lets a long stretch of knots move in a few steps.
const group_bits = 8
const group_size = 1 << group_bits

// A change to this many knots in a row is made by one vector instruction.
const lanes = 16

// A group that has at most this many slots is quicker to refit slot by slot than knot by knot.
const max_thin_slots = 32

// Row `lanes + n` adds 1 to the first n knots, and row `lanes - n` takes 1 from them.
const steps_by_distance = rows_of_steps()

fn rows_of_steps() -> [[u16; lanes]; 2 * lanes + 1] {
  var rows = [[u16(0); lanes]; 2 * lanes + 1]
  for n in 1..=lanes {
    rows[lanes + n][..n].fill(1)
    rows[lanes - n][..n].fill(u16.wrap(-1))
  }

  rows
}

// Knot i is at tick `origin + (i << shift)`, and interval i is the ticks from there to the next.
// There's always at least one knot. Offsets wrap in a group that has over 65,535 slots, and aren't
// used there.
pub type Grid {
  origin: Tick,
  shift: Int where 0 <= it <= 62,
  bases: Bases,
  offsets: List<u16>,
  slots_when_fitted: Int,
}
  claim @offsets.size >= 1 and @bases.slots().size == @offsets.size.ceil_div(group_size)

// Whether each knot says how many of these slots are earlier than its tick.
pub spec fn Grid.is_true<T: Owned>(self, cells: [Cell<T>]) -> Bool {
  @is_well_formed()
    and every knot in 0..@offsets.size { @has_knot(knot, edge_of(cells, @exact_tick(knot))) }
}

// Whether the knots in start..end have moved by `step` slots, and the rest haven't.
spec fn Grid.has_moved(self, before: Grid, start: Int, end: Int, step: Int) -> Bool {
  @origin == before.origin
    and @shift == before.shift
    and @offsets.size == before.offsets.size
    and @is_well_formed()
    and before.is_well_formed()
    and (every group, base in @bases.slots() {
      base == before.bases.slots()[group] + if start <= group * group_size < end { step } else { 0 }
    })
    and every knot in 0..@offsets.size {
      moved = (if start <= knot < end { step } else { 0 })
        - if start <= knot / group_size * group_size < end { step } else { 0 }
      (before.offsets[knot] + moved - @offsets[knot]) % (1 << 16) == 0
    }
}

// Whether the knots have followed a slot from one tick to another.
pub spec fn Grid.has_replaced(self, before: Grid, old_tick: Tick, new_tick: Tick) -> Bool {
  opaque
  start = before.first_after(min(old_tick, new_tick))
  end = before.first_after(max(old_tick, new_tick))
  if before.is_well_formed() {
    @has_moved(before, start, end, if new_tick < old_tick { 1 } else { -1 })
  } else {
    true
  }
}

pub spec fn Grid.has_appended(self, before: Grid, tick: Tick) -> Bool {
  opaque
  if before.is_well_formed() {
    @has_moved(before, before.first_after(tick), @offsets.size, 1)
  } else {
    true
  }
}

spec fn Grid.first_after(self, tick: Int) -> Int {
  max(0, min(((tick - @origin) >> @shift) + 1, @offsets.size))
}

spec fn Grid.is_well_formed(self) -> Bool { @exact_tick(@offsets.size - 1) <= end_of_time }

spec fn Grid.exact_tick(self, knot: Int) -> Int { tick_at_knot(@origin, @shift, knot) }

spec fn tick_at_knot(origin: Int, shift: Int, knot: Int) -> Int {
  opaque

  require 0 <= shift

  origin + knot * (1 << shift)
}

spec fn Grid.has_knot(self, knot: Int, slot: Int) -> Bool {
  require 0 <= knot < @offsets.size, knot / group_size < @bases.slots().size

  base = @bases.slots()[knot / group_size]
  (base + @offsets[knot] - slot) % (1 << 16) == 0 and (knot % group_size != 0 or base == slot)
}

// A tick's edge is in `low..=high` if the knots are true, and `home` is a linear estimate of it.
pub data Bracket { low: Int, home: Int, high: Int }

fn max_knots(slot_count: Int) -> Int { 2 * slot_count + group_size }

pub fn Grid.new() -> Grid {
  Grid { origin: -end_of_time, shift: 0, bases: Bases.new(1), offsets: [0], slots_when_fitted: 0 }
}

// Chooses the knots' ticks again, to suit the slots from `first` on.
pub fn Grid.fit<T: Owned>(edit self, slots: Slots<T>, first: Int = 0) {
  claim if in_order(slots.cells()) { @is_true(slots.cells()) }

  // The ends may be left out, so that a few far-off times don't make every interval wide.
  count = slots.size()
  left_out = (count - first) / 64
  (early, late) = (slots.tick(first + left_out), slots.tick(count - 1 - left_out))
  margin = (late - early) / 8

  // Gaps before the first departure are room for earlier times, which will want knots too.
  lead = if first > left_out { 2 * margin } else { 0 }
  @origin = max(max(slots.tick(first), early - margin) - lead, -end_of_time)
  span = min(slots.tick(count - 1), late + margin) - @origin
  if span < 0 { panic("the slots are in order") }
  @shift = if span < max_knots(count) { 0 } else { u64(span / (count / 4 + 1)).bit_width() }
  @slots_when_fitted = count
  knot_count = (span >> @shift) + 1
  @bases = Bases.new(knot_count.ceil_div(group_size))
  @offsets = List.filled(knot_count, 0)
  @refit(slots, 0, count, proof_only(slots.cells()[..0]))
}

// Returns true if the array has doubled since the last fit, and a new one could be better.
pub fn Grid.is_stale<T: Owned>(self, slots: Slots<T>) -> Bool {
  count = slots.size()
  count > 2 * @slots_when_fitted
    and not (@shift == 0
      and @bases.at(0) <= count / 64
      and @interval_of(slots.tick(count - 1)) < @offsets.size)
}

inline fn Grid.interval_of(self, tick: Tick) -> Int {
  claim @exact_tick(result) <= tick < @exact_tick(result + 1)

  (tick - @origin) >> @shift
}

inline fn Grid.tick_of(self, knot: Int) -> Int {
  claim result == @exact_tick(knot)

  @origin + (knot << @shift)
}

inline fn Grid.slot_of(self, knot: Int) -> Int { @bases.at(knot >> group_bits) + @offsets[knot] }

// Returns the first knot that's later than `tick`, or the number of knots.
inline fn Grid.knot_after(self, tick: Tick) -> Int {
  claim result == @first_after(tick)

  (@interval_of(tick) + 1).clamp(0, @offsets.size)
}

// Returns a tick's home if every tick has a knot. In an overfull group, it's only a guess.
pub inline fn Grid.quick_home(self, tick: Tick) -> Int? {
  knot = tick - @origin
  if @shift == 0 and 0 <= knot < @offsets.size { @slot_of(knot) } else { none }
}

pub inline fn Grid.prefetch(self, tick: Tick) { @offsets.prefetch(@interval_of(tick)) }

// Returns the slot where a tick's interval starts, if the grid reaches it.
pub inline fn Grid.interval_start(self, tick: Tick) -> Int? {
  interval = @interval_of(tick)
  if 0 <= interval < @offsets.size { @slot_of(interval) } else { none }
}

// The bracket is inside the array even if the knots are wrong.
pub inline fn Grid.bracket(self, tick: Tick, slot_count: Size) -> Bracket {
  claim 0 <= result.low <= result.home <= result.high <= slot_count

  interval = @interval_of(tick)
  if interval < 0 {
    return Bracket { low: 0, home: 0, high: @bases.at(0).clamp(0, slot_count) }
  }

  knot = min(interval, @offsets.size - 1)
  (base, next_base) =
    (@bases.at(knot >> group_bits), @bases.get((knot >> group_bits) + 1) else slot_count)
  if next_base - base > u16.max_value() {
    return @interpolate(tick, base.clamp(0, slot_count), next_base.clamp(0, slot_count), group_bits)
  }

  low = @slot_of(knot).clamp(0, slot_count)
  if interval > knot { return Bracket { low, home: slot_count, high: slot_count } }
  high = if knot + 1 < @offsets.size { @slot_of(knot + 1) } else { slot_count }
  @interpolate(tick, low, high.clamp(low, slot_count), 0)
}

// `low` and `high` are the knots around the `1 << interval_bits` intervals that `tick` is in.
inline fn Grid.interpolate(self, tick: Tick, low: Int, high: Int, interval_bits: Int) -> Bracket {
  claim result.low == low and result.high == high and low <= result.home <= high

  fraction = (u64(tick - @origin) <<% 1) <<% (63 - min(@shift + interval_bits, 63))
  Bracket { low, home: low + Int(fraction.mul_high(u64(high - low))), high }
}

// Keeps the knots true when a slot with `new_tick` takes the place of one with `old_tick`.
pub inline fn Grid.replace(edit self, old_tick: Tick, new_tick: Tick) {
  claim @has_replaced(old self, old_tick, new_tick)

  (old_interval, new_interval) = (@interval_of(old_tick), @interval_of(new_tick))
  (first, distance) = (min(old_interval, new_interval) + 1, old_interval - new_interval)
  is_near = -lanes <= distance <= lanes and old_interval >> group_bits == new_interval >> group_bits
  if is_near and 1 <= first <= @offsets.size - lanes {
    edit row = @offsets[first..first + lanes]
    steps = steps_by_distance[distance + lanes]
    proof rows_have_steps(distance)
    for lane in 0..lanes {
      invariant has_added(
        @offsets,
        old @offsets,
        first,
        first + min(lane, distance.abs()),
        distance.sign(),
      )

      row[lane] +%= steps[lane]
    }

    prove (old_interval < new_interval or new_tick < old_tick or distance == 0)
      and (new_interval < old_interval or old_tick <= new_tick or distance == 0)
  } else {
    @move_between(old_tick, new_tick)
  }
}

fn Grid.move_between(edit self, old_tick: Tick, new_tick: Tick) {
  claim @has_replaced(old self, old_tick, new_tick)

  (start, end) = (@knot_after(min(old_tick, new_tick)), @knot_after(max(old_tick, new_tick)))
  @move_knots(start, end, if new_tick < old_tick { 1 } else { -1 })
}

fn Grid.move_knots(edit self, start: Int, end: Int, step: Int) {
  proved require 0 <= start <= end <= @offsets.size
  claim if (old self).is_well_formed() { @has_moved(old self, start, end, step) }

  (first_group, end_group) = (start.ceil_div(group_size), end.ceil_div(group_size))
  if first_group == end_group { return @move_offsets(start, end, step) }
  @move_offsets(start, first_group * group_size, step)
  @bases.move(first_group, end_group, step)
  @move_offsets(end, min(end_group * group_size, @offsets.size), -step)
}

inline fn Grid.move_offsets(edit self, start: Int, end: Int, step: Int) {
  claim has_added(@offsets, old @offsets, start, end, step)

  for edit offset in @offsets[start..end] { offset +%= u16.wrap(step) }
}

spec fn has_added(offsets: [u16], before: [u16], start: Int, end: Int, step: Int) -> Bool {
  offsets.size == before.size and every knot in 0..offsets.size {
    if start <= knot < end {
      (before[knot] + step - offsets[knot]) % (1 << 16) == 0
    } else {
      offsets[knot] == before[knot]
    }
  }
}

// Keeps the knots true when a slot is added at the end of the array.
pub inline fn Grid.append(edit self, tick: Tick) {
  claim @has_appended(old self, tick)

  if @interval_of(tick) + 1 < @offsets.size { @move_knots(@knot_after(tick), @offsets.size, 1) }
}

// Adds knots up to the tick of a new departure, unless it's far beyond the rest.
pub inline fn Grid.extend_to<T: Owned>(edit self, slots: Slots<T>, slot: Int, tick: Tick) {
  spec cells = slots.cells()

  claim if (old self).is_true(cells) and in_order(cells) and 0 <= slot <= cells.size {
    @is_true(cells)
  }

  interval = @interval_of(tick)
  if @offsets.size <= interval < max_knots(slots.size()) {
    var edge = slot
    while edge > 0 and @interval_of(slots.tick(edge - 1)) >= @offsets.size { edge -= 1 }
    proof if in_order(cells) { edge_splits(cells, @exact_tick(@offsets.size)) }
    @push_knots(slots, edge, interval + 1)
  }
}

// No slot before `start` may be as late as the first new knot.
fn Grid.push_knots<T: Owned>(edit self, slots: Slots<T>, start: Int, knot_count: Int) {
  spec cells = slots.cells()
  spec was_true = (old self).is_true(cells)
    and in_order(cells)
    and 0 <= start <= edge_of(cells, (old self).exact_tick(old @offsets.size))
    and (old self).exact_tick(knot_count - 1) <= end_of_time

  claim if was_true { @is_true(cells) }

  var edge = start
  for knot in @offsets.size..knot_count {
    invariant @offsets.size == knot
    invariant if was_true {
      @is_true(cells) and 0 <= edge <= edge_of(cells, @exact_tick(knot))
    }

    edge = slots.edge_from(edge, @tick_of(knot))
    if knot % group_size == 0 { @bases.push(edge) }
    @offsets.push(u16.wrap(edge - @bases.at(knot >> group_bits)))
  }
}

// Keeps the knots true after the slots in start..end have been refitted. They were `before`.
pub fn Grid.refit<T: Owned>(
  edit self,
  slots: Slots<T>,
  start: Int,
  end: Int,
  before: ProofOnly<List<Cell<T>>>,
) {
  spec cells = slots.cells()
  spec was_true = (old self).is_true(before)
    and in_order(cells)
    and keeps_edges_outside(cells, before, start, end)

  claim if was_true { @is_true(cells) }

  var knot = if start > 0 { @knot_after(slots.tick(start - 1)) } else { 0 }, edge = start
  end_knot = @knot_after(if end < slots.size() { slots.tick(end) } else { end_of_time })
  proof if was_true {
    @refit_covers_changes(cells, before, start, end, knot, end_knot)
  }

  // This is reused for each group, to save clearing it. An empty interval's entry isn't written, so
  // it keeps a slot from an earlier group. That's safe, since a refit only moves toward later
  // slots. The stale entry is then no later than this group's first slot, and `fill_by_knot` starts
  // from that slot and only takes an entry that's later.
  var interval_ends = [0; group_size]
  while knot < end_knot {
    invariant if was_true { @is_true_up_to(knot, cells, before) }
    invariant if was_true and knot < end_knot { 0 <= edge <= edge_of(cells, @exact_tick(knot)) }
    invariant if was_true {
      every noted in interval_ends { noted <= edge }
    }

    first_edge = slots.edge_from(edge, @tick_of(knot))
    if @empty_stretch_end(slots, knot, first_edge, end_knot) is some(stretch_end) {
      spec unmoved = self
      @move_knots(knot, stretch_end, first_edge - @bases.at(knot >> group_bits))
      proof if was_true {
        @empty_stretch_is_true(unmoved, cells, before, knot, stretch_end)
      }

      (knot, edge) = (stretch_end, first_edge)
      continue
    }

    stop = min(((knot >> group_bits) + 1) * group_size, end_knot)
    spec noted = interval_ends
    edge = slots.note_interval_ends(
      first_edge,
      @tick_of(knot),
      @shift,
      edit interval_ends[..stop - knot - 1],
    )
    proof if was_true {
      @interval_ends_are_edges(
        cells,
        knot,
        edge,
        interval_ends[..stop - knot - 1],
        noted[..stop - knot - 1],
      )
      edge_never_falls(cells, @exact_tick(stop - 1), @exact_tick(stop))
    }

    @refit_group(slots, knot, stop, first_edge, edge, interval_ends, before)
    knot = stop
  }
}

// If groups that had no slots and have none now start at `knot`, returns the knot where they end.
// They can all move as one. `edge` is the knot's new slot.
inline fn Grid.empty_stretch_end<T: Owned>(
  self,
  slots: Slots<T>,
  knot: Int,
  edge: Int,
  end_knot: Int,
) -> Int? {
  spec cells = slots.cells()

  proved require 0 <= knot < end_knot <= @offsets.size
  claim if result is some(end) {
    @spans_empty_groups(knot, end)
      and end < end_knot
      and (edge >= cells.size or @exact_tick(end) <= cells[edge].tick)
  }

  if knot % group_size != 0 { return none }
  next_interval = if edge < slots.size() { @interval_of(slots.tick(edge)) } else { end_knot }
  group = knot >> group_bits
  end_group = @bases.last_equal(group, min(next_interval, end_knot - 1) >> group_bits)
  if end_group > group { end_group * group_size } else { none }
}

// Whether the knots in start..end are whole groups that start at the same slot as the next one.
spec fn Grid.spans_empty_groups(self, start: Int, end: Int) -> Bool {
  0 <= start < end < @offsets.size
    and start % group_size == 0
    and end % group_size == 0
    and @bases.slots()[start / group_size] == @bases.slots()[end / group_size]
}

// Moves the knots in knot..stop, which are in one group, to the slots first_edge..=last_edge.
inline fn Grid.refit_group<T: Owned>(
  edit self,
  slots: Slots<T>,
  knot: Int,
  stop: Int,
  first_edge: Int,
  last_edge: Int,
  interval_ends: [Int; group_size],
  before: ProofOnly<List<Cell<T>>>,
) {
  spec cells = slots.cells()
  spec was_true = (old self).is_true_up_to(knot, cells, before)
    and in_order(cells)
    and first_edge == edge_of(cells, (old self).exact_tick(knot))
    and last_edge == edge_of(cells, (old self).exact_tick(stop - 1))
    and (old self).has_edges(cells, knot, interval_ends[..stop - knot - 1])

  proved require 0 <= knot < stop <= min((knot / group_size + 1) * group_size, @offsets.size)
  claim if was_true { @is_true_up_to(stop, cells, before) }

  group = knot >> group_bits
  if knot % group_size == 0 {
    group_end = min((group + 1) * group_size, @offsets.size)
    step = first_edge - @bases.at(group)
    @bases.move(group, group + 1, step)
    @move_offsets(stop, group_end, -step)
  }

  base = @bases.at(group)
  if last_edge - first_edge <= max_thin_slots {
    @fill_by_slot(slots, knot, stop, first_edge, last_edge, base)
  } else {
    @fill_by_knot(slots, knot, stop, first_edge, interval_ends, base)
  }
}

// Sets the offsets from `base` of the knots in knot..stop, with a step for each knot. A knot's slot
// is where the interval before it ends, or the same as the previous knot's if that one's empty.
inline fn Grid.fill_by_knot<T: Owned>(
  edit self,
  slots: Slots<T>,
  knot: Int,
  stop: Int,
  first_edge: Int,
  interval_ends: [Int; group_size],
  base: Int,
) {
  spec cells = slots.cells()
  spec has_ends = first_edge == edge_of(cells, (old self).exact_tick(knot))
    and (old self).has_edges(cells, knot, interval_ends[..stop - knot - 1])

  proved require 0 <= knot < stop <= min(knot + group_size, @offsets.size)
  claim if has_ends { @has_offsets(old @offsets, cells, knot, stop, base) }

  var knot_slot = first_edge
  for index, edit offset in @offsets[knot..stop] {
    invariant if has_ends and knot + index < stop {
      knot_slot == edge_of(cells, @exact_tick(knot + index))
    }

    invariant if has_ends { @has_offsets(old @offsets, cells, knot, knot + index, base) }

    offset = u16.wrap(knot_slot - base)
    knot_slot = max(knot_slot, interval_ends[index])
  }
}

// Sets the offsets from `base` of the knots in knot..stop, with a step for each slot. All the knots
// between one slot's tick and the next get the same offset, so that whole run is filled at once.
inline fn Grid.fill_by_slot<T: Owned>(
  edit self,
  slots: Slots<T>,
  knot: Int,
  stop: Int,
  first_edge: Int,
  last_edge: Int,
  base: Int,
) {
  spec cells = slots.cells()
  spec has_ends = in_order(cells)
    and first_edge == edge_of(cells, (old self).exact_tick(knot))
    and last_edge == edge_of(cells, (old self).exact_tick(stop - 1))

  proved require 0 <= knot < stop <= @offsets.size
  claim if has_ends { @has_offsets(old @offsets, cells, knot, stop, base) }

  proof if has_ends { @edges_split_slots(cells) }
  var next = knot
  for slot in first_edge..last_edge {
    invariant if has_ends {
      knot <= next < stop
        and slot <= edge_of(cells, @exact_tick(next))
        and (next == knot or edge_of(cells, @exact_tick(next - 1)) < slot)
        and @has_offsets(old @offsets, cells, knot, next, base)
    }

    after = @interval_of(slots.tick(slot)) + 1
    @offsets[next..after].fill(u16.wrap(slot - base))
    next = after
  }

  @offsets[next..stop].fill(u16.wrap(last_edge - base))
}

// Whether the knots in start..end are true from `base`, and the other offsets are as they were.
spec fn Grid.has_offsets<T: Owned>(
  self,
  before: [u16],
  cells: [Cell<T>],
  start: Int,
  end: Int,
  base: Int,
) -> Bool {
  @offsets.size == before.size and every knot in 0..@offsets.size {
    if start <= knot < end {
      (base + @offsets[knot] - edge_of(cells, @exact_tick(knot))) % (1 << 16) == 0
    } else {
      @offsets[knot] == before[knot]
    }
  }
}

// Whether a change to the slots in start..end has moved no edge outside them.
pub spec fn keeps_edges_outside<T: Owned>(
  cells: [Cell<T>],
  before: [Cell<T>],
  start: Int,
  end: Int,
) -> Bool {
  0 <= start <= end <= cells.size and every tick: Tick {
    if (start > 0 and tick <= cells[start - 1].tick)
        or (end < cells.size and tick > cells[end].tick) {
      edge_of(cells, tick) == edge_of(before, tick)
    }
  }
}
