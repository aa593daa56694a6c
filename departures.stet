// A table of departures that's a hash table and a sorted array at once.
//
// Its hash is a rising function that's fitted to the stored times, so departures lie in time order
// with gaps among them, and the next one after any moment is a short scan from that moment's home.

pub module

part backward
part bookmarks
part finding
part forecasting
part forward
part hashing
part listing
part placing
part planning
part refitting
part proofs/listing
part proofs/changes
part proofs/knots

import ./credit { Credit }
import ./curve { Curve, home_never_falls, piece_size }
import ./grid { Bracket, Grid, keeps_edges_outside }
import ./occupancy { Occupancy, TakenSlots, TakenSlotsBackward }
import ./recent { Cluster, RecentAdds, remembered }
import ./scale { Micros, Scale, Tick, end_of_time, moment_at }
import ./serials { Serials }
import ./slots {
  Cell, Entry, Reserve, SerialBase, Slot, Slots, edge_of, edge_splits, gaps_hold_nothing,
  has_same_departure, in_order, is_gathered, is_shifted, is_whole_words, no_reserve,
  only_gaps_differ, same_outside, serial_of, splits_at, taken_of,
}

// Names a departure in the table that returned it, and has that table's tag. Ids compare by time,
// then by tag, and then in the order that they were added.
pub type DepartureId { micros: Micros, pub readonly tag: Int, serial: Int }

DepartureId is Ordered

pub fn DepartureId.time(self) -> Moment { moment_at(@micros) }

// What a query returns. It borrows its train from the table.
pub data Departure<T: Owned> { id: DepartureId, time: Moment, train: read T }

// A scan asks for this many slots at once. The processor follows a longer one by itself.
const max_prefetch = 512

// Holds a train of any type T for each departure.
//
// The grid and the curve have the knots of the hash, and follow every change to the slots. That
// keeps searches short, but no answer depends on it. So `is_fitted` is claimed of each method, and
// not of the type, where the proofs of the answers could come to rely on it.
pub type DepartureTable<T: Owned> {
  slots: Slots<T>,
  scale: Scale,
  occupancy: Occupancy,
  grid: Grid,
  curve: Curve,
  recent: RecentAdds,
  credit: Credit,
  serials: Serials,
  pub readonly size: Size,
  pub readonly tag: Int,
}
  claim is_laid_out(@slots.cells(), @occupancy)
  claim serials_rise(@slots.cells()) and are_used(@slots.cells(), @scale, @serials)
  claim @size == @occupancy.number_in(0, @slots.cells().size)
  claim @slots.cells().size <= @occupancy.slot_count()
  claim @curve.knots.size == @slots.cells().size.ceil_div(piece_size) + 1
  claim every pub method except [get] {
    if (old self).is_fitted() { @is_fitted() }
  }
  claim every pub method except [get] { @tag == old @tag }

// `tag` can be any number, such as a station's code. The table's ids carry it, and an id with a
// different one is refused. Tables that share a tag can't tell their ids apart.
pub fn DepartureTable.new(tag: Int = 0) -> DepartureTable<T> {
  claim result.listing().size == 0 and result.is_fitted() and result.tag == tag

  DepartureTable.numbered_after(0, tag)
}

// Makes an empty table whose serial numbers are all above `last`.
fn DepartureTable.numbered_after(last: SerialBase, tag: Int) -> DepartureTable<T> {
  claim result.listing().size == 0 and result.is_fitted() and result.tag == tag
  claim identical(result.serials, Serials.new(last))

  slots = Slots<T>.new(last)
  var curve = Curve.new(1)
  curve.set_knot(0, slots.tick(0))
  proof gaps_list_nothing(slots.cells(), Scale.new())
  DepartureTable {
    slots,
    scale: Scale.new(),
    occupancy: Occupancy.new(1),
    grid: Grid.new(),
    curve,
    recent: RecentAdds.new(),
    credit: Credit.new(),
    serials: Serials.new(last),
    size: 0,
    tag,
  }
}

pub fn DepartureTable.is_empty(self) -> Bool { @size == 0 }

// Adds a departure after any others at the same time. Its id is one that this table has never
// returned before.
pub fn DepartureTable.add(edit self, time: Moment, take train: T) -> ignorable DepartureId {
  claim result.time() == time and result.tag == @tag
  claim identical(@listing(), with_added((old self).listing(), result.listed(train)))
  claim @has_issued(result) and not (old self).has_issued(result)
  claim every id: DepartureId {
    if (old self).has_issued(id) { @has_issued(id) }
  }

  proof @listing_is_sound()
  id = DepartureId { micros: time.micros(), tag: @tag, serial: @serials.next(time.micros()) }
  @insert(@scale.tick_at(id.micros) else @rescale_for(id.micros), id.serial, train)
  id
}

// Removes a departure and returns its train. Returns none if it had already been canceled, or if
// the id has a different tag.
pub fn DepartureTable.cancel(edit self, id: DepartureId) -> T? {
  spec before = (old self).listing()

  // Another table's id never cancels somebody else's train.
  claim if id.tag != @tag { result is none and identical(self, old self) }

  claim if id.tag == @tag {
    identical(@listing(), before.filter(row => not id.names(row)))
  }

  claim if id.tag == @tag { (result is none) == before.all(row => not id.names(row)) }
  claim every row in before {
    if id.tag == @tag and id.names(row) { identical(result, some(row.train)) }
  }

  claim every other: DepartureId { @has_issued(other) == (old self).has_issued(other) }

  slot = try @slot_of(id)
  proof @listing_is_sound()
  spec cells = @slots.cells()
  train = @slots.take_train(slot)
  @occupancy.mark_gap(slot)
  proof emptying_removes(cells, @slots.cells(), @scale, slot, id)
  @size -= 1
  proof same_ticks_same_edges(@slots.cells(), cells)
  proof if (old self).is_fitted() { @grid.knots_are_ticks() }
  proof slots_follow_listing(@slots.cells(), @occupancy, @scale, @serials)
  if @is_mostly_gaps() { @refit_all() }
  train
}

// Removes every departure, gives back their memory, and returns how many there were. The table is
// then like a new one with the same tag, except that it never gives out an old id again. So an id
// that a caller has kept can't name a train of the next timetable.
pub fn DepartureTable.clear(edit self) -> ignorable Size {
  claim result == (old self).listing().size
  claim @listing().size == 0 and @size == 0 and @is_fitted()
  claim every id: DepartureId {
    if (old self).has_issued(id) { @has_issued(id) }
  }

  proof @listing_is_sound()
  count = @size
  self = DepartureTable.numbered_after(@serials.highest(), @tag)
  count
}

// Returns a departure's train, or none if it's been canceled or the id has a different tag. To
// change the train in place, write `if edit board.get(id) is some(train)`.
pub fn DepartureTable.get(self, id: DepartureId) -> edit T? { @slots.train(try @slot_of(id)) }

inline fn DepartureTable.departure_in(self, taken_slot: Int) -> Departure<T> {
  spec cells = @slots.cells()

  claim 0 <= taken_slot < cells.size
    and cells[taken_slot].is_taken()
    and result.shows(listed(cells[taken_slot], @scale))

  Entry { time, serial, train } = @slots.entry(taken_slot, @scale)
  Departure { id: DepartureId { micros: time.micros(), tag: @tag, serial }, time, train }
}
