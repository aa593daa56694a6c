// What each change to the slots does to the listing.

part of departures

// A new departure's serial number is above the others at its time, and won't be given again.
spec fn can_add<T: Owned>(rows: [Listed<T>], serials: Serials, new: Listed<T>) -> Bool {
  has_used_id(serials, new.micros, new.serial)
    and every row in rows { row.micros != new.micros or row.serial < new.serial }
}

// Whether there are only departures between an edge and a gap.
spec fn is_next_gap(occupancy: Occupancy, edge: Int, gap: Int) -> Bool {
  not occupancy.has(gap)
    and every slot in min(gap + 1, edge)..max(gap, edge) { occupancy.has(slot) }
}

proof fn adding_keeps_order<T: Owned>(rows: [Listed<T>], serials: Serials, new: Listed<T>) {
  require is_in_id_order(rows), has_used_ids(serials, rows), can_add(rows, serials, new)
  claim is_in_id_order(with_added(rows, new)) and has_used_ids(serials, with_added(rows, new))
  claim with_added(rows, new).size == rows.size + 1
}

proof fn edge_divides_listing<T: Owned>(cells: [Cell<T>], scale: Scale, edge: Int, new: Cell<T>) {
  require splits_at(cells, edge, new.tick + 1), new.is_taken()
  claim identical(
    with_added(listing_of(cells, scale), listed(new, scale)),
    listing_of(cells[..edge], scale) + [listed(new, scale)] + listing_of(cells[edge..], scale),
  )

  added = listed(new, scale)
  slots_list_matches(cells, scale, 0, edge, row => row.micros <= added.micros)
  slots_list_matches(cells, scale, edge, cells.size, row => row.micros > added.micros)
}

proof fn appending_adds<T: Owned>(before: [Cell<T>], after: [Cell<T>], scale: Scale) {
  spec new = after[before.size]

  require after.size == before.size + 1, identical(after[..before.size], before), new.is_taken()
  require splits_at(before, before.size, new.tick + 1)

  claim identical(
    listing_of(after, scale),
    with_added(listing_of(before, scale), listed(new, scale)),
  )

  edge_divides_listing(before, scale, before.size, new)
  listing_splits_around(after, scale, before.size)
}

proof fn shifting_adds<T: Owned>(
  before: [Cell<T>],
  after: [Cell<T>],
  scale: Scale,
  edge: Int,
  gap: Int,
  new: Cell<T>,
) {
  require is_shifted(after, before, edge, gap, new), new.is_taken(), not before[gap].is_taken()
  require splits_at(before, edge, new.tick + 1)
  claim identical(
    listing_of(after, scale),
    with_added(listing_of(before, scale), listed(new, scale)),
  )

  edge_divides_listing(before, scale, edge, new)
  if gap >= edge {
    listing_splits_around(after, scale, edge)
    dropping_gap_keeps_listing(before[edge..], after[edge + 1..], scale, gap - edge)
  } else {
    listing_splits_around(after, scale, edge - 1)
    dropping_gap_keeps_listing(before[..edge], after[..edge - 1], scale, gap)
  }
}

proof fn dropping_gap_keeps_listing<T: Owned>(
  before: [Cell<T>],
  after: [Cell<T>],
  scale: Scale,
  gap: Int,
) {
  require 0 <= gap < before.size, not before[gap].is_taken(), after.size == before.size - 1
  require every i in 0..after.size {
    identical(after[i], before[if i < gap { i } else { i + 1 }])
  }

  claim identical(listing_of(after, scale), listing_of(before, scale))

  listing_splits_around(before, scale, gap)
  listing_splits(after, scale, gap)
}

proof fn shifting_keeps_layout<T: Owned>(
  before: [Cell<T>],
  after: [Cell<T>],
  old_marks: Occupancy,
  marks: Occupancy,
  edge: Int,
  gap: Int,
  new: Cell<T>,
) {
  require is_laid_out(before, old_marks), is_shifted(after, before, edge, gap, new), new.is_taken()
  require splits_at(before, edge, new.tick + 1), is_next_gap(old_marks, edge, gap)
  require every slot: Int { marks.has(slot) == (slot == gap or old_marks.has(slot)) }
  claim is_laid_out(after, marks)
}

proof fn emptying_removes<T: Owned>(
  before: [Cell<T>],
  after: [Cell<T>],
  scale: Scale,
  slot: Int,
  id: DepartureId,
) {
  spec rows = listing_of(before, scale)

  require 0 <= slot < before.size, before[slot].is_taken(), id.names(listed(before[slot], scale))
  require identical(after, before.with_item_at(slot, before[slot].emptied())), is_in_id_order(rows)

  claim identical(listing_of(after, scale), rows.filter(row => not id.names(row)))
  claim is_in_id_order(listing_of(after, scale)) and listing_of(after, scale).size == rows.size - 1
  claim any row in rows { id.names(row) }
  claim every row in rows {
    if id.names(row) { identical(row, listed(before[slot], scale)) }
  }

  listing_splits_around(before, scale, slot)
  listing_splits_around(after, scale, slot)
  prove identical(after[..slot], before[..slot])
    and identical(after[slot + 1..], before[slot + 1..])
  (earlier, later) = (listing_of(before[..slot], scale), listing_of(before[slot + 1..], scale))
  prove identical(rows[earlier.size], listed(before[slot], scale))
  prove every i in 0..later.size {
    identical(later[i], rows[earlier.size + 1 + i]) and not id.names(later[i])
  }

  filter_all(earlier, row => not id.names(row))
  filter_all(later, row => not id.names(row))
}

proof fn departure_is_still_there<T: Owned>(
  before: [Cell<T>],
  after: [Cell<T>],
  scale: Scale,
  slot: Int,
) {
  require identical(listing_of(after, scale), listing_of(before, scale))
  require 0 <= slot < before.size, before[slot].is_taken()
  claim any moved in 0..after.size { after[moved].tick == before[slot].tick }

  listing_splits_around(before, scale, slot)
  rows_are_in_slots(after, scale)
}

// Gaps are added at the end of the array, or dropped from it.
proof fn resizing_keeps_listing<T: Owned>(before: [Cell<T>], after: [Cell<T>], scale: Scale) {
  spec kept = min(before.size, after.size)

  require every i in 0..kept { identical(after[i], before[i]) }
  require every i in kept..before.size { not before[i].is_taken() }
  require every i in kept..after.size { not after[i].is_taken() }

  claim identical(listing_of(after, scale), listing_of(before, scale))

  listing_splits(after, scale, kept)
  gaps_list_nothing(before[kept..], scale)

  // New gaps list nothing, just as the dropped ones did.
  gaps_list_nothing(after[kept..], scale)
}

proof fn rescaling_keeps_listing<T: Owned>(
  before: [Cell<T>],
  after: [Cell<T>],
  coarse: Scale,
  fine: Scale,
) {
  require after.size == before.size
  require every i in 0..before.size { has_same_departure(after[i], fine, before[i], coarse) }
  claim identical(listing_of(after, fine), listing_of(before, coarse))

  if before.size > 0 {
    last = before.size - 1
    rescaling_keeps_listing(before[..last], after[..last], coarse, fine)
    listing_splits_around(before, coarse, last)
    listing_splits_around(after, fine, last)
  }
}

// Whether the slots are as they were, but for a new train in the one that `id` names.
spec fn has_new_train<T: Owned>(
  after: [Cell<T>],
  before: [Cell<T>],
  scale: Scale,
  id: DepartureId,
  train: T,
) -> Bool {
  after.size == before.size and every slot, cell in before {
    if cell.is_taken() and id.names(listed(cell, scale)) {
      identical(after[slot], Slot { ..cell, content: :taken(id.serial, train) })
    } else {
      identical(after[slot], cell)
    }
  }
}

proof fn new_train_is_listed<T: Owned>(
  after: [Cell<T>],
  before: [Cell<T>],
  scale: Scale,
  id: DepartureId,
  train: T,
) {
  require has_new_train(after, before, scale, id, train)
  claim identical(listing_of(after, scale), with_train(listing_of(before, scale), id, train))

  if before.size > 0 {
    last = before.size - 1
    new_train_is_listed(after[..last], before[..last], scale, id, train)
    listing_splits_around(before, scale, last)
    listing_splits_around(after, scale, last)
  }
}

internal proof fn DepartureTable.follows_edit(
  self,
  before: DepartureTable<T>,
  id: DepartureId,
  train: T,
) {
  require identical(self, DepartureTable { ..before, slots: @slots })
  require has_new_train(@slots.cells(), before.slots.cells(), @scale, id, train)
  claim identical(@listing(), with_train(before.listing(), id, train))
  claim if before.is_fitted() { @is_fitted() }

  new_train_is_listed(@slots.cells(), before.slots.cells(), @scale, id, train)
  same_ticks_same_edges(@slots.cells(), before.slots.cells())
}
