// The plain list that a table stands for. The table's claims are written in these terms, which are
// never compiled.

part of departures

// A departure, with its time in microseconds.
pub spec data Listed<T: Owned> { micros: Int, serial: Int, train: T }

// The departures in the order that they lie in the array.
pub spec fn DepartureTable.listing(self) -> [Listed<T>] { listing_of(@slots.cells(), @scale) }

// Every table lists its departures by time, and equal times by their serial numbers, which `add`
// gives out in rising order. So none is there twice.
pub proof fn DepartureTable.listing_is_sound(self) {
  claim is_in_id_order(@listing()) and @listing().size == @size
  claim has_used_ids(@serials, @listing())

  listing_follows_slots(@slots.cells(), @scale)
  rows_are_in_slots(@slots.cells(), @scale)
  bitmap_counts_rows(@slots.cells(), @occupancy, @scale, @slots.cells().size)
}

// This is `get`'s claim, since a function that lends a place can't have one of its own.
pub proof fn DepartureTable.get_finds_train(self, id: DepartureId) {
  claim if id.tag != @tag and @get(id) returns train { train is none }
  claim if id.tag == @tag and @get(id) returns train {
    (train is none) == @listing().all(row => not id.names(row)) and every row in @listing() {
      if id.names(row) { identical(train, some(row.train)) }
    }
  }

  rows_are_in_slots(@slots.cells(), @scale)
  if @slot_of(id) returns some(slot) {
    @listing_is_sound()
    emptying_removes(
      @slots.cells(),
      @slots.cells().with_item_at(slot, @slots.cells()[slot].emptied()),
      @scale,
      slot,
      id,
    )
  }
}

// The same list, with a new departure after all those that aren't later.
pub spec fn with_added<T: Owned>(rows: [Listed<T>], new: Listed<T>) -> [Listed<T>] {
  opaque
  rows.filter(row => row.micros <= new.micros) + [new] + rows.filter(row => row.micros > new.micros)
}

// The same list, with another train in the departure that `id` names.
pub spec fn with_train<T: Owned>(rows: [Listed<T>], id: DepartureId, train: T) -> [Listed<T>] {
  rows.map(row => if id.names(row) { id.listed(train) } else { row })
}

pub spec fn is_in_id_order<T: Owned>(rows: [Listed<T>]) -> Bool {
  opaque
  every j in 0..rows.size {
    every i in 0..j { rows[i].is_before(rows[j]) }
  }
}

pub spec fn Listed.is_before(self, other: Listed<T>) -> Bool {
  @micros < other.micros or (@micros == other.micros and @serial < other.serial)
}

// A row has no tag, so this is only meant for an id with the tag of the row's table.
pub spec fn DepartureId.names<T: Owned>(self, row: Listed<T>) -> Bool {
  row.micros == @micros and row.serial == @serial
}

// Whether this id is less than the row's, if they have the same tag.
pub spec fn DepartureId.is_before<T: Owned>(self, row: Listed<T>) -> Bool {
  @listed(row.train).is_before(row)
}

// Whether this id is greater than the row's, if they have the same tag.
pub spec fn DepartureId.is_after<T: Owned>(self, row: Listed<T>) -> Bool {
  row.is_before(@listed(row.train))
}

pub spec fn DepartureId.listed<T: Owned>(self, train: T) -> Listed<T> {
  Listed { micros: @micros, serial: @serial, train }
}

pub spec fn Departure.shows(self, row: Listed<T>) -> Bool {
  @id.names(row) and @time.micros() == row.micros and identical(@train, row.train)
}

// What a scan has yet to return.
pub spec fn Scan.remaining(self) -> [Listed<T>] {
  listing_of(@source.slots.cells()[min(@taken.start, @taken.end)..@taken.end], @source.scale)
}

// The tag of the ids that a scan returns.
pub spec fn Scan.tag(self) -> Int { @source.tag }

// What a backward scan has yet to return, in the order that it will.
pub spec fn BackwardScan.remaining(self) -> [Listed<T>] {
  listing_of(@source.slots.cells()[min(@taken.start, @taken.end)..@taken.end], @source.scale)
    .reversed()
}

pub spec fn BackwardScan.tag(self) -> Int { @source.tag }

// Whether `add` will never return this id from now on.
pub spec fn DepartureTable.has_issued(self, id: DepartureId) -> Bool {
  @serials.has_used(id.micros, id.serial)
}

spec fn has_used_ids<T: Owned>(serials: Serials, rows: [Listed<T>]) -> Bool {
  every row in rows { has_used_id(serials, row.micros, row.serial) }
}

spec fn has_used_id(serials: Serials, micros: Int, serial: Int) -> Bool {
  -(1 << 59) <= micros <= 1 << 59
    and Int.min_value() <= serial <= Int.max_value()
    and serials.has_used(micros, serial)
}

// The ticks never fall, even in the gaps, and the bitmap has exactly the taken slots.
spec fn is_laid_out<T: Owned>(cells: [Cell<T>], occupancy: Occupancy) -> Bool {
  in_order(cells) and every slot: Int {
    occupancy.has(slot) == (0 <= slot < cells.size and cells[slot].is_taken())
  }
}

// These two don't read the trains, so that a caller who edits one through `get` plainly keeps them.
spec fn serials_rise<T: Owned>(cells: [Cell<T>]) -> Bool {
  every j in 0..cells.size {
    every i in 0..j {
      if cells[i].is_taken() and cells[j].is_taken() and cells[i].tick == cells[j].tick {
        serial_of(cells[i]) < serial_of(cells[j])
      }
    }
  }
}

spec fn are_used<T: Owned>(cells: [Cell<T>], scale: Scale, serials: Serials) -> Bool {
  every cell in cells {
    if cell.is_taken() {
      has_used_id(serials, scale.exact_time(cell.tick), serial_of(cell))
    }
  }
}

spec fn listing_of<T: Owned>(cells: [Cell<T>], scale: Scale) -> [Listed<T>] {
  opaque
  taken_of(cells).map(cell => listed(cell, scale))
}

spec fn listed<T: Owned>(cell: Cell<T>, scale: Scale) -> Listed<T> {
  require cell.is_taken()

  :taken(serial, train) = cell.content else never
  Listed { micros: scale.exact_time(cell.tick), serial, train }
}
