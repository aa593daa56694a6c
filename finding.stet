// Finds where an id lies among the slots.
//
// There are two searches for a serial number among one time's slots, and speed needs both.
// `slot_among` finds a train to get or cancel. Halving all the way, as `edge_beside` does, would
// make that about 1.6 times as slow at a busy time. `edge_beside` places a bookmark, whose train
// may be gone. Reading through the last piece, as `slot_among` does, is quicker in some tables, but
// at 60 trains to a time it's half as much work again, and slower if the slots are in the cache.

part of departures

// Returns the slot of the train that `id` names. A time's oldest train is tried first, which saves
// finding where the time ends.
inline fn DepartureTable.slot_of(self, id: DepartureId) -> Int? {
  spec cells = @slots.cells()

  claim if result is some(slot) {
    id.tag == @tag
      and 0 <= slot < cells.size
      and cells[slot].is_taken()
      and id.names(listed(cells[slot], @scale))
  } else {
    id.tag != @tag or every row in @listing() { not id.names(row) }
  }

  claim never panics
  claim terminates

  if id.tag != @tag { return none }
  proof rows_are_in_slots(cells, @scale)
  tick = try @scale.tick_at(id.micros)
  first = try @occupancy.next_taken(@edge_before(tick))
  if @slots.serial(first) == id.serial and @slots.tick(first) == tick { return first }
  @slot_among(first, @edge_before(tick + 1), id.serial)
}

// Finds a serial number in the slots of one time. It halves them down to a piece, and reads that.
inline fn DepartureTable.slot_among(self, first: Int, last: Int, serial: Int) -> Int? {
  spec cells = @slots.cells()

  proved require first >= 0, last <= cells.size
  proved require every j in first..last {
    every i in first..j {
      if cells[i].is_taken() and cells[j].is_taken() { serial_of(cells[i]) < serial_of(cells[j]) }
    }
  }

  claim if result is some(slot) {
    first <= slot < last and cells[slot].is_taken() and serial_of(cells[slot]) == serial
  } else {
    every slot in first..last {
      not (cells[slot].is_taken() and serial_of(cells[slot]) == serial)
    }
  }

  var start = first, end = last
  while end - start > piece_size {
    invariant first <= start and end <= last
    invariant every slot in first..last {
      if cells[slot].is_taken() and serial_of(cells[slot]) == serial { start <= slot < end }
    }

    middle = (start + end) / 2
    for next_middle in [(start + middle) / 2, (middle + end) / 2] {
      @slots.prefetch_around(next_middle)
    }

    match @occupancy.next_taken(middle) {
      some(slot) if slot < end and @slots.serial(slot) <= serial => start = slot
      else => end = middle
    }
  }

  var taken = @occupancy.taken_in(start, end)
  while taken.next(@occupancy) is some(slot) {
    invariant taken.follows(@occupancy) and taken.end == end and taken.start >= start
    invariant every passed in start..min(taken.start, end) {
      not (cells[passed].is_taken() and serial_of(cells[passed]) == serial)
    }

    if @slots.serial(slot) == serial { return slot }
  }

  none
}

type Side = before | after

// Returns an edge that's just before or just after the place of `id`. Another table's id may lie
// between two ticks, and then no slots are at its time.
inline fn DepartureTable.edge_beside(self, id: DepartureId, side: Side) -> Int {
  spec cells = @slots.cells()

  claim 0 <= result <= cells.size
  claim every slot in 0..cells.size {
    if cells[slot].is_taken() {
      (slot < result) == side.has_passed(listed(cells[slot], @scale), id)
    }
  }

  first = @edge_before(@scale.tick_from(id.micros))
  last = @edge_before(@scale.tick_after(id.micros))
  var start = first, end = last
  while start < end {
    invariant first <= start <= end <= last
    invariant every slot in first..start {
      if cells[slot].is_taken() { side.passes(serial_of(cells[slot]), id.serial) }
    }

    invariant every slot in end..last {
      if cells[slot].is_taken() { not side.passes(serial_of(cells[slot]), id.serial) }
    }

    decreases end - start

    middle = (start + end) / 2
    match @occupancy.next_taken(middle) {
      some(slot) if slot < end and side.passes(@slots.serial(slot), id.serial) => start = slot + 1
      else => end = middle
    }
  }

  start
}

// Whether `serial` comes before the edge on this side of `bookmarked`.
inline fn Side.passes(self, serial: Int, bookmarked: Int) -> Bool {
  match self {
    :before => serial < bookmarked
    :after => serial <= bookmarked
  }
}

spec fn Side.has_passed<T: Owned>(self, row: Listed<T>, id: DepartureId) -> Bool {
  match self {
    :before => id.is_after(row)
    :after => not id.is_before(row)
  }
}
