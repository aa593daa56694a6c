// Scans that go on from an id. An id has all that's needed to find its place in the table's order,
// so its train needn't be there any more.

part of departures

// A bookmark came from a table with a different tag.
pub data WrongTag { table_tag: Int, id_tag: Int }

// Scans the departures whose ids are greater than `bookmark`, whether or not it's been canceled.
pub fn DepartureTable.onward_from(self, bookmark: DepartureId) -> Scan<T> fails WrongTag {
  claim fails == (bookmark.tag != @tag)
  claim if succeeds {
    identical(result.remaining(), @listing().filter(row => bookmark.is_before(row)))
  }

  claim if succeeds { result.tag() == @tag }
  claim never panics
  claim terminates

  @check_tag(bookmark)
  edge = @edge_beside(bookmark, :after)
  proof slots_list_matches(
    @slots.cells(),
    @scale,
    edge,
    @slots.size(),
    row => bookmark.is_before(row),
  )
  @scan_slots(edge, @slots.size())
}

// Scans backward through the departures whose ids are less than `bookmark`, whether or not it's
// been canceled.
pub fn DepartureTable.back_from(self, bookmark: DepartureId) -> BackwardScan<T> fails WrongTag {
  claim fails == (bookmark.tag != @tag)
  claim if succeeds {
    identical(result.remaining(), @listing().filter(row => bookmark.is_after(row)).reversed())
  }

  claim if succeeds { result.tag() == @tag }
  claim never panics
  claim terminates

  @check_tag(bookmark)
  edge = @edge_beside(bookmark, :before)
  proof slots_list_matches(@slots.cells(), @scale, 0, edge, row => bookmark.is_after(row))
  @scan_slots_backward(0, edge)
}

inline fn DepartureTable.check_tag(self, id: DepartureId) {
  if id.tag != @tag { fail WrongTag { table_tag: @tag, id_tag: id.tag } }
}

type Side = before | after

// Returns an edge that's just before or just after the place of `id`. Another table's id may lie
// between two ticks, and then no slots are at its time.
inline fn DepartureTable.edge_beside(self, id: DepartureId, side: Side) -> Int {
  spec cells = @slots.cells()

  claim 0 <= result <= cells.size
  claim every slot in 0..cells.size {
    if cells[slot].is_taken() {
      (slot < result) == side.has_passed(listed(cells[slot], @scale), id)
    }
  }

  first = @edge_before(@scale.tick_from(id.micros))
  last = @edge_before(@scale.tick_after(id.micros))
  var start = first, end = last
  while start < end {
    invariant first <= start <= end <= last
    invariant every slot in first..start {
      if cells[slot].is_taken() { side.passes(serial_of(cells[slot]), id.serial) }
    }

    invariant every slot in end..last {
      if cells[slot].is_taken() { not side.passes(serial_of(cells[slot]), id.serial) }
    }

    decreases end - start

    middle = (start + end) / 2
    match @occupancy.next_taken(middle) {
      some(slot) if slot < end and side.passes(@slots.serial(slot), id.serial) => start = slot + 1
      else => end = middle
    }
  }

  start
}

// Whether `serial` comes before the edge on this side of `bookmarked`.
inline fn Side.passes(self, serial: Int, bookmarked: Int) -> Bool {
  match self {
    :before => serial < bookmarked
    :after => serial <= bookmarked
  }
}

spec fn Side.has_passed<T: Owned>(self, row: Listed<T>, id: DepartureId) -> Bool {
  match self {
    :before => id.is_after(row)
    :after => not id.is_before(row)
  }
}
