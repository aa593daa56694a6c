// What each change to the slots does to the places of the hash's knots.

part of departures

// Whether the curve's knots in the slots start..end are true, and the rest are as they were.
spec fn has_new_knots<T: Owned>(
  curve: Curve,
  before: Curve,
  cells: [Cell<T>],
  start: Int,
  end: Int,
) -> Bool {
  curve.knots.size == before.knots.size and every piece in 0..curve.knots.size {
    slot = piece * piece_size
    if start <= slot < end {
      slot < cells.size and curve.knots[piece] == cells[slot].tick
    } else {
      curve.knots[piece] == before.knots[piece]
    }
  }
}

proof fn same_ticks_same_edges<T: Owned>(after: [Cell<T>], before: [Cell<T>]) {
  require in_order(before),
    after.size == before.size,
    every i in 0..after.size { after[i].tick == before[i].tick }
  claim every tick: Tick { edge_of(after, tick) == edge_of(before, tick) }
}

proof fn shifting_moves_edges<T: Owned>(
  before: [Cell<T>],
  after: [Cell<T>],
  edge: Int,
  gap: Int,
  new: Cell<T>,
) {
  require is_shifted(after, before, edge, gap, new)
  claim every tick: Tick {
    edge_of(after, tick)
      == edge_of(before, tick) - Int(before[gap].tick < tick) + Int(new.tick < tick)
  } by {
    slot = edge - Int(gap < edge)
    prove identical(after.without(slot), before.without(gap))
    prove edge_of(after, tick) == edge_of(after.without(slot), tick) + Int(new.tick < tick)
  }
}

proof fn refit_keeps_edges<T: Owned>(after: [Cell<T>], before: [Cell<T>], start: Int, end: Int) {
  require in_order(after), in_order(before), same_outside(after, before, start, end)
  require 0 <= start <= end <= after.size, end == after.size or after.size == before.size
  claim keeps_edges_outside(after, before, start, end)

  prove every tick: Tick {
    if (start > 0 and tick <= after[start - 1].tick)
        or (end < after.size and tick > after[end].tick) {
      edge_of(after, tick) == edge_of(before, tick)
    }
  } by {
    edge_splits(after, tick)
  }
}
