// How the slots and the listing correspond.

part of departures

proof fn listing_splits<T: Owned>(cells: [Cell<T>], scale: Scale, at: Int) {
  require 0 <= at <= cells.size
  claim identical(
    listing_of(cells, scale),
    listing_of(cells[..at], scale) + listing_of(cells[at..], scale),
  )
}

proof fn listing_splits_around<T: Owned>(cells: [Cell<T>], scale: Scale, slot: Int) {
  spec before = listing_of(cells[..slot], scale)
  spec after = listing_of(cells[slot + 1..], scale)

  require 0 <= slot < cells.size

  claim if cells[slot].is_taken() {
    identical(listing_of(cells, scale), before + [listed(cells[slot], scale)] + after)
  } else {
    identical(listing_of(cells, scale), before + after)
  }

  listing_splits(cells[slot..], scale, 1)
}

proof fn rows_are_in_slots<T: Owned>(cells: [Cell<T>], scale: Scale) {
  claim every row in listing_of(cells, scale) {
    any slot in 0..cells.size {
      cells[slot].is_taken() and identical(row, listed(cells[slot], scale))
    }
  }
}

proof fn gaps_list_nothing<T: Owned>(cells: [Cell<T>], scale: Scale) {
  require every cell in cells { not cell.is_taken() }
  claim listing_of(cells, scale).size == 0
}

// What start..end lists begins with its first taken slot.
proof fn listing_starts_at<T: Owned>(
  cells: [Cell<T>],
  scale: Scale,
  start: Int,
  first: Int?,
  end: Int,
) {
  spec rows = listing_of(cells[start..end], scale)

  require 0 <= start <= (first else end) <= end <= cells.size
  require if first is some(slot) { slot < end and cells[slot].is_taken() }
  require every slot in start..(first else end) { not cells[slot].is_taken() }

  claim if first is some(slot) {
    identical(rows, [listed(cells[slot], scale)] + listing_of(cells[slot + 1..end], scale))
  } else {
    rows.size == 0
  }

  if first is some(slot) {
    listing_splits_around(cells[start..end], scale, slot - start)
  }
}

// What start..end lists ends with its last taken slot.
proof fn listing_ends_at<T: Owned>(
  cells: [Cell<T>],
  scale: Scale,
  start: Int,
  last: Int?,
  end: Int,
) {
  spec rows = listing_of(cells[start..end], scale)

  require 0 <= start <= end <= cells.size
  require if last is some(slot) { start <= slot < end and cells[slot].is_taken() }
  require every slot in (last else start - 1) + 1..end { not cells[slot].is_taken() }

  claim if last is some(slot) {
    identical(rows, listing_of(cells[start..slot], scale) + [listed(cells[slot], scale)])
  } else {
    rows.size == 0
  }

  if last is some(slot) {
    listing_splits_around(cells[start..end], scale, slot - start)
  }
}

// If a test picks the departures in start..end, those slots list just what passes it.
proof fn slots_list_matches<T: Owned>(
  cells: [Cell<T>],
  scale: Scale,
  start: Int,
  end: Int,
  matches: fn(Listed<T>) -> Bool,
) {
  require 0 <= start <= end <= cells.size
  require every slot in 0..cells.size {
    if cells[slot].is_taken() { matches(listed(cells[slot], scale)) == (start <= slot < end) }
  }

  claim identical(listing_of(cells[start..end], scale), listing_of(cells, scale).filter(matches))

  listing_splits(cells[..end], scale, start)
  rows_are_in_slots(cells[..start], scale)
  filter_none(listing_of(cells[..start], scale), matches)
  filter_all(listing_of(cells[start..end], scale), matches)
  filter_none(listing_of(cells[end..], scale), matches)
}

proof fn same_taken_same_listing<T: Owned>(before: [Cell<T>], after: [Cell<T>], scale: Scale) {
  require identical(taken_of(after), taken_of(before))
  claim identical(listing_of(after, scale), listing_of(before, scale))
}

proof fn listing_follows_slots<T: Owned>(cells: [Cell<T>], scale: Scale) {
  require in_order(cells), serials_rise(cells)
  claim is_in_id_order(listing_of(cells, scale))

  if cells.size > 0 {
    last = cells.size - 1
    listing_follows_slots(cells[..last], scale)
    listing_splits_around(cells, scale, last)
    rows_are_in_slots(cells[..last], scale)
  }
}

// A change restores the table's claims by way of its listing.
proof fn slots_follow_listing<T: Owned>(
  cells: [Cell<T>],
  occupancy: Occupancy,
  scale: Scale,
  serials: Serials,
) {
  spec rows = listing_of(cells, scale)

  require is_laid_out(cells, occupancy),
    cells.size <= 1 << 56,
    is_in_id_order(rows),
    has_used_ids(serials, rows)

  claim serials_rise(cells) and are_used(cells, scale, serials)
  claim occupancy.number_in(0, cells.size) == rows.size

  prove every j in 0..cells.size {
    every i in 0..j {
      if cells[i].is_taken() and cells[j].is_taken() {
        listed(cells[i], scale).is_before(listed(cells[j], scale))
      }
    }
  } by {
    slots_are_in_id_order(cells, scale, j)
  }

  prove every i in 0..cells.size {
    if cells[i].is_taken() {
      has_used_id(serials, scale.exact_time(cells[i].tick), serial_of(cells[i]))
    }
  } by {
    listing_splits_around(cells, scale, i)
  }
}

proof fn slots_are_in_id_order<T: Owned>(cells: [Cell<T>], scale: Scale, slot: Int) {
  require is_in_id_order(listing_of(cells, scale)), 0 <= slot < cells.size
  claim every i in 0..slot {
    if cells[i].is_taken() and cells[slot].is_taken() {
      listed(cells[i], scale).is_before(listed(cells[slot], scale))
    }
  } by {
    listing_splits_around(cells, scale, slot)
    listing_splits_around(cells[..slot], scale, i)
  }
}

proof fn bitmap_counts_rows<T: Owned>(
  cells: [Cell<T>],
  occupancy: Occupancy,
  scale: Scale,
  end: Int,
) {
  require is_laid_out(cells, occupancy), 0 <= end <= cells.size <= 1 << 56
  claim occupancy.number_in(0, end) == listing_of(cells[..end], scale).size

  if end > 0 {
    bitmap_counts_rows(cells, occupancy, scale, end - 1)
    listing_splits_around(cells[..end], scale, end - 1)
    gaps_list_nothing(cells[..end][end..], scale)
  }
}

proof fn counts_add_up(occupancy: Occupancy, start: Int, middle: Int, end: Int) {
  require start <= middle <= end
  claim occupancy.number_in(start, end)
    == occupancy.number_in(start, middle) + occupancy.number_in(middle, end)
  claim if middle < end and occupancy.has(middle) { occupancy.number_in(middle, end) > 0 }
}
