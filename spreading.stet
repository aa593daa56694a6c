// The loops that move a region's departures in a refit. They work in place, and only move a train
// by swapping two slots.

part of slots

// Departures at one time stay together, but there are gaps after this many.
const max_run = 32

// Packs the departures in start..end at `start`, which has to be where a word of the bitmap starts.
// The region isn't usable again until it's spread.
pub fn Slots.gather(edit self, edit occupancy: Occupancy, start: Size, end: Size) {
  if @is_narrow() {
    gather_items(edit @narrow[start..end], edit occupancy, start / 64)
  } else {
    gather_items(edit @wide[start..end], edit occupancy, start / 64)
  }
}

simd fn gather_items<Item>(edit items: [Item], edit occupancy: Occupancy, first_word: Int) {
  var packed = 0
  for base in 0..items.size by 64 {
    var taken = occupancy.word(first_word + base / 64)
    occupancy.set_word(first_word + base / 64, 0)
    while taken != 0 {
      items.swap(packed, base + taken.trailing_zeros())
      packed += 1
      taken &= taken - 1
    }
  }
}

// Spreads the `count` departures that are packed at `source` over start..end, with gaps between
// their times. The slots from `end` on have to be in place.
pub fn Slots.spread(
  edit self,
  edit occupancy: Occupancy,
  source: Size,
  count: Size,
  start: Size,
  end: Size,
) {
  // An empty part at the end of the array may start inside a word that still has packed departures.
  if start == end { return }
  if @is_narrow() {
    move_apart(edit @narrow, edit occupancy, source, count, start, end)
    time_gaps(edit @narrow, occupancy, start, end)
  } else {
    move_apart(edit @wide, edit occupancy, source, count, start, end)
    time_gaps(edit @wide, occupancy, start, end)
  }
}

// It starts with the last departure, so that each moves into a gap.
simd fn move_apart<K: Plain + Equal, S, T: Owned>(
  edit items: [Slot<K, S, T>],
  edit occupancy: Occupancy,
  source: Size,
  count: Size,
  start: Size,
  end: Size,
) {
  if count == 0 { return }

  // `even_gaps` is how many gaps would be before a departure if they were evenly spaced. It has as
  // many bits of fraction as will fit.
  var gaps = end - start - count
  point = 62 - gaps.bit_width()
  var even_gaps = gaps << point, later = items[source + count - 1].tick
  step = even_gaps / count
  var word = (end - 1) >> 6, taken = u64(0)
  for rank in reverse 0..count {
    // Inside a run, the limit is out of reach. That saves a branch that would be hard to predict.
    tick = items[source + rank].tick
    is_in_run = (tick == later) & (rank % max_run != 0)
    gaps = min(gaps, (even_gaps >> point) | (Int(is_in_run) << 62))
    slot = start + rank + gaps
    items.swap(source + rank, slot)
    if slot >> 6 != word {
      occupancy.set_word(word, taken)
      (word, taken) = (slot >> 6, 0)
    }

    taken |= bit(slot)
    later = tick
    even_gaps -= step
  }

  occupancy.set_word(word, taken)
}

// Gives each gap the tick of the slot after it, so an add finds a gap right after the others at its
// time. The array only ends in a gap here if that's its only slot.
simd fn time_gaps<K: Plain, S, T: Owned>(
  edit items: [Slot<K, S, T>],
  occupancy: Occupancy,
  start: Size,
  end: Size,
) {
  last = min(end, items.size - 1)
  for word in reverse start / 64..last.ceil_div(64) {
    var gaps = ~occupancy.word(word) & (u64.max_value() >> max(word * 64 + 64 - last, 0))
    while gaps != 0 {
      gap = word * 64 + gaps.bit_width() - 1
      items[gap].tick = items[gap + 1].tick
      gaps ^= bit(gap)
    }
  }
}
