// The array that holds the departures, in time order among gaps.

import ./curve { Micros, start_of_time }
import ./search { boundary_near }

// A gap has a time too, which is somewhere from the time before it to the time after it, so that a
// search needn't tell the two kinds apart.
type Slot<T: Owned> { time: Micros, content: Content<T> }

// A serial number tells apart the departures at one time, and rises in the order they were added.
type Content<T: Owned> = gap | taken(Int, T)

// There's always at least one slot. `room` is the most that have been seen since memory was last
// given back.
pub type Slots<T: Owned> { items: List<Slot<T>>, room: Int = 0 }

pub fn Slots.new() -> Slots<T> {
  Slots { items: [Slot { time: start_of_time, content: :gap }] }
}

pub inline fn Slots.size(self) -> Int { @items.size }

pub inline fn Slots.time(self, slot: Int) -> Micros { @items[slot].time }

pub fn Slots.is_taken(self, slot: Int) -> Bool { @items[slot].content is not :gap }

pub inline fn Slots.serial(self, slot: Int) -> Int {
  :taken(serial, _) = @items[slot].content else panic("a gap has no serial number")
  serial
}

pub inline fn Slots.train(self, slot: Int) -> edit T {
  if edit @items[slot].content is :taken(_, train) { train } else { panic("a gap has no train") }
}

// Leaves a gap at the train's time.
pub inline fn Slots.take_train(edit self, slot: Int) -> T {
  :taken(_, train) = replace(edit @items[slot].content, :gap) else panic("a gap has no train")
  train
}

pub inline fn Slots.prefetch(self, slot: Int) { @items.prefetch(slot) }

// Returns how many slots are earlier than `time`. The guess only affects how long that takes.
pub inline fn Slots.edge_near(self, guess: Int, time: Micros) -> Int {
  boundary_near(@items, min(guess, @items.size - 1), slot => slot.time < time)
}

pub inline fn Slots.push(edit self, time: Micros, serial: Int, take train: T) {
  @items.push(Slot { time, content: :taken(serial, train) })
}

// Adds gaps at the last slot's time, or drops gaps from the end.
pub fn Slots.resize(edit self, size: Int) {
  time = @time(@size() - 1)
  for _ in @size()..size { @items.push(Slot { time, content: :gap }) }
  @room = max(@room, @size())
  @items.truncate(size)

  // Shrinking holds two copies for a moment, so it has to save a lot.
  if size < @room / 2 {
    @items.shrink_to_fit()
    @room = size
  }
}

// Puts a departure at `edge`, by moving those between there and `gap` one slot toward the gap.
pub inline fn Slots.insert(
  edit self,
  edge: Int,
  gap: Int,
  time: Micros,
  serial: Int,
  take train: T,
) {
  var carried = Slot { time, content: :taken(serial, train) }
  if gap >= edge {
    for edit slot in @items[edge..gap + 1] { swap(edit slot, edit carried) }
  } else {
    for edit slot in reverse @items[gap..edge] { swap(edit slot, edit carried) }
  }
}

// These two can leave the times out of order, until a refit has finished.
pub inline fn Slots.swap(edit self, a: Int, b: Int) { @items.swap(a, b) }

pub inline fn Slots.set_time(edit self, slot: Int, time: Micros) { @items[slot].time = time }
