// Records which slots are taken, so that the next departure or the nearest gap can be found without
// reading the slots in between.

// Bit i of `slots` is set if slot i is taken. Each later list has a bit for every word of the one
// before it, which is set if that word isn't zero. So a word of `top` stands for 262,144 slots.
pub type Occupancy { slots: List<u64>, middle: List<u64>, top: List<u64> }

// Makes room for 64 slots in each word. They all start as gaps.
pub fn Occupancy.new(word_count: Int) -> Occupancy {
  var occupancy = Occupancy { slots: [], middle: [], top: [] }
  occupancy.grow_to(word_count)
  occupancy
}

pub fn Occupancy.grow_to(edit self, word_count: Int) {
  @slots.grow_to(word_count, 0)
  @middle.grow_to(@slots.size.ceil_div(64), 0)
  @top.grow_to(@middle.size.ceil_div(64), 0)
}

// Returns the bits of the 64 slots that start at `64 * index`.
pub fn Occupancy.word(self, index: Int) -> u64 { @slots[index] }

pub inline fn Occupancy.prefetch(self, slot: Int) { @slots.prefetch(slot >> 6) }

pub inline fn Occupancy.set_word(edit self, index: Int, word: u64) {
  if replace_word(edit @slots[index], word) { @flip_summary(index) }
}

fn Occupancy.flip_summary(edit self, index: Int) {
  if flip_bit(edit @middle, index) { _ = flip_bit(edit @top, index >> 6) }
}

pub inline fn Occupancy.mark_taken(edit self, slot: Int) {
  @set_word(slot >> 6, @slots[slot >> 6] | bit(slot))
}

pub inline fn Occupancy.mark_gap(edit self, slot: Int) {
  @set_word(slot >> 6, @slots[slot >> 6] & ~bit(slot))
}

// Returns the first taken slot at or after `start`, which may be past the end.
pub inline fn Occupancy.next_taken(self, start: Int) -> Int? {
  next_in_word(@slots, start) else @first_taken_from_word((start >> 6) + 1)
}

fn Occupancy.first_taken_from_word(self, start: Int) -> Int? {
  index = next_in_word(@middle, start) else {
    group = next_in_word(@top, (start >> 6) + 1) else try first_bit_from(@top, (start >> 12) + 1)
    lowest_bit(@middle, group)
  }

  lowest_bit(@slots, index)
}

// Returns how many slots are taken in start..end. `start` has to be the first slot of a word.
pub fn Occupancy.count(self, start: Int, end: Int) -> Int {
  var count = 0
  for base in start..end by 64 { count += @word_before(base, end).count_ones() }
  count
}

// Goes through the taken slots before `end`. `rest` has those that are left in the word that starts
// at slot `base`.
pub type TakenSlots { base: Size, rest: u64, end: Size }

pub inline fn Occupancy.taken_in(self, start: Int, end: Int) -> TakenSlots {
  base = start & ~63
  rest = if start < end { @word_before(base, end) & ~bits_below(start) } else { 0 }
  TakenSlots { base, rest, end }
}

pub inline fn TakenSlots.next(edit self, occupancy: Occupancy) -> Int? {
  while @rest == 0 {
    if @base + 64 >= @end { return none }
    @base += 64
    if occupancy.slots[@base >> 6] == 0 {
      @base = (occupancy.first_taken_from_word(@base >> 6) else @end + 63) & ~63
      if @base >= @end { return none }
    }

    @rest = occupancy.word_before(@base, @end)
  }

  slot = @base + @rest.trailing_zeros()
  @rest &= @rest - 1
  slot
}

// Returns the word that starts at slot `base`, without the slots from `end` on.
inline fn Occupancy.word_before(self, base: Int, end: Int) -> u64 {
  @slots[base >> 6] & (u64.max_value() >> max(base + 64 - end, 0))
}

// Returns the gap that's nearest to the edge just before slot `edge`, or none if the 64 slots on
// each side of that edge are all taken. Slots past the last word count as gaps.
pub inline fn Occupancy.nearest_gap(self, edge: Int) -> Int? {
  (index, offset) = (edge >> 6, edge & 63)
  word = @slots[index]
  after = window(word, @slots.get(index + 1) else 0, offset)
  before = window(@slots.get(index - 1) else u64.max_value(), word, offset)
  if after & before == u64.max_value() { return none }
  (taken_after, taken_before) = ((~after).trailing_zeros(), (~before).leading_zeros())
  if taken_after <= taken_before { edge + taken_after } else { edge - 1 - taken_before }
}

// Returns the 64 bits that start at `offset` in `low` and run on into `high`.
inline fn window(low: u64, high: u64, offset: Int) -> u64 {
  (low >> offset) | ((high <<% 1) <<% (63 - offset))
}

// Returns the mask for a position within its word.
pub fn bit(position: Int) -> u64 { u64(1) << (position & 63) }

fn bits_below(position: Int) -> u64 { bit(position) - 1 }

// These two return true if the word became zero or stopped being zero.
fn replace_word(edit word: u64, new: u64) -> Bool { (replace(edit word, new) == 0) != (new == 0) }

fn flip_bit(edit words: [u64], position: Int) -> Bool {
  flipped = words[position >> 6] ^ bit(position)
  replace_word(edit words[position >> 6], flipped)
}

fn next_in_word(words: [u64], start: Int) -> Int? {
  rest = (try words.get(start >> 6)) >> (start & 63)
  if rest != 0 { start + rest.trailing_zeros() } else { none }
}

fn first_bit_from(words: [u64], first_word: Int) -> Int? {
  for index in first_word..words.size {
    if words[index] != 0 { return lowest_bit(words, index) }
  }

  none
}

fn lowest_bit(words: [u64], index: Int) -> Int { index * 64 + words[index].trailing_zeros() }
