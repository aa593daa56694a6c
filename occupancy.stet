// Records which slots are taken, so that the next departure or the nearest gap can be found without
// reading the slots in between.

part proofs/occupancy

// Bit i of `slots` is set if slot i is taken. Each later list has a bit for every word of the one
// before it, which is set if that word isn't zero. So a word of `top` stands for 262,144 slots.
pub type Occupancy { slots: List<u64>, middle: List<u64>, top: List<u64> }
  claim summarizes(@middle, @slots) and summarizes(@top, @middle)

// Whether a slot is marked as taken.
pub spec fn Occupancy.has(self, slot: Int) -> Bool { is_set(@slots, slot) }

// How many slots it has room for.
pub spec fn Occupancy.slot_count(self) -> Int { @slots.size * 64 }

pub spec fn Occupancy.number_in(self, start: Int, end: Int) -> Int {
  range_list(start, max(start, end)).count(slot => @has(slot))
}

spec fn is_set(words: [u64], position: Int) -> Bool {
  opaque
  0 <= position < words.size * 64 and has_bit(words[position / 64], position % 64)
}

spec fn summarizes(summary: [u64], words: [u64]) -> Bool {
  every index: Int {
    is_set(summary, index) == (0 <= index < words.size and words[index] != 0)
  }
}

// Makes room for 64 slots in each word. They all start as gaps.
pub fn Occupancy.new(word_count: Int) -> Occupancy {
  claim every slot: Int { not result.has(slot) }
  claim result.slot_count() >= word_count * 64

  var occupancy = Occupancy { slots: [], middle: [], top: [] }
  occupancy.grow_to(word_count)
  occupancy
}

pub fn Occupancy.grow_to(edit self, word_count: Int) {
  claim every slot: Int { @has(slot) == (old self).has(slot) }
  claim @slot_count() == max((old self).slot_count(), word_count * 64)

  grow_words(edit @slots, word_count)
  grow_words(edit @middle, @slots.size.ceil_div(64))
  grow_words(edit @top, @middle.size.ceil_div(64))
}

inline fn grow_words(edit words: List<u64>, count: Int) {
  claim every position: Int { is_set(words, position) == is_set(old words, position) }
  claim words.size == max(old words.size, count)
  claim every i in 0..words.size { words[i] == ((old words).get(i) else 0) }

  words.grow_to(count, 0)
}

// Returns the bits of the 64 slots that start at `64 * index`.
pub fn Occupancy.word(self, index: Int) -> u64 {
  claim every slot in index * 64..index * 64 + 64 {
    has_bit(result, slot - index * 64) == @has(slot)
  }

  @slots[index]
}

pub inline fn Occupancy.prefetch(self, slot: Int) { @slots.prefetch(slot >> 6) }

pub inline fn Occupancy.set_word(edit self, index: Int, word: u64) {
  claim every slot: Int {
    @has(slot) == if slot >> 6 == index { has_bit(word, slot & 63) } else { (old self).has(slot) }
  }

  if replace_word(edit @slots[index], word) { flip_summary(edit @middle, edit @top, index) }
}

fn flip_summary(edit middle: List<u64>, edit top: List<u64>, index: Int) {
  proved require summarizes(top, middle)
  claim summarizes(top, middle)
  claim every other: Int {
    is_set(middle, other) == (is_set(old middle, other) != (other == index))
  }

  if flip_bit(edit middle, index) { _ = flip_bit(edit top, index >> 6) }
}

pub inline fn Occupancy.mark_taken(edit self, slot: Int) {
  claim every other: Int { @has(other) == (other == slot or (old self).has(other)) }

  @set_word(slot >> 6, @slots[slot >> 6] | bit(slot))
}

pub inline fn Occupancy.mark_gap(edit self, slot: Int) {
  claim every other: Int { @has(other) == (other != slot and (old self).has(other)) }

  @set_word(slot >> 6, @slots[slot >> 6] & ~bit(slot))
}

// Returns the first taken slot at or after `start`, which may be past the end.
pub inline fn Occupancy.next_taken(self, start: Int) -> Int? {
  proved require start >= 0
  claim if result is some(found) { start <= found and @has(found) }
  claim every slot: Int {
    if start <= slot and @has(slot) { result is some(found) and found <= slot }
  }

  next_in_word(@slots, start) else @first_taken_from_word((start >> 6) + 1)
}

fn Occupancy.first_taken_from_word(self, start: Int) -> Int? {
  proved require start >= 0
  claim is_first_from(@slots, start * 64, result)

  spec groups = next_in_word(@top, (start >> 6) + 1) else first_bit_from(@top, (start >> 12) + 1)
  proof summary_finds_first(@top, @middle, (start >> 6) + 1, groups)

  index = next_in_word(@middle, start) else {
    group = next_in_word(@top, (start >> 6) + 1) else try first_bit_from(@top, (start >> 12) + 1)
    lowest_bit(@middle, group)
  }

  proof summary_finds_first(@middle, @slots, start, index)
  lowest_bit(@slots, index)
}

// Returns the last taken slot before `end`.
pub inline fn Occupancy.previous_taken(self, end: Size) -> Int? {
  claim if result is some(found) { found < end and @has(found) }
  claim every slot: Int {
    if slot < end and @has(slot) { result is some(found) and slot <= found }
  }

  previous_in_word(@slots, end - 1) else @last_taken_until_word(((end - 1) >> 6) - 1)
}

fn Occupancy.last_taken_until_word(self, last: Int) -> Int? {
  claim is_last_until(@slots, last * 64 + 63, result)

  index = previous_in_word(@middle, last) else {
    group = try last_bit_until(@top, (last >> 6) - 1)
    highest_bit(@middle, group)
  }

  proof summary_finds_last(@middle, @slots, last, index)
  highest_bit(@slots, index)
}

// Returns how many slots are taken in start..end. `start` has to be the first slot of a word.
pub fn Occupancy.count(self, start: Int, end: Int) -> Int {
  require start >= 0, start % 64 == 0
  claim result == @number_in(start, end)

  var count = 0, base = start
  while base < end {
    invariant start <= base, base % 64 == 0
    invariant count == @number_in(start, min(base, end))

    word = @word_before(base, end)
    proof ones_are_counted(self, word, base, min(base + 64, end))
    count += word.count_ones()
    base += 64
  }

  count
}

// Goes through the taken slots before `end`. `rest` has those that are left in the word that starts
// at slot `base`.
pub type TakenSlots {
  base: Size,
  rest: u64,
  pub readonly start: ProofOnly<Int>,
  pub readonly end: Size,
}

// Whether what it has left is exactly the taken slots in start..end.
pub spec fn TakenSlots.follows(self, occupancy: Occupancy) -> Bool {
  opaque
  @base % 64 == 0
    and 0 <= @start <= @base + 64
    and (every k in 0..64 {
      has_bit(@rest, k) == (@start <= @base + k < @end and occupancy.has(@base + k))
    })
    and every slot in @start..min(@base, @end) { not occupancy.has(slot) }
}

pub inline fn Occupancy.taken_in(self, start: Int, end: Int) -> TakenSlots {
  proved require start >= 0
  claim result.follows(self) and result.start == start and result.end == end

  base = start & ~63
  rest = if start < end { @word_before(base, end) & ~bits_below(start) } else { 0 }
  TakenSlots { base, rest, start: proof_only(start), end }
}

pub inline fn TakenSlots.next(edit self, occupancy: Occupancy) -> Int? {
  proved require @follows(occupancy)
  claim @follows(occupancy) and @end == old @end
  claim if result is some(found) {
    old @start <= found < @end and occupancy.has(found) and @start == found + 1
  } else {
    @start == old @start
  }

  claim every slot in old @start..(result else @end) { not occupancy.has(slot) }

  while @rest == 0 {
    invariant @follows(occupancy) and @end == old @end and @start == old @start

    if @base + 64 >= @end { return none }
    @base += 64
    if occupancy.slots[@base >> 6] == 0 {
      @base = (occupancy.first_taken_from_word(@base >> 6) else @end + 63) & ~63
      if @base >= @end { return none }
    }

    @rest = occupancy.word_before(@base, @end)
  }

  slot = @base + @rest.trailing_zeros()
  proof lowest_bit_is_first(@rest)
  @rest &= @rest - 1
  @start = proof_only(slot + 1)
  slot
}

// Returns the word that starts at slot `base`, without the slots from `end` on.
inline fn Occupancy.word_before(self, base: Int, end: Int) -> u64 {
  proved require 0 <= base < end, base % 64 == 0
  claim every k in 0..64 { has_bit(result, k) == (base + k < end and @has(base + k)) }

  @slots[base >> 6] & (u64.max_value() >> max(base + 64 - end, 0))
}

// Goes backward through the taken slots from `start` on. `rest` has those that are left in the word
// that starts at slot `base`, in reverse, since a word's lowest bit is quicker to clear than its
// highest.
pub type TakenSlotsBackward {
  base: Size,
  rest: u64,
  pub readonly start: Size,
  pub readonly end: ProofOnly<Int>,
}

// Whether what it has left is exactly the taken slots in start..end.
pub spec fn TakenSlotsBackward.follows(self, occupancy: Occupancy) -> Bool {
  opaque
  @base % 64 == 0
    and @base <= @end <= occupancy.slot_count()
    and (every k in 0..64 {
      has_bit(@rest, k) == (@start <= @base + 63 - k < @end and occupancy.has(@base + 63 - k))
    })
    and every slot in max(@base + 64, @start)..@end { not occupancy.has(slot) }
}

pub inline fn Occupancy.taken_backward_in(self, start: Size, end: Size) -> TakenSlotsBackward {
  proved require end <= @slot_count()
  claim result.follows(self) and result.start == start and result.end == end

  base = max(end - 1, 0) & ~63
  rest = if start < end { mirrored_from(@word_before(base, end), base, start) } else { 0 }
  TakenSlotsBackward { base, rest, start, end: proof_only(end) }
}

pub inline fn TakenSlotsBackward.next(edit self, occupancy: Occupancy) -> Int? {
  proved require @follows(occupancy)
  claim @follows(occupancy) and @start == old @start
  claim if result is some(found) {
    @start <= found < old @end and occupancy.has(found) and @end == found
  } else {
    @end == old @end
  }

  claim every slot in (result else @start - 1) + 1..old @end { not occupancy.has(slot) }

  while @rest == 0 {
    invariant @follows(occupancy) and @end == old @end and @start == old @start

    if @base <= @start { return none }
    @base -= 64
    if occupancy.slots[@base >> 6] == 0 {
      @base = (occupancy.last_taken_until_word(@base >> 6) else 0) & ~63
      if @base + 64 <= @start { return none }
    }

    @rest = mirrored_from(occupancy.slots[@base >> 6], @base, @start)
  }

  slot = @base + 63 - @rest.trailing_zeros()
  proof lowest_bit_is_first(@rest)
  @rest &= @rest - 1
  @end = proof_only(slot)
  slot
}

// Returns the word that starts at slot `base` in reverse, without the slots before `start`.
inline fn mirrored_from(word: u64, base: Size, start: Size) -> u64 {
  proved require start < base + 64
  claim every k in 0..64 {
    has_bit(result, k) == (start <= base + 63 - k and has_bit(word, 63 - k))
  }

  word.reverse_bits() & (u64.max_value() >> max(start - base, 0))
}

// Returns the gap that's nearest to the edge just before slot `edge`, or none if the 64 slots on
// each side of that edge are all taken. Slots past the last word count as gaps.
pub inline fn Occupancy.nearest_gap(self, edge: Int) -> Int? {
  claim if result is some(gap) {
    0 <= gap
      and edge - 64 <= gap < edge + 64
      and not @has(gap)
      and every slot in min(gap + 1, edge)..max(gap, edge) { @has(slot) }
  } else {
    @has(edge)
  }

  (index, offset) = (edge >> 6, edge & 63)
  word = @slots[index]
  after = window(word, @slots.get(index + 1) else 0, offset)
  before = window(@slots.get(index - 1) else u64.max_value(), word, offset)
  proof runs_of_ones(after, before)

  // The two windows are the 64 slots on each side of the edge.
  prove every slot in edge..edge + 64 { has_bit(after, slot - edge) == @has(slot) }
  prove every slot in edge - 64..edge {
    has_bit(before, slot - edge + 64) == (slot < 0 or @has(slot))
  }

  if after & before == u64.max_value() { return none }
  (taken_after, taken_before) = ((~after).trailing_zeros(), (~before).leading_zeros())
  if taken_after <= taken_before { edge + taken_after } else { edge - 1 - taken_before }
}

// Returns the 64 bits that start at `offset` in `low` and run on into `high`.
inline fn window(low: u64, high: u64, offset: Int) -> u64 {
  proved require 0 <= offset < 64
  claim every k in 0..64 {
    has_bit(result, k)
      == if k + offset < 64 { has_bit(low, k + offset) } else { has_bit(high, k + offset - 64) }
  }

  (low >> offset) | ((high <<% 1) <<% (63 - offset))
}

// Returns the mask for a position within its word.
pub fn bit(position: Int) -> u64 { u64(1) << (position & 63) }

fn bits_below(position: Int) -> u64 { bit(position) - 1 }

// These two return true if the word became zero or stopped being zero.
fn replace_word(edit word: u64, new: u64) -> Bool { (replace(edit word, new) == 0) != (new == 0) }

fn flip_bit(edit words: [u64], position: Int) -> Bool {
  claim every other: Int {
    is_set(words, other) == (is_set(old words, other) != (other == position))
  }

  claim words.size == old words.size and 0 <= position >> 6 < words.size
  claim every i in 0..words.size {
    (words[i] == 0) == (((old words)[i] == 0) != (result and i == position >> 6))
  }

  flipped = words[position >> 6] ^ bit(position)
  replace_word(edit words[position >> 6], flipped)
}

fn next_in_word(words: [u64], start: Int) -> Int? {
  proved require start >= 0
  claim if result is some(found) { start <= found and is_set(words, found) }
  claim every position in start..(result else start / 64 * 64 + 64) { not is_set(words, position) }

  rest = (try words.get(start >> 6)) >> (start & 63)
  proof shifts_bits(words[start >> 6], start & 63)

  if rest != 0 { start + rest.trailing_zeros() } else { none }
}

fn first_bit_from(words: [u64], first_word: Int) -> Int? {
  proved require first_word >= 0
  claim is_first_from(words, first_word * 64, result)

  for index in first_word..words.size {
    if words[index] != 0 { return lowest_bit(words, index) }
  }

  none
}

fn lowest_bit(words: [u64], index: Int) -> Int {
  claim if words[index] != 0 { is_first_from(words, index * 64, result) }

  proof lowest_bit_is_first(words.get(index) else 0)
  index * 64 + words[index].trailing_zeros()
}

fn previous_in_word(words: [u64], last: Int) -> Int? {
  claim if result is some(found) { found <= last and is_set(words, found) }
  claim every position in (result else (last >> 6) * 64 - 1) + 1..last + 1 {
    not is_set(words, position)
  }

  rest = (try words.get(last >> 6)) <<% (63 - (last & 63))
  proof highest_bit_is_last(rest)
  if rest != 0 { last - rest.leading_zeros() } else { none }
}

// `last` may be outside the words, at either end.
fn last_bit_until(words: [u64], last: Int) -> Int? {
  claim is_last_until(words, last, result)

  if previous_in_word(words, last) is some(found) { return found }
  for index in reverse 0..min(last >> 6, words.size) {
    if words[index] != 0 { return highest_bit(words, index) }
  }

  none
}

fn highest_bit(words: [u64], index: Int) -> Int {
  claim if words[index] != 0 { is_last_until(words, index * 64 + 63, result) }

  index * 64 + words[index].bit_width() - 1
}
