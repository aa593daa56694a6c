// What the bitmap's tricks do to a word, a bit at a time.

part of occupancy

spec fn is_first_from(words: [u64], start: Int, first: Int?) -> Bool {
  (if first is some(found) { start <= found and is_set(words, found) } else { true })
    and every position: Int {
      if start <= position and is_set(words, position) {
        first is some(found) and found <= position
      }
    }
}

// The first word that a summary has is the one with the first bit.
proof fn summary_finds_first(summary: [u64], words: [u64], start: Int, first: Int?) {
  require summarizes(summary, words), start >= 0, is_first_from(summary, start, first)
  claim if first is some(index) { index < words.size and words[index] != 0 }
  claim every position: Int {
    if start * 64 <= position and is_set(words, position) {
      first is some(index) and index * 64 <= position
    }
  }
}

spec fn is_last_until(words: [u64], until: Int, last: Int?) -> Bool {
  (if last is some(found) { found <= until and is_set(words, found) } else { true })
    and every position: Int {
      if position <= until and is_set(words, position) { last is some(found) and position <= found }
    }
}

// The last word that a summary has is the one with the last bit.
proof fn summary_finds_last(summary: [u64], words: [u64], until: Int, last: Int?) {
  require summarizes(summary, words), is_last_until(summary, until, last)
  claim if last is some(index) { 0 <= index < words.size and words[index] != 0 }
  claim every position: Int {
    if position < until * 64 + 64 and is_set(words, position) {
      last is some(index) and position < index * 64 + 64
    }
  }
}

proof fn shifts_bits(word: u64, count: Int) {
  require 0 <= count < 64
  claim every k in 0..64 { has_bit(word >> count, k) == has_bit(word, k + count) }
}

pub proof fn lowest_bit_is_first(word: u64) {
  spec first = word.trailing_zeros()

  claim (word != 0) == has_bit(word, first) and (word != 0) == (first < 64)
  claim every k in 0..64 {
    if k < first { not has_bit(word, k) }
  }

  claim if word != 0 {
    every k in 0..64 {
      has_bit(word & (word - 1), k) == (has_bit(word, k) and k != first)
    }
  }
}

pub proof fn highest_bit_is_last(word: u64) {
  spec last = word.bit_width() - 1

  claim (word != 0) == has_bit(word, last)
  claim every k in 0..64 {
    if k > last { not has_bit(word, k) }
  }
}

proof fn runs_of_ones(after: u64, before: u64) {
  spec rising = (~after).trailing_zeros()
  spec falling = (~before).leading_zeros()

  claim every k in 0..64 { has_bit(u64.max_value(), k) }
  claim (after & before == u64.max_value()) == (rising == 64 and falling == 64)
  claim not has_bit(after, rising) and not has_bit(before, 63 - falling)
  claim every k in 0..64 {
    if k < rising { has_bit(after, k) }
  }

  claim every k in 0..64 {
    if k > 63 - falling { has_bit(before, k) }
  }
}

proof fn ones_are_counted(occupancy: Occupancy, word: u64, base: Int, end: Int) {
  require base <= end <= base + 64
  require every k in 0..64 {
    has_bit(word, k) == (base + k < end and occupancy.has(base + k))
  }

  decreases end - base
  claim word.count_ones() == occupancy.number_in(base, end)

  if base < end {
    prove word.count_ones() == (word >> 1).count_ones() + Int(has_bit(word, 0)) by bits
    ones_are_counted(occupancy, word >> 1, base + 1, end)
  }
}
