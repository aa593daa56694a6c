import random

// These are at the edges of the words on each level.
const edge_slots = [0, 63, 64, 4031, 4032, 4095, 4096, 258_047, 258_048, 262_143, 262_144, 599_999]

fn Occupancy.list_taken(self, start: Int, end: Int) -> List<Int> {
  var taken = @taken_in(start, end), slots = List<Int>()
  while taken.next(self) is some(slot) { slots.push(slot) }
  expect taken.next(self) is none
  slots
}

fn Occupancy.list_taken_backward(self, start: Int, end: Int) -> List<Int> {
  var taken = @taken_backward_in(start, end), slots = List<Int>()
  while taken.next(self) is some(slot) { slots.push(slot) }
  expect taken.next(self) is none
  slots
}

test "the next taken slot is found across any stretch of gaps" {
  var occupancy = Occupancy.new(600_000 / 64)
  for taken in edge_slots {
    occupancy.mark_taken(taken)
    for start in edge_slots {
      expect occupancy.next_taken(start) == if start <= taken { some(taken) } else { none }
      for end in edge_slots {
        expect occupancy.list_taken(start, end) == [taken].filter(slot => start <= slot < end)
      }
    }

    expect occupancy.next_taken(600_000) is none
    occupancy.mark_gap(taken)
    expect occupancy.next_taken(0) is none
  }
}

test "the previous taken slot is found across any stretch of gaps" {
  var occupancy = Occupancy.new(600_000 / 64)
  ends = edge_slots.flat_map(slot => [slot, slot + 1])
  for end in ends { expect occupancy.previous_taken(end) is none }
  for first in edge_slots {
    for second in edge_slots.filter(slot => slot > first) {
      taken = [first, second]
      for slot in taken { occupancy.mark_taken(slot) }
      for end in ends {
        expect occupancy.previous_taken(end) == taken.last_where(slot => slot < end)
        for start in ends {
          expect occupancy.list_taken_backward(start, end)
            == taken.filter(slot => start <= slot < end).reversed()
        }
      }

      for slot in taken { occupancy.mark_gap(slot) }
    }
  }
}

fn slots_between(edge: Int, gap: Int) -> Int {
  if gap < edge { edge - 1 - gap } else { gap - edge }
}

test "it agrees with a list of flags" (seed: u32) {
  var rng = random.new(seed)
  load = [0.02, 0.5, 0.9, 0.995][seed % 4]
  is_taken = List.filled_by(320, slot => slot < 256 and rng.chance(load))
  slots = List.filled_by(320, slot => slot)
  taken = slots.filter(slot => is_taken[slot])
  gaps = slots.filter(slot => not is_taken[slot])
  var occupancy = Occupancy.new(5)
  for slot in taken { occupancy.mark_taken(slot) }

  for edge in 0..=256 {
    expect occupancy.next_taken(edge) == taken.first_where(slot => slot >= edge)
    expect occupancy.previous_taken(edge) == taken.last_where(slot => slot < edge)
    end = rng.below(257)
    expect occupancy.list_taken(edge, end) == taken.filter(slot => edge <= slot < end)
    expect occupancy.list_taken_backward(edge, end)
      == taken.filter(slot => edge <= slot < end).reversed()
    expect occupancy.count(64, edge) == taken.count(slot => 64 <= slot < edge)
    match occupancy.nearest_gap(edge) {
      some(found) => {
        expect not is_taken[found]
        expect gaps.all(gap => slots_between(edge, found) <= slots_between(edge, gap))
      }
      none => expect gaps.all(gap => slots_between(edge, gap) >= 64)
    }
  }
}
