// Gives out serial numbers that rise for each time. Different times mostly count separately, so the
// numbers stay small enough for a narrow slot until about a billion departures have been added.

import ./scale { Micros }

pub type Serials { counters: [Int; 64] }

// Whether a number is one that `next` will never return for this time.
pub spec fn Serials.has_used(self, time: Micros, serial: Int) -> Bool {
  opaque
  serial <= @counters[counter_for(time)]
}

pub fn Serials.new(last: Int = 0) -> Serials { Serials { counters: [last; 64] } }

pub inline fn Serials.next(edit self, time: Micros) -> Int {
  claim @has_used(time, result)
  claim every serial: Int { (old self).has_used(time, serial) == (serial < result) }
  claim @follows(old self)

  edit counter = @counters[counter_for(time)]
  counter += 1
  counter
}

// No number above this has been used, for any time.
pub fn Serials.highest(self) -> Int {
  claim Serials.new(result).follows(self)

  @counters.max() else panic("there are 64 counters")
}

pub spec fn Serials.follows(self, earlier: Serials) -> Bool {
  every time: Micros {
    every serial: Int {
      if earlier.has_used(time, serial) { @has_used(time, serial) }
    }
  }
}

inline fn counter_for(time: Micros) -> Int {
  claim 0 <= result < 64

  Int((u64.wrap(time) *% 0x9e37_79b9_7f4a_7c15) >> 58)
}
