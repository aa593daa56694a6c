// Gives out serial numbers that rise for each time. Different times mostly count separately, so the
// numbers stay small enough for a narrow slot until about a billion departures have been added.

import ./scale { Micros }

pub type Serials { counters: [Int; 64] }

pub fn Serials.new(last: Int = 0) -> Serials { Serials { counters: [last; 64] } }

pub inline fn Serials.next(edit self, time: Micros) -> Int {
  edit counter = @counters[Int((u64.wrap(time) *% 0x9e37_79b9_7f4a_7c15) >> 58)]
  counter += 1
  counter
}
