# departures

A mutable table of departures that's a hash table and a sorted array at once. Its hash is a rising, piecewise-linear function fitted to the stored times, so departures lie in time order among gaps, and the next train is a short scan away.

Add it with `stet add PATH rail/departures`, where PATH is this folder.

```stet
import rail/departures { DepartureTable }

fn main() {
  now = Clock.now()
  var board = DepartureTable<Text>.new()
  to_chur = board.add(now + 7m, "Chur")
  board.add(now + 7m, "Basel")
  _ = board.cancel(to_chur)
  if board.next_after(now) is some(next) { Console.print(next.train) }  // Basel
}
```

| Call | What it does |
|-|-|
| `add(time, train)` | Adds a departure after any others at that time, and returns its id. |
| `cancel(id)` | Removes it and returns its train, or none if it's already gone. |
| `get(id)` | Returns its train, which you can change in place. |
| `next_after(moment)` | Returns the first departure that's strictly later, with its `id`, `time` and `train`. |
| `at(time)` | Scans the departures at exactly that time. |
| `between(start, end)` | Scans those at or after `start` and before `end`. |
| `starting_at(start)`, `iter()` | Scan from `start` on, or all of them. |
| `size`, `is_empty()` | Say how many there are. |

A time is any `Moment`, and a train is a value of your own type. demo/main.stet is a longer example, which `stet build demo/main.stet -o tmp/demo` builds.

## How it works
- Each piece of the function covers 64 slots, so the function is steep where trains are frequent (curve.stet).
- A query searches outward from its time's home slot (search.stet), and skips gaps by a bitmap (occupancy.stet).
- An add shifts its neighbors toward the nearest gap (placing.stet). If that gap is over 64 slots from its home, a region around it is refitted first (refitting.stet).
- The array is resized to half full when it's over three quarters or under about a quarter full. So an occasional add or cancel takes time in proportion to the whole table.

## Speed
`stet build bench/main.stet -o tmp/bench && tmp/bench 1000000` times nine workloads against the library's SortedMap. These are from one run on a shared machine, in nanoseconds a call, as this table / SortedMap.

| A million departures | add | next_after | cancel and add | cancel |
|-|-|-|-|-|
| Uniform over a year | 440 / 614 | 143 / 718 | 546 / 2237 | 207 / 675 |
| Rush hours, on whole minutes | 426 / 737 | 247 / 919 | 1021 / 2755 | 300 / 888 |
| Added in time order | 119 / 17 | 141 / 815 | 817 / 2565 | 203 / 577 |
| Added in reverse order | 741 / 31 | 133 / 750 | 635 / 2247 | 185 / 511 |

SortedMap is much faster at loading times that are already in order or in reverse, and about twice as fast at a long scan.

## What's proved and what's tested
These are proved, for calls that return:
- Wherever a search starts, it stops just after an item that's too early and just before one that isn't, or at the matching end of the array.
- A home lies in one of the function's pieces. While the function's knots are in order, a later time never has an earlier home.

The rest is only tested, mostly against a plain list, with times that arrive in ten patterns:
- The array and the knots stay in time order, with equal times in the order they were added.
- Next-departure, exact and range answers are right, even with a function fitted to another timetable.
- Shifts and refits lose and duplicate no train, and a cancel removes only its own.
- A search starts within 64 slots of where its time begins.

Indexes and arithmetic that aren't proved safe are checked at run time.
