# departures

This Stet package keeps a railway timetable that changes all the time. You add and cancel departures, and ask what leaves next after a given moment, what left last before it, or what leaves in a range of time. Departures always come back in time order, and those at the same time come in the order they were added. It's made for a journey planner or a station's board that holds millions of them.

## Finding the next train
Add the package to your project with `stet add PATH rail/departures`, where PATH is this folder. A time is any `Moment`, and a train is a value of your own type, which here is just the town that it goes to.

```stet
import rail/departures { DepartureTable }

fn main() {
  now = Clock.now()
  var board = DepartureTable<Text>.new(tag: 8503000)
  to_chur = board.add(now + 7m, "Chur")
  board.add(now + 30m, "Zug")
  board.add(now + 7m, "Basel")
  if board.next_after(now) is some(next) { Console.print("Next is {next.train}") }

  if board.cancel(to_chur) is some(town) { Console.print("{town} is canceled") }
  for departure in board.between(now, now + 1h) {
    minutes = (departure.time - now).seconds() / 60
    Console.print("{departure.train} leaves in {minutes} minutes")
  }
}
```

It prints:

```text
Next is Chur
Chur is canceled
Basel leaves in 7 minutes
Zug leaves in 30 minutes
```

`add` returns an id, which you keep if you may want to change or cancel that train. The tag is any `Int` that you choose for the table, such as its station's code, and it stops an id from being used in the wrong table. demo/main.stet is a longer example.

| Call | What it does |
|-|-|
| `new()`, `new(tag)` | Make an empty table. Its tag is 0 unless you give one. |
| `add(time, train)` | Adds a departure after any others at that time, and returns its id. |
| `cancel(id)` | Removes it and returns its train, or none if it's already gone. |
| `clear()` | Removes every departure, and returns how many there were. The table keeps its tag. |
| `get(id)` | Returns its train, which you can change in place. |
| `next_after(moment)` | Returns the first departure that's strictly later, with its `id`, `time` and `train`. |
| `at(time)` | Scans the departures at exactly that time. |
| `between(start, end)` | Scans those at or after `start` and before `end`. |
| `starting_at(start)`, `iter()` | Scan from `start` on, or all of them. |
| `last_before(moment)` | Returns the last departure that's strictly earlier. Of several at that time, it's the last that was added. |
| `backward_at(time)`, `backward_between(start, end)`, `backward()` | Scan what `at`, `between` and `iter` do, in reverse. |
| `backward_before(moment)` | Scans all that are strictly earlier, in reverse. |
| `onward_from(id)`, `back_from(id)` | Scan those with greater ids in order, or those with lesser ids in reverse. |
| `size`, `is_empty()` | Say how many there are. |
| `tag`, `id.tag`, `id.time()` | Give a table's tag, and the tag and the time of an id. |

## What's proved and what's only tested
The answers are proved, and the speed and the memory are only tested.

The table finds a time by a function that it fits to the stored times. However poor that fit is, these are proved of every call that returns:
- **Departures stay in order.** They're listed by time, and equal times in the order they were added. `add` stores its train at exactly the time it was given, to the microsecond, under an id that the table never gives again.
- **Every answer is exact.** `next_after` and `last_before` return the nearest departure that's strictly later or earlier, and none only if there isn't one. Each scan gives exactly the departures that it describes, in order or in reverse. `get` finds the train with that id, and `size` is how many there are.
- **No train is lost, duplicated or given another time.** It stays through any adds and cancels, until it's canceled itself or the table is cleared.
- **A cancel removes and returns the train that it names,** and no other. That id never finds a train again.
- **An edit through `get` changes that train,** and nothing else.
- **Paging from the last id seen never repeats a departure, and never skips one that's there throughout.** That holds in either direction, for any page sizes, and for any adds, cancels and clearings between pages. `onward_from` and `back_from` work whether or not the id still names a train. They fail if it has a different tag, and never otherwise.
- **Clearing leaves no departures,** returns how many there were, keeps the tag and doesn't change a copy. An id that the table gave before never finds or cancels a train there again.
- **An id works only under its own tag.** A table keeps its tag, and every id that it returns has it. An id gets and cancels its own train until that's canceled or cleared, and in a table with a different tag it finds and changes nothing.
- **Ids compare by time,** and then by tag with the lower first. One table's ids at the same time compare in the order they were added.

`next_after`, `last_before`, `get` and every scan are also proved to always return, with no panic or endless loop.

Every change is proved to keep the fitted function up to date. So it never puts a later time before an earlier one, and a search starts within 64 slots of where its time begins. In a busy timetable most queries skip that search by a shortcut, and their answers are proved too. That they take the shortcut isn't proved, and only affects their speed.

What's proved of an id holds in the table that gave it, and not in another with the same tag. The proofs here are for trains of `Int`, `u32` or `Text`, and your own `stet prove` checks the table's order again for your types of train, which takes up to half a minute for each.

These are only tested:
- **`new`, `add`, `cancel` and `clear` return.** Their indexes, arithmetic and conversions that aren't proved safe are checked at run time, and so is that a refit leaves a gap for the add that needed one. The tests compare every call with a plain list, with times that arrive in 16 patterns, and with a function fitted to another timetable. They also run a planner's full year, and compare 200,000 departures with a SortedMap.
- **Scans stay short.** The work of a query or a cancel at a rush hour, a crowded time or a canceled stretch may at most triple when the table and the disturbance are 1,000 times as large. Paging both ways through a million trains at one time, canceling them and asking across where they were has to take under 10 seconds.
- **Adds and cancels stay cheap.** Their work at a timetable's ends, in mid-season and beside a closure may at most triple when the timetable and the closure are 100 times as long.
- **Entering days ahead of later trains stays quick.** The tests count the work of entering a year against the two limits below, and that of 100 days in 15 orders. Ten of those orders are held to five times the work in an empty table, and the rest to between 8 and 25.
- **Memory comes back.** Once all but 1,000 of a million departures are canceled, a table may hold at most four times what a new table of 1,000 does.
- **A cleared table is as good as new.** It's compared with a new one slot for slot, and its memory and the work of loading a year may be at most a tenth greater. Clearing one table 100,000 times, and then a million trains, has to take under 10 seconds.
- The programs on this page print what it shows. A `WrongTag` reports the right tags, a table made without a tag has tag 0, and a copy has its original's tag and takes its ids.
- The array grows, shrinks and widens its slots when this page says, a refit leaves its room where adds are expected, and a busy timetable gets the shortcut.

## Limits that you need to know
- **Tables that share a tag can't tell their ids apart.** An id from one may find, change or cancel a different train in the other, and as a bookmark it's placed only by how it compares. That covers all the tables that were made without a tag. It also covers a table and its copies, even if you later assign a copy back to the original. So give each table its own tag.
- **A rescheduled or reissued train is a new departure.** To reschedule a train, cancel it and add it again. It gets a new id, and goes after the others at its new time. So a traveler who's paging may see it twice, or miss it if it moves behind the bookmark.
- **An occasional add or cancel pauses for the whole table,** so a live board has to allow for that. In a year of 2.92 million trains that was loaded in order, the first add among them takes about 60 ms, or 140 ms if the trains are `Text`. At two years it takes about twice as long. The pauses come when the array grows or shrinks, when its slots widen, and when a time needs a finer step than any before it, which can happen 16 times between clearings.
- **The slowest order that's known** is 40 planners who take turns, with each entering its own days in time order. A year then takes about 7 seconds, against half a second for one planner who goes day by day. Adds that keep crowding at 40 single times also slow down as the table grows, from about 500 ns each at 60,000 departures to 2,800 at 4 million.
- **Entering days ahead of later trains takes at most five times as long as in an empty table.** That limit is for days that are entered one after another, forward or backward, with each day's trains in no order. Shuffled days have no such limit, and a year of them takes about 3.5 seconds.
- **A thin service at most doubles the time of the adds among its trains.** A thin service is one with few trains, such as one every four hours. That limit doesn't compare with adds that come in time order after every other train. Those are just appended, which is several times as quick as putting a train in its place.

## Earlier and later pages
A page often ends partway through a minute, so go on from an id, and not from a time. That id is the page's bookmark. "Later" goes onward from the id at the bottom of the page, and "Earlier" goes back from the one at the top. This board shows two trains at a time.

```stet
import rail/departures { BackwardScan, DepartureId, DepartureTable, Scan }

const page_size = 2

data Row { id: DepartureId, town: Text }

fn later_page(take scan: Scan<Text>) -> List<Row> {
  var page = List<Row>()
  while page.size < page_size and scan.next() is some(found) {
    page.push(Row { id: found.id, town: found.train })
  }

  page
}

// A backward scan gives the latest train first, so each one goes at the top.
fn earlier_page(take scan: BackwardScan<Text>) -> List<Row> {
  var page = List<Row>()
  while page.size < page_size and scan.next() is some(found) {
    page.insert(0, Row { id: found.id, town: found.train })
  }

  page
}

fn show(button: Str, page: [Row]) {
  Console.print("{button}: {page.map(row => row.town).join(", ")}")
}

fn main() {
  now = Clock.now()
  var board = DepartureTable<Text>.new(tag: 8503000)
  for (town, wait) in [("Chur", 7m), ("Basel", 7m), ("Thun", 2m), ("Lugano", 7m), ("Zug", 30m)] {
    board.add(now + wait, town)
  }

  var page = later_page(board.starting_at(now))
  show("Now", page)

  if page.last() is some(bottom) { page = later_page(board.onward_from(bottom.id)) }
  show("Later", page)

  // The board can change between pages, and a canceled train's id still marks its place.
  if page.first() is some(top) {
    _ = board.cancel(top.id)
    board.add(now + 5m, "Olten")
    page = earlier_page(board.back_from(top.id))
  }

  show("Earlier", page)
}
```

It prints:

```text
Now: Thun, Chur
Later: Basel, Lugano
Earlier: Olten, Chur
```

Neither scan includes the bookmark's own departure. A bookmark never expires, and the table stores nothing for it. A scan shows the table as it is now, and a train that's added later at the bookmark's own time lies after the bookmark.

Given an id with a different tag, `onward_from` and `back_from` fail with `WrongTag`. So an empty scan only means that there are no more trains.

## Several stations, and a new timetable
Given another station's id, `get` and `cancel` return none and change nothing. To reissue a station's timetable, clear its table and add the new departures. Don't make a new table with the same tag, since the old ids could then name its trains.

```stet
import rail/departures { DepartureTable }

fn main() {
  soon = Clock.now() + 7m
  var zurich = DepartureTable<Text>.new(tag: 8503000)
  var bern = DepartureTable<Text>.new(tag: 8507000)
  to_chur = zurich.add(soon, "Chur")
  bern.add(soon, "Geneva")
  if bern.cancel(to_chur) is none { Console.print("Zurich's id cancels nothing in Bern") }

  zurich.clear()
  zurich.add(soon, "Sion")
  if zurich.cancel(to_chur) is none { Console.print("The old id cancels nothing in Zurich") }
}
```

It prints:

```text
Zurich's id cancels nothing in Bern
The old id cancels nothing in Zurich
```

A cleared table differs from a new one only in that it never gives out an old id again. An id from before the clearing is like a canceled train's, so it finds nothing and still works as a bookmark.

## Speed
All the times on this page are from one shared machine, whose speed swings by half from run to run. To time your own, build a benchmark and run it, as in `stet build bench/year.stet -o tmp/year && tmp/year`.

bench/year.stet times a planner's year of 8,000 daily services, which is 2.92 million departures.

| Work | Milliseconds |
|-|-|
| Loading one service at a time | 560 |
| Loading a second table in time order | 67 |
| A million rounds of eight `next_after`s, an `at`, a `between` of 15 minutes, a cancel and an add | 3,100 |
| Rolling forward a day at a time for a year | 700 |
| Scanning both tables | 21 |

bench/main.stet takes a number of departures, and times the table beside the library's SortedMap. These are nanoseconds a call for a million departures, as this table / SortedMap. SortedMap is faster at loading times that are already in order, and much faster if they're in reverse.

| Times | add | next_after | cancel and add | cancel |
|-|-|-|-|-|
| Uniform over a year | 330 / 980 | 130 / 770 | 590 / 2,900 | 180 / 1,080 |
| Rush hours, on whole minutes | 410 / 1,090 | 80 / 880 | 670 / 3,240 | 280 / 1,050 |
| Added in time order | 40 / 22 | 70 / 810 | 650 / 2,570 | 160 / 730 |
| Added in reverse order | 210 / 36 | 90 / 840 | 570 / 2,540 | 160 / 630 |

bench/directions.stet times each query beside its mirror image, and backward takes about as long as forward. In a year of trains, the next or previous one takes about 60 ns, a range of 15 minutes 700 ns, and a page of ten 800 to 1,000 ns.

bench/entering.stet times entering a year of 8,000 trains a day, one day after another. That takes about 300 ms in an empty table, 600 ms between two seasons and 700 ms last day first. Given the argument `orders`, it times 15 orders of adding.

## Memory
With a `u32` train, a slot takes 12 bytes, and up to about a third of the slots are gaps. An id takes 24 bytes. The year benchmark peaks at 167 MB for two tables, of which 70 MB is the caller's list of ids.

The slots widen to 24 bytes when a number no longer fits, and stay wide until the table is cleared. The answers stay the same. It takes a time about 2 billion steps from the last one that made the step finer, even if that one's been canceled, or else from 1970. That's 4,000 years of whole minutes, 68 years of seconds or half an hour of microseconds. It also happens after about a billion adds, or 16 million at one time. Nothing from before the last clearing counts toward any of those.

A table gives memory back as its departures are canceled, each time its array has shrunk to under half of its largest size since the last time. Clearing gives it all back at once. That takes about a millisecond for a year of `u32` trains, and about 40 ms for `Text`, since each has to be freed.

## How it works
The table is a hash table and a sorted array at once. Its hash is a rising, piecewise-linear function that's fitted to the stored times, so departures lie in time order among gaps, and the next train is a short scan away.

- Times are stored as ticks, of the longest step up to a minute that they're all whole multiples of. A time between two ticks makes the step finer, so nothing is rounded (scale.stet, slots.stet).
- The function has knots that are evenly spaced in time, and a busy timetable gets one at every tick (grid.stet, bases.stet). Where those are over 64 slots apart, it also uses a knot at every 64th slot (curve.stet).
- A query checks the slot that the function gives, and searches outward if that's wrong (hashing.stet). It then skips gaps by a bitmap, in either direction (forward.stet, backward.stet, occupancy.stet).
- An id is a time, a tag and a serial number, which is searched for among the slots of its time (finding.stet, bookmarks.stet).
- An add that's later than all the rest is appended, and any other shifts its neighbors toward the nearest gap (placing.stet). If there's none within 64 slots, a region around it is refitted first, which spreads its departures among gaps again (refitting.stet, spreading.stet).
- A refit leaves its room where the recent adds suggest that the next ones will land (forecasting.stet, recent.stet).
- The array grows when a refit reaches its end. An add that finds no gap also grows it if it's over 88% full, unless the recent adds have kept to one place near its end. It shrinks when it's under about 66% full (planning.stet).

The claims compare the table with a plain list of its departures (listing.stet), and those about a series of calls are in proved.stet. AGENTS.md says where the tests are.
