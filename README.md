# departures

A mutable table of departures that's a hash table and a sorted array at once. Its hash is a rising, piecewise-linear function fitted to the stored times, so departures lie in time order among gaps, and the next train is a short scan away.

Add it with `stet add PATH rail/departures`, where PATH is this folder.

```stet
import rail/departures { DepartureTable }

fn main() {
  now = Clock.now()
  var board = DepartureTable<Text>.new()
  to_chur = board.add(now + 7m, "Chur")
  board.add(now + 7m, "Basel")
  _ = board.cancel(to_chur)
  if board.next_after(now) is some(next) { Console.print(next.train) }  // Basel
}
```

| Call | What it does |
|-|-|
| `new()`, `new(tag)` | Make an empty table. Its tag is 0 unless you give one. |
| `add(time, train)` | Adds a departure after any others at that time, and returns its id. |
| `cancel(id)` | Removes it and returns its train, or none if it's already gone. |
| `clear()` | Removes every departure, and returns how many there were. The table keeps its tag. |
| `get(id)` | Returns its train, which you can change in place. |
| `next_after(moment)` | Returns the first departure that's strictly later, with its `id`, `time` and `train`. |
| `at(time)` | Scans the departures at exactly that time. |
| `between(start, end)` | Scans those at or after `start` and before `end`. |
| `starting_at(start)`, `iter()` | Scan from `start` on, or all of them. |
| `last_before(moment)` | Returns the last departure that's strictly earlier. Of several at that time, it's the last that was added. |
| `backward_at(time)`, `backward_between(start, end)`, `backward()` | Scan what `at`, `between` and `iter` do, in reverse. |
| `backward_before(moment)` | Scans all that are strictly earlier, in reverse. |
| `onward_from(id)`, `back_from(id)` | Scan those with greater ids in order, or those with lesser ids in reverse. |
| `size`, `is_empty()` | Say how many there are. |
| `tag`, `id.tag` | Give the tag of a table, or of the table that an id came from. |

A time is any `Moment`, and a train is a value of your own type. demo/main.stet is a longer example, which `stet build demo/main.stet -o tmp/demo` builds.

## Earlier and later pages
A page often ends partway through a minute, so go on from an id, and not from a time. "Later" goes onward from the id at the bottom of the page, and "Earlier" goes back from the one at the top. This board shows two trains at a time.

```stet
import rail/departures { BackwardScan, DepartureId, DepartureTable, Scan }

const page_size = 2

data Row { id: DepartureId, town: Text }

fn later_page(take scan: Scan<Text>) -> List<Row> {
  var page = List<Row>()
  while page.size < page_size and scan.next() is some(found) {
    page.push(Row { id: found.id, town: found.train })
  }

  page
}

// A backward scan gives the latest train first, so each one goes at the top.
fn earlier_page(take scan: BackwardScan<Text>) -> List<Row> {
  var page = List<Row>()
  while page.size < page_size and scan.next() is some(found) {
    page.insert(0, Row { id: found.id, town: found.train })
  }

  page
}

fn show(button: Str, page: [Row]) {
  Console.print("{button}: {page.map(row => row.town).join(", ")}")
}

fn main() {
  now = Clock.now()
  var board = DepartureTable<Text>.new(tag: 8503000)
  for (town, wait) in [("Chur", 7m), ("Basel", 7m), ("Thun", 2m), ("Lugano", 7m), ("Zug", 30m)] {
    board.add(now + wait, town)
  }

  var page = later_page(board.starting_at(now))
  show("Now", page)

  if page.last() is some(bottom) { page = later_page(board.onward_from(bottom.id)) }
  show("Later", page)

  // The board can change between pages, and a canceled train's id still marks its place.
  if page.first() is some(top) {
    _ = board.cancel(top.id)
    board.add(now + 5m, "Olten")
    page = earlier_page(board.back_from(top.id))
  }

  show("Earlier", page)
}
```

It prints:

```text
Now: Thun, Chur
Later: Basel, Lugano
Earlier: Olten, Chur
```

- Neither scan includes the bookmark's own departure. A bookmark never expires, and the table stores nothing for it.
- A scan shows the table as it is now. A train that's added later at the bookmark's own time lies after the bookmark.
- To reschedule a train, cancel it and add it again. **It's then a new departure,** with a new id, after the others at its new time. So a traveler may see it at its old time, and again at its new one.
- Given an id with a different tag, `onward_from` and `back_from` fail with `WrongTag`. An empty scan only means that there are no more trains. An id from another table with the same tag is placed by how it compares.

## Several tables
Give each table its own tag, which can be any `Int`, such as a station's code. Every id carries its table's tag. Given an id with a different tag, `get` and `cancel` return none and change nothing.

```stet
var zurich = DepartureTable<Text>.new(tag: 8503000)
var bern = DepartureTable<Text>.new(tag: 8507000)
to_chur = zurich.add(now + 7m, "Chur")
bern.add(now + 7m, "Geneva")
_ = bern.cancel(to_chur)  // This is none, and the Geneva train stays.
```

**Tables that share a tag can't tell their ids apart,** so an id from one may find, change or cancel a different train in the other. That covers a table and its copies, and all the tables that were made without a tag. So to reissue a timetable under the same tag, clear its table, and don't make a new one.

## Reissuing a timetable
Clear the station's table, and add the new departures.

```stet
var zurich = DepartureTable<Text>.new(tag: 8503000)
to_chur = zurich.add(now + 7m, "Chur")
zurich.clear()  // This returns 1, which you can ignore.
zurich.add(now + 7m, "Sion")
_ = zurich.cancel(to_chur)  // This is none, and the Sion train stays.
```

The old timetable's memory is given back. The next one loads as quickly as into a new table and takes no more room, whatever times the old one had. A copy of the table keeps its own departures.

**A cleared table differs from a new one only in its ids,** since it never gives out an old one again. An id from before the clearing is like a canceled train's. `get` and `cancel` return none for it, and it still works as a bookmark, with any new train at its time lying after it.

## How it works
- Times are stored as ticks, of the longest step up to a minute that they're all whole multiples of. A time between two ticks makes the step finer, so nothing is rounded (scale.stet).
- The function has knots that are evenly spaced in time, and a busy timetable gets one at every tick (grid.stet). Where those are over 64 slots apart, it also uses a knot at every 64th slot (curve.stet). An add beside a long stretch with no trains moves that stretch's knots 32,768 at a time (bases.stet).
- A query checks its time's home slot, searches outward if that's wrong (search.stet), and skips gaps by a bitmap (occupancy.stet).
- A query that looks backward finds its slot in the same way, and reads the bitmap in the other direction (backward.stet). Going on from an id is a binary search among the trains at its time (bookmarks.stet).
- An add shifts its neighbors toward the nearest gap (placing.stet). If there's none within 64 slots, a region around it is refitted first (refitting.stet). An add that's later than all the rest is just appended.
- A refit leaves its room where the next adds are expected (forecasting.stet). Samples of earlier adds show whether they keep to one place and how fast it moves (recent.stet). The room is shared evenly over the times ahead, so a thin service's trains get long rows of gaps between them (spreading.stet).
- The array grows when an add finds no gap, if the refit reaches its end. It also does if it's over 88% full, unless the recent adds have been close together in its last quarter. It shrinks when it's under about 66% full. So an occasional add or cancel takes time in proportion to the whole table. So does an add that makes the step finer, which can happen 16 times between clearings, or one that widens the slots.

## Memory
With a `u32` train, a slot takes 12 bytes (slots.stet). The slots widen to 24 bytes when a number no longer fits, and the answers stay the same. They stay wide until the table is cleared. That takes a time about 2 billion ticks from the last one that made the step finer, even if that one's been canceled, or else from 1970. It's 4,000 years of whole minutes, 68 years of seconds or half an hour of microseconds. It also happens after about a billion adds, or 16 million at one time. Nothing from before the last clearing counts toward any of those.

An id takes 24 bytes, of which 8 are its tag. The table stores its tag once, and not in each slot.

A table gives memory back as its departures are canceled, each time its array has shrunk to under half of its largest size since the last time. Clearing gives it all back at once.

## Speed
`stet build bench/year.stet -o tmp/year && tmp/year` times a planner's year of 8,000 daily services, which is 2.92 million departures. These are medians on a shared machine, where the rounds vary by a tenth.

| Work | Milliseconds |
|-|-|
| Loading one service at a time | 200 |
| Loading a second table in time order | 30 |
| A million rounds of eight `next_after`s, an `at`, a `between` of 15 minutes, a cancel and an add | 1,550 |
| Rolling forward a day at a time for a year | 280 |
| Scanning both tables | 8 |

Its peak memory is 167 MB, of which 70 MB is the caller's list of ids. Clearing such a year takes under a millisecond. Trains that own memory, such as `Text`, take longer, since each has to be freed.

`stet build bench/main.stet -o tmp/bench && tmp/bench 1000000` times nine workloads against the library's SortedMap. These are from one run, in nanoseconds a call, as this table / SortedMap.

| A million departures | add | next_after | cancel and add | cancel |
|-|-|-|-|-|
| Uniform over a year | 109 / 299 | 71 / 500 | 420 / 1353 | 83 / 390 |
| Rush hours, on whole minutes | 96 / 338 | 24 / 455 | 417 / 1256 | 81 / 381 |
| Added in time order | 15 / 8 | 35 / 435 | 380 / 1377 | 64 / 324 |
| Added in reverse order | 110 / 17 | 45 / 413 | 382 / 1295 | 59 / 264 |

Both tables of times were measured when an id took 16 bytes. The calls take about as long with 24, but the `add` column includes pushing each id onto a growing list, which now takes up to 10 ns more.

SortedMap is faster at loading times that are already in order, and much faster if they're in reverse.

`stet build bench/entering.stet -o tmp/entering && tmp/entering` times entering a year ahead of later trains. That's 365 days one after another, each with 8,000 trains in no order. A thin service is already on those days, with a train every four hours. These are the best of three runs.

| Milliseconds to enter a year | No thin service | With one |
|-|-|-|
| Into an empty table | 170 | |
| Into an empty table, last day first | 410 | |
| Between two seasons | 380 | |
| At the start of ten years between two seasons | 340 | 330 |
| The same, with each day's trains in time order | 440 | 280 |
| At the start of ten years that end the table, where the service is hourly | 200 | 270 |

A thin service at most doubles the time of the adds among its trains. That limit doesn't compare with adds that come in time order after every other train, which are just appended.

Entering days ahead of later trains takes at most five times as long as in an empty table. That limit is for days that are entered one after another, with each day's trains in no order. Shuffled days have no such limit.

Adds that keep crowding at many different times cause wider refits as the table grows. With 40 times taking turns, an add takes about 350 ns at 60,000 departures and up to 2,200 at 4 million.

**The slowest order that's known** is 40 planners who take turns, with each entering its own days in time order. A year then takes about 8 seconds, or 2,900 ns an add, with or without a thin service. Whole days in a shuffled order take about 2 seconds. `tmp/entering orders` times those and 13 other orders.

**An occasional add or cancel pauses for the whole table,** so a live board has to allow for that. In a year of 2.92 million trains that was loaded in order, the first add among them takes about 40 ms, or 60 to 150 ms if the trains are `Text`. The pause grows with the table, to between 60 and 100 ms at two years, or about 200 ms with `Text`. Entering another year has about five such pauses. An add that makes the step finer takes about as long.

`stet build bench/directions.stet -o tmp/directions && tmp/directions` times each query beside its mirror image, on a year of 8,000 trains a day. These are medians of five runs.

| Nanoseconds a call | Forward | Backward |
|-|-|-|
| The next or previous train | 45 | 47 |
| The trains at one time | 165 | 170 |
| A range of 15 minutes | 400 | 400 |
| Ten trains from a moment | 280 | 360 |
| Ten trains from an id | 320 | 350 |
| The whole table, for each train | 1.6 | 1.7 |

## What's proved and what's tested
The claims compare the table with a plain list of its departures (listing.stet). Each is checked here for trains of `Int`, `u32` or `Text`. Your own `stet prove` checks the table's order again for your types of train, which takes ten to twenty seconds for each.

What's proved of an id holds in the table that gave it. A copy can give the same id to a different train, even if you later assign that copy back to the original, and so can any other table with the same tag.

These are proved for calls that return, however poor the fitted function is:
- **Order.** Departures are listed by time, and equal times in the order they were added. `add` stores its train at exactly the time it was given, after any others at that time, under an id that the table never gives again.
- **Exact answers.** `next_after` returns the first departure that's strictly later, and none only if there isn't one. That includes the shortcut that most queries take. `at`, `between`, `starting_at` and `iter` scan exactly the departures that they describe, in order. `get` finds the train with that id, and `size` is how many there are.
- **Looking backward.** `last_before` returns the last departure that's strictly earlier, and none only if there isn't one. `backward`, `backward_at`, `backward_between` and `backward_before` scan exactly the departures that they describe, in reverse.
- **Going on from an id.** `onward_from` scans exactly the departures with greater ids, and `back_from` exactly those with lesser ids in reverse, whether or not the id names a train. Both fail if the id has a different tag, and never otherwise.
- **Paging** from the last id seen, in either direction, never repeats a departure, and never skips one that's there throughout. That holds for any page sizes, and any adds, cancels and clearings between pages (proved.stet). A train that's rescheduled or reissued is a new departure, so a traveler may see it twice, or miss it if it moves behind the bookmark.
- **No train is lost, duplicated or given another time** by a shift, a refit, a finer step or wider slots. A train stays through any adds and cancels until it's canceled itself or the table is cleared (proved.stet).
- **A cancel** removes and returns the train that it names and no other, and that id never finds a train again.
- **Clearing** returns how many departures there were, leaves none, keeps the tag and doesn't change a copy. An id that the table gave before it never finds or cancels a train there again, through any adds, cancels and clearings (proved.stet).
- **An edit through `get`** changes that train and nothing else (proved.stet).
- **Tags.** A table keeps the tag that it was made with, and every id from `add`, `next_after`, `last_before` or a scan has it. An id with a different tag finds no train, and canceling or editing with it changes nothing. Whatever the tag is, an id gets and cancels its own train until that train is canceled or the table is cleared (proved.stet).
- **Ids compare** by time, and then by tag with the lower first. One table's ids at the same time compare in the order they were added (proved.stet).
- **No time is rounded.** Every `Moment`, from the earliest to the latest, is stored to the microsecond.

`next_after`, `last_before`, `get`, and starting and stepping through any scan in either direction are also proved to always return, with no panic or endless loop, however poor the fitted function is.

These are proved of the fitted function, which gives each time a home slot (hashing.stet):
- Every add, cancel, clearing and edit of a train keeps the function's knots up to date.
- So a later time never has an earlier home, and a search starts within 64 slots of where its time begins.
- Where there's a knot at every tick, a query first tries that knot, to save a search. It's proved to be exactly where the time begins, unless its group of 256 ticks has over 65,535 slots. That queries take this shortcut isn't proved, and only affects their speed.

These are only tested:
- **That `new`, `add`, `cancel` and `clear` return.** Their indexes, arithmetic and conversions that aren't proved safe are checked at run time, and so is that a refit leaves a gap for the add that needed one. The tests compare every call with a plain list, with times that arrive in 16 patterns, and add, cancel and ask with a function fitted to another timetable. The scripts in test/ run the planner's full year, and compare 200,000 departures with a SortedMap.
- **That scans stay short.** No limit on time is proved. test/short_scans.py counts the work of `next_after`, `last_before`, `cancel`, and starting a scan in either direction from a time or an id, at a rush hour, a crowded time or a canceled stretch. It may at most triple when the table and the disturbance are 1,000 times as large. test/crowd.sh pages both ways through a million trains at one time, cancels them and asks across where they were, in under 10 seconds.
- **That adds and cancels stay cheap.** test/cheap_changes.py counts the work of 4,000 adds, with and without cancels, at a timetable's ends, in mid-season and on each side of a closure. It may at most triple when the timetable and the closure are 100 times as long.
- **That entering days ahead of later trains stays quick.** test/entering_speed_year.py counts the work of entering a year. A thin service may at most double it, and between two seasons or last day first it may be at most five times that in an empty table. test/entering_speed_orders.py enters 100 days in 15 orders, among five spacings of thin service. With a later season, a thin service may at most double the work of any of them. Ten of the orders are held to the five times, and the rest to between 8 and 25.
- **That memory comes back.** test/memory_returns.py cancels all but 1,000 of a million departures, in narrow slots and in wide ones. Keeping 20 such tables has to peak at under twice the memory of one, and each may hold at most four times what a new table of 1,000 does.
- **That a cleared table is as good as new.** The tests compare it with a new table, slot for slot. test/reissues.py clears a year, stray times and 16 million trains at one time, and loads a year after each. The table's memory and the work of loading may be at most a tenth over a new table's. It also clears one table 100,000 times, and then a million trains, in under 10 seconds.
- That the board with "Earlier" and "Later" pages runs as shown (test/readme_pages.py), and the tags that a `WrongTag` reports.
- That a table made without a tag has tag 0, and that a copy has its original's tag and takes its ids.
- Where adds are expected, where a refit leaves its room, when the array grows and shrinks, when slots widen, and that a busy timetable gets a knot at every tick.
