# Reviews

## 2027-01-09, at 12e91d2
**No bug found.** Everything was tried from a separate program that added the package.

- About 71,000 random runs of 25 phases each, on tables of up to several million departures, were compared with a sorted list after each phase. They mixed 12 orders of adding, steps from a microsecond to a day, the ends of time, ties, canceled stretches, churn and clearings. No answer was wrong and nothing panicked. The slowest long phase took under 10 microseconds for an add and a cancel.
- 17 million trains at one time, before and after a clearing, kept their order as the slots widened, and took 4.4 seconds to add.
- A year of 8,000 trains a day loaded in 0.5 to 1.9 seconds, with a closure of up to 1,000 years, a stray microsecond or 100,000 trains at the end of time. A million adds beside the closure took under 2 seconds.
- Trains that were records, optionals, variants, Bools, empty, uncopyable or tables themselves all worked, and so did a caller's `stet prove` with them. Ids work as Map keys. README.md's two programs print what it says, and the scripts on memory and reissuing pass.

### For the owner to decide
These follow from gaps that README.md or NOTES.md names, so they aren't bugs. But each gives a user no warning.

1. **An id can cancel somebody else's train in a table with the same tag.** Should tables without a tag, and copies, refuse each other's ids?
   - Make two tables with `new()`. Add Chur to one and Geneva to the other, both at 08:07. Canceling Chur's id in the second removes Geneva.
   - A caller can also meet this with just one live table. Save a copy, add Chur at 08:07, undo that by assigning the copy back, and add Sion at 08:07. Chur's id now cancels Sion.
   - The same goes for preparing a reissue on the side. Copy a table that has Thun at 08:02, clear the copy and add Sion to it at 08:02. Meanwhile add Extra to the live table at 08:02, and then replace it with the copy. Extra's id cancels Sion.
2. **A bookmark from such a table can hide a train.** In the first two tables above, `onward_from` and `back_from` with Chur's id both leave out Geneva.
3. **A traveler who's paging can miss a train, or see it twice, if it's entered again.** Take Thun 08:02, Chur 08:07, Basel 08:07 and Zug 08:30, with a page that ends at Chur. If Zug is rescheduled to 08:05, "Later" shows only Basel. If the same timetable is reissued instead, "Later" shows Chur again. Is that acceptable, or should a bookmark from before a clearing be refused?

## 2027-01-09, at b8349d7
**One bug found, in the speed of adding.** No answer was wrong and nothing panicked. Everything was tried from a separate program that added the package.

- Timed 336 workloads of 500,000 adds: 28 orders of adding, with and without cancels, into an empty table and five shapes of 2.9 million departures. The slowest were then run at other sizes.
- Compared 360,000 mixed steps with a sorted list in each of a native, a JavaScript and a WebAssembly build. All three agreed.
- A table in a `const`, one that eight tasks share, trains of 16 KB and a scan that's read past its end all worked.
- Canceling, delaying or editing the train that `next_after` found doesn't copy the table. Reading a found train after a cancel, or canceling during a scan, doesn't compile.
- 40 million `Text` trains went through cancels, copies, finer steps and clearings. The peak memory was 49 MB, against 48 MB for a tenth as many.

### Bug 1: filling in a stretch that has a few trains a day takes minutes
**Input.** Use one `DepartureTable<u32>`, with all times on whole minutes from 2027-01-01 00:00 UTC. Add these in time order:
1. 365 days of 8,000 trains a day, spread evenly.
2. The next 3,650 days, with one train every four hours. That's 21,900 trains.
3. The next 30 days, with 8,000 a day again.

Then enter the full timetable for the start of the thin stretch, one day after another. Each day gets 8,000 trains at random minutes from 05:00 to 23:59, in no order. Only these adds are timed.

**Right answer.** It should take seconds, about as it does without step 2, whose trains are under 1% of the table. SPEC.md's planner adds constantly, and the slowest add that README.md gives averages 2,200 ns.

**What it did.** An add averaged about 15,000 ns. The table's final scan was right. These are single runs of a `stet build` on an otherwise idle machine.

| Days entered | This table | Without step 2 | SortedMap, with step 2 |
|-|-|-|-|
| 365 | 43 s | not run | 0.8 s |
| 730 | 93 s | 9.6 s | 1.7 s |
| 1,095 | 134 s | 14 s | 2.4 s |

Two other inputs show it too:
- Leave out step 3, and make step 2's trains hourly. Entering 365 days takes 11 s, against 0.3 s without step 2.
- Load two seasons of 182 days, with 6 trains a minute, and between them eight years of one train every four hours. Then enter 50,000 journeys of 40 stops that are 3 minutes apart. The first starts in the middle of those years, and each starts 5 minutes before the last. Those 2 million adds take 78 s, against 11 s if the eight years are empty.

### For the owner to decide
These follow from gaps that README.md names, so they aren't bugs.

1. **Entering a year ahead of a later season is about 30 times slower than entering it last,** even with no thin stretch. Day by day as above, 2.92 million adds take 0.26 s in an empty table. They take 7 to 8 s between two seasons of 182 days, whether those are one year apart or eight. README.md only warns of adds that crowd at many different times. Should this be faster, or be mentioned there?
2. **One add can pause a live board for about a tenth of a second.** With a year of `Text` trains that was loaded in order, and one add near its start, the next 20 adds at one time took 120 ms in all. Each 2,000 after that took about 0.6 ms. Is such a pause acceptable?
