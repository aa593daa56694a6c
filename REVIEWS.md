# Reviews

## 2027-01-09, at 12e91d2
**No bug found.** Everything was tried from a separate program that added the package.

- About 71,000 random runs of 25 phases each, on tables of up to several million departures, were compared with a sorted list after each phase. They mixed 12 orders of adding, steps from a microsecond to a day, the ends of time, ties, canceled stretches, churn and clearings. No answer was wrong and nothing panicked. The slowest long phase took under 10 microseconds for an add and a cancel.
- 17 million trains at one time, before and after a clearing, kept their order as the slots widened, and took 4.4 seconds to add.
- A year of 8,000 trains a day loaded in 0.5 to 1.9 seconds, with a closure of up to 1,000 years, a stray microsecond or 100,000 trains at the end of time. A million adds beside the closure took under 2 seconds.
- Trains that were records, optionals, variants, Bools, empty, uncopyable or tables themselves all worked, and so did a caller's `stet prove` with them. Ids work as Map keys. README.md's two programs print what it says, and the scripts on memory and reissuing pass.

### For the owner to decide
These follow from gaps that README.md or NOTES.md names, so they aren't bugs. But each gives a user no warning.

1. **An id can cancel somebody else's train in a table with the same tag.** Should tables without a tag, and copies, refuse each other's ids?
   - Make two tables with `new()`. Add Chur to one and Geneva to the other, both at 08:07. Canceling Chur's id in the second removes Geneva.
   - A caller can also meet this with just one live table. Save a copy, add Chur at 08:07, undo that by assigning the copy back, and add Sion at 08:07. Chur's id now cancels Sion.
   - The same goes for preparing a reissue on the side. Copy a table that has Thun at 08:02, clear the copy and add Sion to it at 08:02. Meanwhile add Extra to the live table at 08:02, and then replace it with the copy. Extra's id cancels Sion.
2. **A bookmark from such a table can hide a train.** In the first two tables above, `onward_from` and `back_from` with Chur's id both leave out Geneva.
3. **A traveler who's paging can miss a train, or see it twice, if it's entered again.** Take Thun 08:02, Chur 08:07, Basel 08:07 and Zug 08:30, with a page that ends at Chur. If Zug is rescheduled to 08:05, "Later" shows only Basel. If the same timetable is reissued instead, "Later" shows Chur again. Is that acceptable, or should a bookmark from before a clearing be refused?
