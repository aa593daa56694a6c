# Notes

## Open questions
- **Is it enough for a thin service to be cheap when it's all that comes later?** Trains that are added in time order after all the rest are just appended, at about 15 ns each. With any later train, even a thin service's, each has to be put in its place, which takes 90 to 160 ns. So rule 15 is read as comparing with a table that has some later trains, or with adds that come in no order, as all the ticket's cases do.
- **Does rule 16 need to cover days that are entered in a shuffled order?** The ticket's limit is for day after day. Shuffled days can't be foreseen, and a year of them takes about ten times as long as in order, whether or not there are later trains.

## Rules that must always hold
1. Departures are listed in time order, and those with equal times in the order they were added.
2. The next departure is exactly right, however poor the fitted function is. So are the departures at a time or in a range.
3. No train is ever lost or duplicated, whether by a refit or by a shift.
4. Canceling removes the departure that I named and no other, and it never comes back, even after the table is cleared.
5. A rush hour or a stretch of cancellations doesn't make the next train a long scan away.
6. A long stretch with no trains doesn't make the adds beside it slow.
7. An id never finds, changes or cancels a train in a table that has a different tag.
8. An id always works in its own table until its train is canceled or the table is cleared, whatever the tag is.
9. A table that's been mostly canceled doesn't keep the memory of its busiest day, whether its slots are narrow or wide.
10. Paging from the last id seen, in either direction, never repeats a departure and never skips one that was there throughout, whatever is added or canceled between pages.
11. The previous train and every backward scan are exactly right, however poor the fitted function is. A backward scan is exactly the reverse of the table's order.
12. A rush hour or a stretch of cancellations doesn't make the previous train, or another page, a long scan away.
13. A cleared table has no departures, and keeps its tag.
14. Clearing a table changes no other table, not even a copy of it.
15. A thin service doesn't make the adds among its trains slow. They take at most twice as long as without it.
16. Entering whole days of trains stays quick when later trains are already in the table. Day after day, forward or backward, it takes at most five times as long as in an empty table.

## Other rules
- A range whose end isn't after its start is empty, and isn't an error.
- Times are equal only if they match to the microsecond.
- Ids with different tags are never equal.
- A cleared table never gives out an old id again.
- Tables that share a tag, and copies, needn't tell each other's ids or bookmarks apart.
- An occasional add may pause for the whole table.
- An id from before a clearing is like a canceled train's. It finds nothing, and is still a bookmark, with any new train at its time lying after it.
- A cleared table keeps none of the old timetable's memory. The next one takes no more room than in a new table, whatever times the old one had and however often it's been reissued.
- To reschedule a train, cancel it and add it again. It gets a new id, and goes after the others at its new time. A rescheduled or reissued train is a new departure.
- A bookmark from another table with the same tag is placed only by how it compares. So a train that's added here later, at that bookmark's time, may lie on either side of it, or have an equal id and be left out both ways.
