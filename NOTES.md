# Notes

## Rules that must always hold
1. Departures are listed in time order, and those with equal times in the order they were added. A backward scan is exactly the reverse.
2. The next train, the previous train and every scan in either direction are exactly right, however poor the fitted function is.
3. No train is ever lost or duplicated, whether by a refit or by a shift.
4. Canceling removes the departure that its id names and no other, and that departure never comes back, even after the table is cleared.
5. An id works in its own table, whatever the tag is, until its train is canceled or the table is cleared. It never finds, changes or cancels a train in a table that has a different tag.
6. Paging from the last id seen, in either direction, never repeats a departure and never skips one that was there throughout, whatever is added or canceled between pages.
7. Clearing leaves a table with no departures and the same tag. It changes no other table, not even a copy.
8. A cleared table never gives out an old id again. An id from before the clearing is like a canceled train's, so it finds nothing, and is still a bookmark, with any new train at its time lying after it.
9. A table that's been mostly canceled doesn't keep the memory of its busiest day, whether its slots are narrow or wide. A cleared one keeps none of the old timetable's, and the next takes no more room than in a new table, whatever times the old one had and however often it's been reissued.
10. A rush hour or a stretch of cancellations doesn't make the next train, the previous train or another page a long scan away.
11. A long stretch with no trains doesn't make the adds beside it slow, and a thin service at most doubles the time of the adds among its trains. That isn't compared with adds that come in time order after every other train.
12. Entering days one after another, forward or backward and with each day's trains in no order, takes at most five times as long as in an empty table, whatever later trains are already there.

## Other rules
- A range whose end isn't after its start is empty, and isn't an error.
- Times are equal only if they match to the microsecond.
- Ids with different tags are never equal.
- A bookmark from another table with the same tag may lie on either side of a train that's added here later at that bookmark's time. Their ids may also be equal, and then that train is left out both ways.
