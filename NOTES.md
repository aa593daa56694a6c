# Notes

## Open questions
None.

## Rules that must always hold
1. Departures are listed in time order, and those with equal times in the order they were added.
2. The next departure is exactly right, however poor the fitted function is. So are the departures at a time or in a range.
3. No train is ever lost or duplicated, whether by a refit or by a shift.
4. Canceling removes the departure that I named and no other, and it never comes back.
5. A rush hour or a stretch of cancellations doesn't make the next train a long scan away.
6. A long stretch with no trains doesn't make the adds beside it slow.
7. An id never finds, changes or cancels a train in a table that has a different tag.
8. An id always works in its own table until its train is canceled, whatever the tag is.
9. A table that's been mostly canceled doesn't keep the memory of its busiest day, whether its slots are narrow or wide.
10. Paging from the last id seen, in either direction, never repeats a departure and never skips one that was there throughout, whatever is added or canceled between pages.
11. The previous train and every backward scan are exactly right, however poor the fitted function is. A backward scan is exactly the reverse of the table's order.
12. A rush hour or a stretch of cancellations doesn't make the previous train, or another page, a long scan away.

## Other rules
- A range whose end isn't after its start is empty, and isn't an error.
- Times are equal only if they match to the microsecond.
- Ids with different tags are never equal.
- To reschedule a train, cancel it and add it again. It gets a new id, and goes after the others at its new time.
- A bookmark from another table with the same tag is placed only by how it compares. So a train that's added here later, at that bookmark's time, may lie on either side of it, or have an equal id and be left out both ways.
