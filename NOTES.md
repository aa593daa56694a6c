# Notes

## Open questions
- Does a train that leaves at exactly the given moment count as leaving "after" it? Here it doesn't: `next_after` is strict, and `starting_at` includes it.
- How is a departure named when it's canceled? Here it's by the id that `add` returned, since several trains can share a time, and the same train can be added twice.
- Should a table refuse another table's id? Here it can't tell, so canceling with one may remove a different train at the same time. Refusing it would take a tag that the caller gives each table, and that every id carries.

## Rules that must always hold
1. Departures are listed in time order, and those with equal times in the order they were added.
2. The next departure is exactly right, however poor the fitted function is. So are the departures at a time or in a range.
3. No train is ever lost or duplicated, whether by a refit or by a shift.
4. Canceling removes the departure that I named and no other, and it never comes back.
5. A rush hour or a stretch of cancellations doesn't make the next train a long scan away.
6. A long stretch with no trains doesn't make the adds beside it slow.

## Other rules
- A range whose end isn't after its start is empty, and isn't an error.
- Times are equal only if they match to the microsecond.
- An id is for the table that returned it.
- To reschedule a train, cancel it and add it again. It gets a new id, and goes after the others at its new time.
