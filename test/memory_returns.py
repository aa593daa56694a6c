#!/usr/bin/env python3
# A table that's been mostly canceled doesn't keep the memory of its busiest day.
from measuring import build, costs, is_within, peak_memory

PROGRAM, BUILT = "test_programs/memory_returns.stet", "tmp/memory_test"
BUSIEST, KEPT = 1000000, 1000

build(PROGRAM, BUILT)

# The count of the heap also notices a small index that's kept.
cases = costs(PROGRAM, f"each(Width.all).keep_tables(each(1, 2), each({KEPT}, {BUSIEST}))")
assert all(cost.result == "true" for cost in cases.values()), cases

too_large = []
for width in ("narrow", "wide"):
    one, twenty = (peak_memory(BUILT, width, tables, BUSIEST) for tables in (1, 20))
    print(f"{width}: a peak of {one} KB for one table, and {twenty} for 20")
    if not twenty < 2 * one:
        too_large.append(f"{width} peak")

    # The second table's peak is higher by what the first one still holds. That can be three times
    # a new table's, since a third of the slots may be gaps, and as many again may be spare.
    new, canceled = (
        cases[width, 2, count].peak_bytes - cases[width, 1, count].peak_bytes
        for count in (KEPT, BUSIEST)
    )
    if not is_within(4, f"{width} bytes", canceled, new):
        too_large.append(f"{width} heap")

assert not too_large, too_large
