#!/usr/bin/env python3
# A timetable that's 100 times as long may at most triple the work of the same adds and cancels.
from measuring import added_work, costs, is_within

PROGRAM, SMALL, LARGE, CALLS = "test_programs/cheap_changes.stet", 20000, 2000000, 4000

sizes = f"each({SMALL}, {LARGE}), each(0, {CALLS})"
cases = {
    **costs(PROGRAM, f"finish_spring({sizes})"),
    **costs(PROGRAM, f"each(Place.all).change(each(Order.all), each(Stay.all), {sizes})"),
}
assert all(cost.result == "true" for cost in cases.values()), cases

work = added_work(cases, baseline=0)
too_slow = []
for choices in sorted({key[:-1] for key in work}):
    name = " ".join(choices) or "finish_spring"
    small, large = (work[(*choices, count)] // CALLS for count in (SMALL, LARGE))
    if not is_within(3, name, large, small):
        too_slow.append(name)

assert not too_slow, too_slow
