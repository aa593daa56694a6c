#!/usr/bin/env python3
# A rush hour or a canceled stretch that's 1,000 times as long may at most triple a call's work.
from measuring import added_work, costs, is_within

PROGRAM, SMALL, LARGE, CALLS = "test_programs/short_scans.stet", 4000, 4000000, 100

cases = costs(PROGRAM, f"each(Call.all).make(each({SMALL}, {LARGE}), each(0, {CALLS}))")
assert all(cost.result == "true" for cost in cases.values()), cases

work = added_work(cases, baseline=0)
too_slow = []
for call in sorted({call for call, _ in work}):
    small, large = (work[call, count] // CALLS for count in (SMALL, LARGE))
    if not is_within(3, call, large, small):
        too_slow.append(call)

assert not too_slow, too_slow
