#!/usr/bin/env python3
# However a season is entered, a thin service may at most double the work. And whatever lies among
# and after its days, the work stays within a few times that of entering them into an empty table.
from measuring import added_work, costs, each, is_within

PROGRAM = "test_programs/entering_speed.stet"
DAYS, THIN, LATER, SEED = 100, (0, 1, 6, 24, 144), (0, 10), 7

# The limit is five times for the rest.
LIMITS = {
    # Each add moves a long row of knots, and the count makes much more of that than a clock does.
    "in_time_order": 12,
    "latest_first": 12,
    # These can't be foreseen, or keep being foreseen wrongly.
    "shuffled_days": 8,
    "shuffled_sweeps": 10,
    "forty_sorted_planners": 25,
}


def work_of(call, arguments):
    cases = costs(PROGRAM, f"{call}({arguments}, {SEED}, each(false, true))")
    assert all(cost.result.isdigit() for cost in cases.values()), cases
    return added_work(cases, baseline="true")


usual = work_of("enter_year", "Case.empty_table, false")[()] * DAYS // 365
work = work_of("enter_in_order", f"each(Order.all), {DAYS}, {each(THIN)}, {each(LATER)}")

too_slow = []
for order, thin, later in work:
    name = f"{order}, {thin} a day, {later} later days"
    if not is_within(LIMITS.get(order, 5), name, work[order, thin, later], usual):
        too_slow.append(name)

    # With no later trains at all, many of the adds are just appended.
    if thin != 0 and later != 0:
        name += ", against none a day"
        if not is_within(2, name, work[order, thin, later], work[order, 0, later]):
            too_slow.append(name)

assert not too_slow, too_slow
