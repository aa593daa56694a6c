#!/usr/bin/env python3
# A thin service may at most double the work of the adds among its trains, and entering a year ahead
# of later trains may take at most five times the work of entering it into an empty table.
from measuring import added_work, costs, each, is_within

PROGRAM, SEEDS = "test_programs/entering_speed.stet", (1, 2, 3)

# Each case has the size that its table ends with.
AHEAD = {"between_seasons": 6064960, "empty_table_backward": 2920000}
THIN = {
    "thin_stretch": 6101900,
    "thin_stretch_in_order": 6101900,
    "hourly_to_the_end": 5927600,
    "thin_journeys": 3562480,
}


def run(names, is_thin):
    """Returns each case's cost, and the work of its adds. The last choice is to skip those."""
    line = f"enter_year({each(names, 'Case.')}, {is_thin}, {each(SEEDS)}, each(false, true))"
    cases = costs(PROGRAM, line)
    assert all(cost.result.isdigit() for cost in cases.values()), cases
    return cases, added_work(cases, baseline="true")


too_slow = []
cases, work = run(["empty_table", *AHEAD], "false")
for name, size in AHEAD.items():
    for seed in SEEDS:
        assert int(cases[name, seed, "false"].result) == size, (name, seed)
        if not is_within(5, f"{name} {seed}", work[name, seed], work["empty_table", seed]):
            too_slow.append(name)

cases, work = run(THIN, "each(false, true)")
for name, size in THIN.items():
    for seed in SEEDS:
        assert int(cases[name, "true", seed, "false"].result) == size, (name, seed)
        if not is_within(2, f"{name} {seed}", work[name, "true", seed], work[name, "false", seed]):
            too_slow.append(name)

assert not too_slow, too_slow
