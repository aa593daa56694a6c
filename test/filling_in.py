#!/usr/bin/env python3
# A thin service may at most double the work of the adds among its trains, and entering a year ahead
# of later trains may take at most five times the work of entering it into an empty table.
from entering import count, each, is_within

SEEDS = each([1, 2, 3])

# Each case has the size that its table ends with.
AHEAD = {"between_seasons": 6064960, "empty_table_backward": 2920000}
THIN = {
    "thin_stretch": 6101900,
    "thin_stretch_in_order": 6101900,
    "hourly_to_the_end": 5927600,
    "thin_journeys": 3562480,
}

too_slow = []
work, sizes = count(f"{each(['empty_table', *AHEAD], 'Case.')}.run", "false", SEEDS)
for case, seed in work:
    if case in AHEAD:
        assert sizes[case, seed] == AHEAD[case], (case, seed)
        if not is_within(5, f"{case} {seed}", work[case, seed], work["empty_table", seed]):
            too_slow.append(case)

work, sizes = count(f"{each(THIN, 'Case.')}.run", "each(false, true)", SEEDS)
for case, is_thin, seed in work:
    if is_thin == "true":
        assert sizes[case, "true", seed] == THIN[case], (case, seed)
        if not is_within(2, f"{case} {seed}", work[case, "true", seed], work[case, "false", seed]):
            too_slow.append(case)

assert not too_slow, too_slow
