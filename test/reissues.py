#!/usr/bin/env python3
# A cleared table is as good as new, whatever it held, and clearing is quick.
import subprocess

from measuring import added_work, build, costs, is_within, peak_memory

PROGRAM, BUILT, YEAR = "test_programs/reissues.stet", "tmp/reissue_test", 365

build(PROGRAM, BUILT)
subprocess.run([BUILT, "often"], check=True, timeout=10)

# The other pasts have a higher peak of their own, before they're cleared.
new_peak = peak_memory(BUILT, "unused")
for past in ("strays", "year"):
    assert is_within(1.1, f"{past}, peak KB", peak_memory(BUILT, past), new_peak)

cases = costs(PROGRAM, f"each(Past.all).keep_tables(each(1, 2), each(0, {YEAR}))")
loading = added_work(cases, baseline=0)


def held(past, days):
    # The second table's peak is higher by what the first one still holds.
    return cases[past, 2, days].peak_bytes - cases[past, 1, days].peak_bytes


for past in sorted({past for past, _, _ in cases}):
    checksum = cases[past, 1, YEAR].result
    assert checksum.isdigit() and checksum == cases["unused", 1, YEAR].result, past
    assert is_within(1.1, f"{past}, work of loading", loading[past, 1], loading["unused", 1])
    for days in (0, YEAR):
        name = f"{past}, bytes with {days} days"
        assert is_within(1.1, name, held(past, days), held("unused", days))
