#!/usr/bin/env python3
# A cleared table is as good as new, whatever it held, and clearing is quick.
import json
import os
import subprocess

PROGRAM, YEAR = "tmp/reissue_test", 365


def peak_memory(past):
    pid = os.posix_spawn(PROGRAM, [PROGRAM, past], os.environ)
    _, status, usage = os.wait4(pid, 0)
    assert status == 0, (past, status)
    return usage.ru_maxrss


subprocess.run(["stet", "build", "bench/reissue.stet", "-o", PROGRAM], check=True)
subprocess.run([PROGRAM, "often"], check=True, timeout=10)

# The other pasts have a higher peak of their own, before they're cleared.
new_peak = peak_memory("unused")
for past in ("strays", "year"):
    peak = peak_memory(past)
    print(f"{past}: a peak of {peak} KB, and {new_peak} for a new table")
    assert peak <= 1.1 * new_peak, past

# `stet eval` counts work, and the heap to the byte.
line = f"each(Past.all).keep_tables(each(1, 2), each(0, {YEAR}))"
command = ["stet", "eval", "bench/reissue.stet", "--cost", "--json", line]
report = json.loads(subprocess.run(command, check=True, stdout=subprocess.PIPE).stdout)
[outcome] = report["lines"]
assert outcome["is_complete"] and outcome["cases"], report

cases = {}
for case in outcome["cases"]:
    past, tables, days = case["choices"]
    cases[past, int(tables), int(days)] = case


def held(past, days):
    # The second table's peak is higher by what the first one still holds.
    return cases[past, 2, days]["peak_bytes"] - cases[past, 1, days]["peak_bytes"]


def loading(past):
    return cases[past, 1, YEAR]["work"] - cases[past, 1, 0]["work"]


for past in sorted({past for past, _, _ in cases}):
    print(f"{past}: {held(past, 0)} bytes when cleared, and {held(past, YEAR)} with a year,")
    print(f"  which took {loading(past)} units of work")
    [checksum] = cases[past, 1, YEAR]["results"]
    assert checksum.isdigit() and [checksum] == cases["unused", 1, YEAR]["results"], past
    assert 0 < loading(past) <= 1.1 * loading("unused"), past
    for days in (0, YEAR):
        assert 0 < held(past, days) <= 1.1 * held("unused", days), (past, days)
