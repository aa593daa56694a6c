#!/usr/bin/env python3
# A table that's been mostly canceled doesn't keep the memory of its busiest day.
import json
import os
import subprocess

PROGRAM, BUSIEST, KEPT = "tmp/memory_test", 1000000, 1000


def peak_memory(width, tables):
    pid = os.posix_spawn(PROGRAM, [PROGRAM, width, str(tables), str(BUSIEST)], os.environ)
    _, status, usage = os.wait4(pid, 0)
    assert status == 0, (width, tables, status)
    return usage.ru_maxrss


subprocess.run(["stet", "build", "bench/memory.stet", "-o", PROGRAM], check=True)

# `stet eval` counts the heap to the byte, so it also notices a small index that's kept.
line = f"each(Width.all).keep_tables(each(1, 2), each({KEPT}, {BUSIEST}))"
command = ["stet", "eval", "bench/memory.stet", "--cost", "--json", line]
report = json.loads(subprocess.run(command, check=True, stdout=subprocess.PIPE).stdout)
[outcome] = report["lines"]
assert outcome["is_complete"] and outcome["cases"], report

heap = {}
for case in outcome["cases"]:
    assert case["results"] == ["true"], case
    width, tables, count = case["choices"]
    heap[width, int(tables), int(count)] = case["peak_bytes"]

too_large = []
for width in ("narrow", "wide"):
    one, twenty = peak_memory(width, 1), peak_memory(width, 20)
    print(f"{width}: a peak of {one} KB for one table, and {twenty} for 20")
    if not twenty < 2 * one:
        too_large.append(f"{width} peak")

    # The second table's peak is higher by what the first one still holds. That can be three times
    # a new table's, since a third of the slots may be gaps, and as many again may be spare.
    new, canceled = (heap[width, 2, n] - heap[width, 1, n] for n in (KEPT, BUSIEST))
    print(f"{width}: {new} bytes for a new table, and {canceled} for one that was busy")
    if not 0 < canceled <= 4 * new:
        too_large.append(f"{width} heap")

assert not too_large, too_large
