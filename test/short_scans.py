#!/usr/bin/env python3
# A rush hour or a canceled stretch that's 1,000 times as long may at most triple a call's work.
import json
import subprocess

SMALL, LARGE, CALLS = 4000, 4000000, 100

line = f"each(Call.all).make(each({SMALL}, {LARGE}), each(0, {CALLS}))"
command = ["stet", "eval", "bench/work.stet", "--cost", "--json", line]
report = json.loads(subprocess.run(command, check=True, stdout=subprocess.PIPE).stdout)
[outcome] = report["lines"]
assert outcome["is_complete"] and outcome["cases"], report

work = {}
for case in outcome["cases"]:
    assert case["results"] == ["true"], case
    call, count, calls = case["choices"]
    work[call, int(count), int(calls)] = case["work"]

too_slow = []
for call in sorted({call for call, _, _ in work}):
    # The run with no calls is the work of building the table.
    small, large = ((work[call, n, CALLS] - work[call, n, 0]) // CALLS for n in (SMALL, LARGE))
    print(f"{call}: {small} units of work, and then {large}")
    if not 0 < large <= 3 * small:
        too_slow.append(call)

assert not too_slow, too_slow
