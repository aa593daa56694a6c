#!/usr/bin/env python3
# A timetable that's 100 times as long may at most triple the work of the same adds and cancels.
import json
import subprocess

SMALL, LARGE, CALLS = 20000, 2000000, 4000

sizes = f"each({SMALL}, {LARGE}), each(0, {CALLS})"
lines = [
    f"finish_spring({sizes})",
    f"each(Place.all).change(each(Order.all), each(Stay.all), {sizes})",
]
command = ["stet", "eval", "bench/changes.stet", "--cost", "--json", *lines]
report = json.loads(subprocess.run(command, check=True, stdout=subprocess.PIPE).stdout)
assert len(report["lines"]) == len(lines), report

work = {}
for outcome in report["lines"]:
    assert outcome["is_complete"] and outcome["cases"], outcome
    for case in outcome["cases"]:
        assert case["results"] == ["true"], case
        *choices, count, calls = case["choices"]
        work[" ".join(choices) or "finish_spring", int(count), int(calls)] = case["work"]

too_slow = []
for name in sorted({name for name, _, _ in work}):
    # The run with no calls is the work of building the table.
    small, large = ((work[name, n, CALLS] - work[name, n, 0]) // CALLS for n in (SMALL, LARGE))
    print(f"{name}: {small} units of work, and then {large}")
    if not 0 < large <= 3 * small:
        too_slow.append(name)

assert not too_slow, too_slow
