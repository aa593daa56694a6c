# Counts the work of the adds in bench/filling.stet, for the scripts beside this file.
import json
import subprocess


def each(choices, prefix=""):
    return f"each({', '.join(f'{prefix}{choice}' for choice in choices)})"


def count(function, *arguments):
    """Returns the work of each case's adds and its table's size, by the choices that were made."""
    line = f"{function}({', '.join(map(str, arguments))}, each(false, true))"
    command = ["stet", "eval", "bench/filling.stet", "--cost", "--json", "--for", "10m", line]
    report = json.loads(subprocess.run(command, stdout=subprocess.PIPE).stdout)
    [outcome] = report["lines"]
    assert outcome["is_complete"] and outcome["cases"], report
    runs = {tuple(c.split(".")[-1] for c in case["choices"]): case for case in outcome["cases"]}
    work, sizes = {}, {}
    for (*choices, only_loads), run in runs.items():
        [size] = run["results"]
        assert size.isdigit(), run
        if only_loads == "false":
            work[tuple(choices)] = run["work"] - runs[(*choices, "true")]["work"]
            sizes[tuple(choices)] = int(size)

    return work, sizes


def is_within(limit, name, work, usual):
    print(f"{name}: {work / usual:.2f} times the work")
    return 0 < work <= limit * usual
