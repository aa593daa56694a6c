# What the scripts beside this file share. It isn't a test itself.
#
# A script runs the program in test_programs/ whose name its own starts with, or else a benchmark.
# `stet eval` counts a program's work, and its heap to the byte. Neither depends on the machine.
import collections
import json
import os
import subprocess

Cost = collections.namedtuple("Cost", "result work peak_bytes")


def each(choices, prefix=""):
    return f"each({', '.join(f'{prefix}{choice}' for choice in choices)})"


def costs(program, line):
    """Runs a line of Stet, and returns each case's Cost by the tuple of choices that it made."""
    command = ["stet", "eval", program, "--cost", "--json", "--for", "10m", line]
    report = json.loads(subprocess.run(command, check=True, stdout=subprocess.PIPE).stdout)
    [outcome] = report["lines"]
    assert outcome["is_complete"] and outcome["cases"], report

    found = {}
    for case in outcome["cases"]:
        [result] = case["results"]
        choices = tuple(int(c) if c.isdigit() else c.split(".")[-1] for c in case["choices"])
        found[choices] = Cost(result, case["work"], case["peak_bytes"])

    return found


def added_work(cases, baseline):
    """Returns how much more work each case did than the one whose last choice was `baseline`.

    That one only builds the table. The last choice is left out of the keys.
    """
    return {
        choices[:-1]: cost.work - cases[(*choices[:-1], baseline)].work
        for choices, cost in cases.items()
        if choices[-1] != baseline
    }


def is_within(limit, name, amount, usual):
    print(f"{name}: {amount} against {usual}, which is {amount / usual:.2f} times as much")
    return 0 < amount <= limit * usual


def build(program, output):
    subprocess.run(["stet", "build", program, "-o", output], check=True)


def peak_memory(*command):
    """Runs a built program, and returns the most memory that it held, in KB."""
    arguments = [str(argument) for argument in command]
    _, status, usage = os.wait4(os.posix_spawn(arguments[0], arguments, os.environ), 0)
    assert status == 0, (arguments, status)
    return usage.ru_maxrss
