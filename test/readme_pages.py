#!/usr/bin/env python3
# README.md's board with "Earlier" and "Later" pages has to run as shown, in a user's own project.
import pathlib
import re
import subprocess
import tempfile

package = pathlib.Path.cwd()
section = (package / "README.md").read_text().split("## Earlier and later pages")[1]
program, printed = re.findall(r"```\w+\n(.*?)```", section, re.DOTALL)[:2]

with tempfile.TemporaryDirectory() as folder:
    project = pathlib.Path(folder) / "board"
    subprocess.run(["stet", "new", project, "tool", "empty"], check=True)
    subprocess.run(["stet", "add", package, "rail/departures"], cwd=project, check=True)
    (project / "src/main.stet").write_text(program)
    run = subprocess.run(
        ["stet", "run", "src/main.stet"], cwd=project, check=True, stdout=subprocess.PIPE, text=True
    )

assert run.stdout == printed, run.stdout
