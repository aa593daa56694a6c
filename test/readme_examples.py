#!/usr/bin/env python3
# Each program in README.md has to print what's shown after it, in a user's own project.
import pathlib
import re
import subprocess
import tempfile

package = pathlib.Path.cwd()
readme = (package / "README.md").read_text()
programs = re.findall(r"```stet\n(.*?)```", readme, re.DOTALL)
outputs = re.findall(r"```text\n(.*?)```", readme, re.DOTALL)
assert programs and len(programs) == len(outputs)

with tempfile.TemporaryDirectory() as folder:
    project = pathlib.Path(folder) / "board"
    subprocess.run(["stet", "new", project, "tool", "empty"], check=True)
    subprocess.run(["stet", "add", package, "rail/departures"], cwd=project, check=True)
    for program, printed in zip(programs, outputs):
        (project / "src/main.stet").write_text(program)
        command = ["stet", "run", "src/main.stet"]
        run = subprocess.run(command, cwd=project, check=True, stdout=subprocess.PIPE, text=True)
        assert run.stdout == printed, run.stdout
