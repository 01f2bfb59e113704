#!/usr/bin/env python3
"""Runs the commands in README.md, and compares all that they print with what it shows."""
import os
import re
import shutil
import subprocess
import textwrap
from pathlib import Path

project = Path(__file__).resolve().parent.parent
shutil.copytree(project / "example", "example")
os.mkdir("tmp")
os.symlink(os.environ["PROGRAM"], "tmp/main")

readme = (project / "README.md").read_text()
blocks = [textwrap.dedent(block) for block in re.findall(r"(?m)^ {4}.*\n(?:\n? {4}.*\n)*", readme)]
table, survey, survey_report, copy, copy_report = blocks
assert table == Path("example/aliases.csv").read_text()

for command, report, exit_code in [(survey, survey_report, 1), (copy, copy_report, 3)]:
    run = subprocess.run(command.removeprefix("stet build\n"), shell=True, capture_output=True, text=True)
    assert (run.stdout, run.stderr, run.returncode) == (report, "", exit_code), run
