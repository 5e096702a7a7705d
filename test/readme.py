#!/usr/bin/env python3
"""Runs the example in README.md, and compares what each step prints with what's shown there."""
import os
import pathlib
import re
import subprocess

from helpers import PROGRAM, read

readme = read(pathlib.Path(__file__).parent.parent / "README.md")
steps = re.findall(r"```sh\n(.*?)```\n(?:\n```text\n(.*?)```\n)?", readme, re.DOTALL)

# The first step builds the program and finds an empty folder, which has been done here.
(build, _), *steps = steps
assert build.startswith("stet build ") and any(shown for _, shown in steps)
os.symlink(PROGRAM, "end-watcher")
os.environ["PATH"] = f"{os.getcwd()}:{os.environ['PATH']}"

for commands, shown in steps:
    ran = subprocess.run(["sh", "-ec", commands], capture_output=True, text=True, timeout=60)
    assert (ran.returncode, ran.stdout, ran.stderr) == (0, shown, ""), ran
