#!/usr/bin/env python3
"""Runs README.md's first example, and expects it to print what its comments say."""
import os
import subprocess
from pathlib import Path

from helpers import PROGRAM, commands_in_readme

[example] = commands_in_readme("Saving icons")
expected = [line.removeprefix("# ") for line in example.splitlines() if line.startswith("# ")]

os.mkdir("out")
os.symlink(PROGRAM, "out/iconsheet")
os.environ["PATH"] = f"{Path('out').resolve()}:{os.environ['PATH']}"
result = subprocess.run(["sh", "-ec", example], capture_output=True, text=True)
assert (result.returncode, result.stderr, result.stdout.splitlines()) == (0, "", expected), result
