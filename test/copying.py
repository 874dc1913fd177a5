#!/usr/bin/env python3
"""Runs the commands that README.md prints for copying an atlas, and for separating hard links."""
import contextlib
import os
import re
import subprocess
import tempfile
from pathlib import Path

PROGRAM = os.environ["PROGRAM"]
README = (Path(__file__).resolve().parent.parent / "README.md").read_text()
SECTION = README.split("\n## Copying and mending\n")[1].split("\n## ")[0]
COPY, SEPARATE = re.findall(r"```sh\n(.*?)```", SECTION, re.DOTALL)

# A limit on the size of a file stands in for a full disk. It has room for an index, but no sheet.
LITTLE_ROOM = "trap '' XFSZ; ulimit -f 8\n"


def run(*arguments):
    return subprocess.run([PROGRAM, *arguments], check=True, stdout=subprocess.PIPE).stdout


def shell(command):
    return subprocess.run(["sh", "-c", command], capture_output=True, text=True)


def draw(atlas, name):
    header = b"P7\nWIDTH 8\nHEIGHT 8\nDEPTH 4\nMAXVAL 255\nENDHDR\n"
    Path(f"{name}.pam").write_bytes(header + os.urandom(8 * 8 * 4))
    run(atlas, "save", f"{name}.pam")


@contextlib.contextmanager
def beside_atlas(name):
    """Works in a new folder, which has an atlas with the icon pen."""
    with tempfile.TemporaryDirectory(dir=os.getcwd()) as folder, contextlib.chdir(folder):
        run(name, "init", "--width", "64", "--height", "64")
        draw(name, "pen")
        yield


with beside_atlas("real"):
    os.symlink("real", "atlas")
    assert shell(COPY).returncode == 0
    run("atlas", "remove", "pen")
    assert run("copy", "list").startswith(b"pen "), "the copy is only another link"

with beside_atlas("atlas"):
    assert shell(COPY).returncode == 0
    earlier = run("copy", "list")
    draw("atlas", "ink")
    expected = run("atlas", "list") if shell(COPY).returncode == 0 else earlier
    assert run("copy", "list") == expected, "the copy has the old icons"

with beside_atlas("one"):
    subprocess.run(["cp", "-al", "one", "two"], check=True)
    assert shell(LITTLE_ROOM + SEPARATE).returncode != 0
    assert shell(SEPARATE).returncode == 0
    run("one", "remove", "pen")
    assert run("two", "check") == b"checked 1 picture\n"
