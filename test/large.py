#!/usr/bin/env python3
"""Fills a sheet with 50,000 pictures, fragments it, and makes it move pictures and then grow."""
import os
import subprocess

PROGRAM = os.environ["PROGRAM"]
COUNT = 50_000


def run(*arguments):
    return subprocess.run([PROGRAM, "atlas", *arguments], check=True, stdout=subprocess.PIPE).stdout


def draw(name, side):
    header = b"P7\nWIDTH %d\nHEIGHT %d\nDEPTH 4\nMAXVAL 255\nTUPLTYPE RGB_ALPHA\nENDHDR\n" % (side, side)
    with open(f"{name}.pam", "wb") as file:
        file.write(header + os.urandom(side * side * 4))
    return f"{name}.pam"


run("init", "--width", "3600", "--height", "4500")
assert b"3600x4500: 100.0% packed" in run("save", *(draw(i, 16) for i in range(COUNT)))
assert b"reclaimed 516 areas" in run("remove", *(str(i) for i in range(0, COUNT, 97)))

# Each gap has room for one small picture, and this needs the room of four.
report = run("save", draw("medium", 34))
assert b"moved 0" not in report and b"3600x4500" in report, report

assert b"on a sheet of 4002x" in run("save", draw("wide", 4000))
with open("wide.pam", "rb") as file:
    assert run("export", "wide") == file.read()
assert len(run("list").splitlines()) == COUNT - 516 + 2
assert run("check") == b"checked 49,486 pictures\n"

# With the end of the sheet gone, saving the icon that check names mends the atlas.
os.truncate("atlas/sheet-4002.rgba", 4002 * 6000 * 4 + 2)
checked = subprocess.run([PROGRAM, "atlas", "check"], capture_output=True)
assert (checked.returncode, checked.stdout) == (1, b"wide is damaged\n"), checked
assert b"drew 1 picture" in run("save", "wide.pam")
assert run("check") == b"checked 49,486 pictures\n"
