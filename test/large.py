#!/usr/bin/env python3
"""Fills a sheet with 50,000 pictures, fragments it, and makes it move pictures and then grow."""
import os

from helpers import draw, run, try_to_run

COUNT = 50_000

run("init", "--width", "3600", "--height", "4500")
assert "3600x4500: 100.0% packed" in run("save", *(draw(i, (16, 16)) for i in range(COUNT)))
assert "reclaimed 516 areas" in run("remove", *(str(i) for i in range(0, COUNT, 97)))

# Each gap has room for one small picture, and this needs the room of four.
report = run("save", draw("medium", (34, 34)))
assert "moved 0" not in report and "3600x4500" in report, report

assert "on a sheet of 4002x" in run("save", draw("wide", (4000, 4000)))
with open("wide.pam", "rb") as file:
    assert run("export", "wide", text=False) == file.read()
assert len(run("list").splitlines()) == COUNT - 516 + 2
assert run("check") == "checked 49,486 pictures\n"

# With the end of the sheet gone, saving the icon that check names mends the atlas.
os.truncate("atlas/sheet-4002.rgba", 4002 * 6000 * 4 + 2)
checked = try_to_run("check")
assert (checked.returncode, checked.stdout) == (1, "wide is damaged\n"), checked
assert "drew 1 picture" in run("save", "wide.pam")
assert run("check") == "checked 49,486 pictures\n"
