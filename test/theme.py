#!/usr/bin/env python3
"""Compacts a theme of 2,000 icons after a restyle, and again once nine in ten are removed."""
import os
import re

from helpers import CpuTime, draw, read_index, run

ICONS = 2000
SIZES = [(side, side) for side in (16, 22, 24, 32, 48, 64, 128)]


def compact(icons):
    before = read_index()
    with CpuTime() as spent:
        first_line = run("compact").splitlines()[0]
    assert spent.total_seconds < 30

    after = read_index()
    width, height = after["width"], after["height"]
    assert first_line == f"compacted {before['width']}x{before['height']} to {width}x{height}"
    assert icons * sum((side + 2) ** 2 for side, _ in SIZES) >= 0.9 * width * height
    assert max(width, height) <= 2 * min(width, height)
    assert after["icons"] == before["icons"]
    assert run("check") == f"checked {icons * len(SIZES):,} pictures\n"

    assert sorted(os.listdir("atlas")) == ["index.json", f"sheet-{width}.rgba"]
    sheet = os.stat(f"atlas/sheet-{width}.rgba")
    assert (sheet.st_size, sheet.st_mode & 0o777) == (width * height * 4, 0o640)
    assert run("compact").startswith("already compact\n") and read_index() == after


run("init")
os.chmod("atlas/sheet-1024.rgba", 0o640)
for _ in range(2):
    run("save", *(draw(i, *SIZES) for i in range(ICONS)))
compact(ICONS)

run("remove", *(str(i) for i in range(ICONS) if i % 10))
width = read_index()["width"]
assert re.match(rf"compacted {width}x\d+ to {width}x\d+\n", run("compact", "--width", str(width)))
run("compact", "--width", "100000")
compact(ICONS // 10)
