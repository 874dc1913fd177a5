#!/usr/bin/env python3
"""Saves, retouches and restyles a theme of 2,000 icons, which fills 79% of a card's 8192x8192."""
import fcntl
import os

from helpers import CpuTime, draw, read_index, run, try_to_run

ICONS = 2000
SIZES = [(side, side) for side in (16, 22, 24, 32, 48, 64, 128)]
LIMIT = 8192


def try_to_save(names):
    with CpuTime() as spent:
        result = try_to_run("save", "--max-side", str(LIMIT), *(draw(i, *SIZES) for i in names))
    assert spent.total_seconds < 30
    return result


def save(names):
    before = read_index()["pictures"]
    result = try_to_save(names)
    assert (result.returncode, result.stderr) == (0, ""), result

    after = read_index()
    moved = sum(before.get(digest, place) != place for digest, place in after["pictures"].items())
    assert result.stdout.splitlines()[0].endswith(f", moved {moved}"), result
    assert max(after["width"], after["height"]) <= LIMIT
    return after["width"], after["height"]


run("init")
assert save(range(ICONS)) == (7632, LIMIT)
assert save(range(0, ICONS, 5)) == (LIMIT, LIMIT)

# A previewer that never follows keeps the widest sheet, through a large retouch and a restyle.
with open("atlas/index.json") as held:
    fcntl.flock(held, fcntl.LOCK_SH)
    assert save(range(0, ICONS, 2)) == (LIMIT - 1, LIMIT)
    assert save(range(ICONS)) == (LIMIT - 2, LIMIT)

assert save(range(ICONS)) == (LIMIT, LIMIT)

before = read_index()
result = try_to_save(range(ICONS, ICONS + 600))
assert result.returncode == 1 and "full" in result.stderr and read_index() == before, result
assert run("check") == f"checked {ICONS * len(SIZES):,} pictures\n"
assert sorted(os.listdir("atlas")) == ["index.json", f"sheet-{LIMIT}.rgba"]
