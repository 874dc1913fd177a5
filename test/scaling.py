#!/usr/bin/env python3
"""Changing many of 100,000 pictures takes about as much work as saving them did at first."""
import fcntl

from helpers import CpuTime, draw, run

ICONS = 20_000

# Comparing each changed picture with every other takes some 50 times as long as the first save.
MAX_RATIO = 10


def draw_all():
    return [draw(i, *((side, side) for side in range(2, 7))) for i in range(ICONS)]


def expect_quick(*arguments):
    with CpuTime() as spent:
        run(*arguments)
    seconds, usual = spent.total_seconds, first_save.total_seconds
    assert seconds < MAX_RATIO * usual, f"{arguments[0]} took {seconds:.1f} s, against {usual:.1f}"


# There's room for every picture twice, so all the drawing is among the pictures that are kept.
run("init", "--width", "3000", "--height", "3000")
with CpuTime() as first_save:
    run("save", *draw_all())
expect_quick("save", *draw_all())

# A picture as tall as the sheet is beside all the others, and mustn't make them slower to find.
expect_quick("save", draw("ruler", (1, 2900)))

# Drawing among held pictures, and wiping them later.
with open("atlas/index.json") as held:
    fcntl.flock(held, fcntl.LOCK_SH)
    expect_quick("save", *draw_all())
expect_quick("reclaim")

expect_quick("remove", *(str(i) for i in range(0, ICONS, 2)))
expect_quick("save", draw("banner", (4000, 1)))
expect_quick("compact")
expect_quick("check")
