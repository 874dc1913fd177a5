#!/usr/bin/env python3
"""Finding room on a large, fragmented sheet takes not much more work than saving a small icon.

The atlas has 60,000 pictures, or as many as the first argument says.
"""
import math
import random
import shutil
import sys

from helpers import CpuTime, draw, run

COUNT = int(sys.argv[1]) if len(sys.argv) > 1 else 60_000
side = random.Random(1).randint


def expect_quick(sizes, *options, max_ratio=15):
    """Saves pictures of these sizes to a copy of the atlas."""
    shutil.copytree("atlas", "copy")
    files = [draw(f"new{i}", size) for i, size in enumerate(sizes)]
    with CpuTime() as spent:
        run("save", *options, *files, atlas="copy")
    seconds, small = spent.user_seconds, small_save.user_seconds
    print(f"{len(sizes)} like {sizes[0]} took {seconds:.1f} s, against {small:.1f}", flush=True)
    assert seconds < max_ratio * small
    shutil.rmtree("copy")


def fragment(*others):
    """Each save packs on its own, so the pictures end in nearly every row and column."""
    for at in range(0, COUNT, 5000):
        files = [draw(at + i, (side(8, 32), side(8, 32))) for i in range(5000)]
        run("save", *files, *others)
    run("remove", *map(str, range(0, COUNT, 3)))


run("init")
fragment()
with CpuTime() as small_save:
    run("save", draw("small", (8, 8)))

expect_quick([(2048, 2048)])

# The work mustn't grow with the number of pictures that a new one spans, whatever its shape.
for width in (1, 70, 600, 3000):
    for height in (1, 70, 600, 3000):
        expect_quick([(width, height)])

# Each height takes a pass of its own over the sheet.
expect_quick([(side(40, 100), side(1000, 3000)) for _ in range(20)])

# With a strip that needs every column, a sheet at its limit can only clear places by moves.
limit = math.isqrt(COUNT * 510)
shutil.rmtree("atlas")
run("init", "--width", str(limit), "--height", str(limit))
fragment(draw("strip", (limit - 2, 30)))
for count, length in ((1, limit // 3), (4, limit // 8), (COUNT // 60, 64)):
    expect_quick([(length, length)] * count, "--max-side", str(limit), max_ratio=30)
