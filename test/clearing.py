#!/usr/bin/env python3
"""Redraws a logo, and adds another, on a half-vacant sheet whose strip needs every column."""
from helpers import draw, run


def save(*files):
    return run("save", "--max-side", "1024", *files)


run("init", "--padding", "0")
save(draw("strip", (1024, 32)), draw("logo", (256, 256)), *(draw(i, (32, 32)) for i in range(900)))
assert "46.6% vacant" in run("remove", *map(str, range(0, 900, 2)))

assert "452 pictures on a sheet of 1024x1024" in save(draw("logo", (256, 256)))
assert "453 pictures on a sheet of 1024x1024" in save(draw("second", (256, 256)))
assert "454 pictures on a sheet of 1024x1024" in save(draw("third", (256, 256)))
assert run("check") == "checked 454 pictures\n"
