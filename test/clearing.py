#!/usr/bin/env python3
"""Redraws a logo, and adds another, on a half-vacant sheet whose strip needs every column."""
import os
import subprocess

PROGRAM = os.environ["PROGRAM"]


def run(*arguments):
    return subprocess.run([PROGRAM, "atlas", *arguments], check=True, stdout=subprocess.PIPE).stdout


def draw(name, width, height):
    with open(f"{name}.pam", "wb") as file:
        file.write(b"P7\nWIDTH %d\nHEIGHT %d\nDEPTH 4\nMAXVAL 255\nENDHDR\n" % (width, height))
        file.write(os.urandom(width * height * 4))
    return f"{name}.pam"


def save(*files):
    return run("save", "--max-side", "1024", *files)


run("init", "--padding", "0")
save(draw("strip", 1024, 32), draw("logo", 256, 256), *(draw(i, 32, 32) for i in range(900)))
assert b"46.6% vacant" in run("remove", *map(str, range(0, 900, 2)))

assert b"452 pictures on a sheet of 1024x1024" in save(draw("logo", 256, 256))
assert b"453 pictures on a sheet of 1024x1024" in save(draw("second", 256, 256))
assert b"454 pictures on a sheet of 1024x1024" in save(draw("third", 256, 256))
assert run("check") == b"checked 454 pictures\n"
