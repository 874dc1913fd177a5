#!/usr/bin/env python3
"""Previewers that follow README.md watch a mapped sheet while savers race, compact and are killed."""
import fcntl
import json
import mmap
import os
import random
import subprocess
import time
from concurrent.futures import ThreadPoolExecutor

PROGRAM = os.environ["PROGRAM"]
SAVES_EACH = 150


def hold():
    while True:
        file = open("atlas/index.json", "rb")
        fcntl.flock(file, fcntl.LOCK_SH)
        if os.path.samestat(os.fstat(file.fileno()), os.stat("atlas/index.json")):
            return file
        file.close()


def check_icons(index, sheet):
    """Each save gives every byte of every size one shade, so a mix or an overwrite shows."""
    for name, digests in index["icons"].items():
        shades = set()
        for digest in digests:
            place = index["pictures"][digest]
            for y in range(place["y"], place["y"] + place["height"]):
                start = (y * index["width"] + place["x"]) * 4
                shades.update(sheet[start : start + place["width"] * 4])
        assert len(digests) == 3 and len(shades) == 1 and 0 not in shades, (name, shades)


def preview(savers, seconds):
    while not all(saver.done() for saver in savers):
        with hold() as file:
            index = json.load(file)
            with open(f"atlas/sheet-{index['width']}.rgba", "rb") as raw:
                size = index["width"] * index["height"] * 4
                sheet = mmap.mmap(raw.fileno(), size, prot=mmap.PROT_READ)
            check_icons(index, sheet)
            before = seen(index, sheet)
            time.sleep(seconds)
            assert seen(index, sheet) == before
            assert os.path.getsize(f"atlas/sheet-{index['width']}.rgba") >= size


def seen(index, sheet):
    places = index["pictures"].values()
    return [sheet[(place["y"] * index["width"] + place["x"]) * 4] for place in places]


def run_or_kill(chance, *arguments):
    command = [PROGRAM, "atlas", *arguments, "--wait", "50ms"]
    process = subprocess.Popen(command, stdout=subprocess.DEVNULL, stderr=subprocess.PIPE)
    is_killed = chance.random() < 0.5
    if is_killed:
        time.sleep(chance.random() * 0.01)
        process.kill()

    errors = process.communicate()[1]
    if not (is_killed and process.returncode == -9):
        is_stopped = arguments[0] == "compact" and b"still held; run `compact`" in errors
        assert process.returncode == (1 if is_stopped else 0), errors


def save(seed):
    chance = random.Random(seed)
    os.mkdir(f"drafts{seed}")
    for _ in range(SAVES_EACH):
        path, shade = f"drafts{seed}/icon{chance.randrange(12)}.pam", chance.randint(1, 255)
        with open(path, "wb") as file:
            for side in chance.sample(range(1, 25), 3):
                file.write(b"P7\nWIDTH %d\nHEIGHT %d\nDEPTH 4\nMAXVAL 255\nENDHDR\n" % (side, side))
                file.write(bytes([shade]) * side * side * 4)

        run_or_kill(chance, "save", path)
        if chance.random() < 0.2:
            run_or_kill(chance, "compact", *chance.choice([(), ("--width", "32"), ("--width", "40")]))


subprocess.run([PROGRAM, "atlas", "init", "--width", "32", "--height", "32"], check=True)
with ThreadPoolExecutor(4) as pool:
    savers = [pool.submit(save, seed) for seed in (1, 2)]
    previewers = [pool.submit(preview, savers, seconds) for seconds in (0.005, 0.2)]
    for task in savers + previewers:
        task.result()

subprocess.run([PROGRAM, "atlas", "reclaim"], check=True)
subprocess.run([PROGRAM, "atlas", "check"], check=True)

# With nothing held, all that the killed savers left is gone.
with hold() as file:
    index = json.load(file)
sheet_name = f"sheet-{index['width']}.rgba"
assert sorted(os.listdir("atlas")) == ["index.json", sheet_name]
with open(f"atlas/{sheet_name}", "rb") as file:
    sheet = file.read()
named_bytes = sum(place["width"] * place["height"] * 4 for place in index["pictures"].values())
assert len(sheet) == index["width"] * index["height"] * 4
assert len(sheet) - sheet.count(0) == named_bytes
