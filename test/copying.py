#!/usr/bin/env python3
"""Runs the commands that README.md prints for copying an atlas, and for separating hard links."""
import contextlib
import fcntl
import itertools
import os
import shutil
import subprocess
import tempfile
import time
from pathlib import Path

from helpers import commands_in_readme, draw, run, try_to_run

COPY, SEPARATE = commands_in_readme("Copying and mending")

# A limit on the size of a file stands in for a full disk. It has room for an index, but no sheet.
LITTLE_ROOM = "trap '' XFSZ; ulimit -f 8\n"


def shell(command):
    """Runs it in a session of its own, so that `kill 0` ends just that."""
    arguments = ["sh", "-c", command]
    return subprocess.run(arguments, capture_output=True, text=True, start_new_session=True)


@contextlib.contextmanager
def beside_atlas(name):
    """Works in a new folder, which has an atlas with the icon pen."""
    with tempfile.TemporaryDirectory(dir=os.getcwd()) as folder, contextlib.chdir(folder):
        run("init", "--width", "64", "--height", "64", atlas=name)
        run("save", draw("pen", (8, 8)), atlas=name)
        yield


with beside_atlas("real"):
    os.symlink("real", "atlas")
    assert shell(COPY).returncode == 0
    run("remove", "pen")
    assert run("list", atlas="copy").startswith("pen "), "the copy is only another link"

with beside_atlas("atlas"):
    assert shell(COPY).returncode == 0
    earlier = run("list", atlas="copy")
    run("save", draw("ink", (8, 8)))
    expected = run("list") if shell(COPY).returncode == 0 else earlier
    assert run("list", atlas="copy") == expected, "the copy has the old icons"

# A hard-linked copy stops savers, until the two are separated.
with beside_atlas("one"):
    subprocess.run(["cp", "-al", "one", "two"], check=True)
    for atlas in ("one", "two"):
        assert "hard link" in try_to_run("remove", "pen", atlas=atlas).stderr

    assert shell(LITTLE_ROOM + SEPARATE).returncode != 0
    assert shell(SEPARATE).returncode == 0
    assert "removed 1 icon" in run("remove", "pen", atlas="one")
    assert run("check", atlas="two") == "checked 1 picture\n"
    assert run("export", "pen", atlas="two", text=False) == Path("pen.pam").read_bytes()
    assert "removed 1 icon" in run("remove", "pen", atlas="two")

# Stand-ins for the usual tools. The call whose number is in $FAILING_CALL runs $FAULT instead.
TOOLS = Path("tools").resolve()
CALLS = TOOLS / "calls"
TOOLS.mkdir(exist_ok=True)
for tool in ("cp", "flock", "mkdir", "mktemp", "mv", "rm", "sync"):
    (TOOLS / tool).write_text(f"""#!/bin/sh
echo >> '{CALLS}'
if [ "$(wc -l < '{CALLS}')" = "$FAILING_CALL" ]; then echo failed >&2; eval "$FAULT"; fi
{"" if tool == "sync" else f'exec {shutil.which(tool)} "$@"'}
""")
    (TOOLS / tool).chmod(0o755)


def mishaps():
    """Yields lines that make a command meet a full disk, or a failure or a kill at each call."""
    yield ""
    yield LITTLE_ROOM
    for fault in ("exit 1", "kill -KILL 0"):
        for call in itertools.count(1):
            CALLS.write_text("")
            yield f"export PATH='{TOOLS}':$PATH FAILING_CALL={call} FAULT='{fault}'\n"
            if len(CALLS.read_text()) < call:
                break


def files_in(path):
    """What a file or a folder holds, apart from hidden files, or None if there's nothing there."""
    path = Path(path)
    if path.is_dir():
        return {file.name: files_in(file) for file in path.glob("[!.]*")}
    return path.read_bytes() if path.exists() else None


def expect_separate_copy(copy, atlas):
    assert files_in(copy) == files_in(atlas)
    for file in Path(copy).iterdir():
        assert not file.is_symlink() and not file.samefile(Path(atlas, file.name)), file
    run("reclaim", atlas=copy)
    run("check", atlas=copy)


def try_copying(mishap):
    atlas, earlier = files_in("atlas"), files_in("copy")
    result = shell(mishap + COPY)
    assert files_in("atlas") == atlas
    if result.returncode == 0:
        expect_separate_copy("copy", "atlas")
    else:
        assert result.stderr and files_in("copy") in (earlier, earlier or atlas)
    return result.returncode == 0


def try_separating(mishap):
    before = files_in("one")
    result = shell(mishap + SEPARATE)
    assert files_in("one") == files_in("two") == before
    if result.returncode == 0:
        expect_separate_copy("two", "one")
        run("reclaim", atlas="one")
    else:
        assert result.stderr
    return result.returncode == 0


# Each way to come by `atlas`, with each thing that may be at `copy` already.
for source, target in itertools.product(
    ("mv real atlas", "ln -s real atlas", "cp -al real atlas", 'cp -as "$PWD/real" atlas'),
    (":", "mkdir copy", "cp -a other copy", "ln -s other copy", "ln -s atlas copy",
     "ln -s nowhere copy", "cp -al atlas/. copy", "cp pen.pam copy"),
):
    for mishap in mishaps() if source == "ln -s real atlas" else [""]:
        with beside_atlas("real"):
            run("init", "--width", "4", "--height", "4", atlas="other")
            assert shell(f"{source} && {target}").returncode == 0
            try_copying(mishap)

            # A second try has to work if the name is free, and mustn't pass an old copy for new.
            Path("atlas/notes.txt").write_text("newer")
            is_free = not os.path.lexists("copy")
            assert try_copying("") or not is_free, (source, target, mishap)

# Each way to come by `two`.
for source in (
    "cp -al one two",
    "cp -a one two",
    'cp -as "$PWD/one" two',
    "cp -al one two && mkdir two.new && cp one/index.json two.new",
    "cp -al one real && ln -s real two",
    "ln -s one two",
):
    for mishap in mishaps():
        with beside_atlas("one"):
            assert shell(source).returncode == 0
            try_separating(mishap)
            assert try_separating("") or os.path.islink("two"), (source, mishap)

# With no atlas, neither leaves anything behind.
with beside_atlas("real"):
    for command in (COPY, SEPARATE):
        assert shell(command).returncode != 0 and sorted(os.listdir()) == ["pen.pam", "real"]

# Each waits for a saver, and so never gets the sheet that this one leaves short for a while.
for command, atlas, copy in ((COPY, "atlas", "copy"), (SEPARATE, "two", "two")):
    with beside_atlas(atlas):
        whole = files_in(atlas)
        turn = os.open(atlas, os.O_RDONLY)
        fcntl.flock(turn, fcntl.LOCK_EX)
        with open(f"{atlas}/sheet-64.rgba", "wb") as sheet:
            waiting = subprocess.Popen(["sh", "-c", command])
            time.sleep(0.5)
            sheet.write(whole["sheet-64.rgba"])
        os.close(turn)
        assert waiting.wait() == 0 and files_in(copy) == whole
