"""What the scripts share. This has no #! line, so it isn't run as a script itself."""
import json
import os
import re
import resource
import subprocess
from pathlib import Path

PROGRAM = os.environ["PROGRAM"]


def try_to_run(*arguments, atlas="atlas", text=True):
    """Runs a command on the atlas, and returns its exit code and all that it printed."""
    return subprocess.run([PROGRAM, atlas, *arguments], capture_output=True, text=text)


def run(*arguments, **options):
    """Like `try_to_run`, but expects it to succeed, and returns its standard output."""
    result = try_to_run(*arguments, **options)
    assert result.returncode == 0, (arguments[0], result.returncode, result.stderr)
    return result.stdout


def draw(name, *sizes):
    """Writes an icon's file, with random pixels in each (width, height), and returns its name."""
    with open(f"{name}.pam", "wb") as file:
        for width, height in sizes:
            file.write(b"P7\nWIDTH %d\nHEIGHT %d\n" % (width, height))
            file.write(b"DEPTH 4\nMAXVAL 255\nTUPLTYPE RGB_ALPHA\nENDHDR\n")
            file.write(os.urandom(width * height * 4))
    return f"{name}.pam"


def read_index():
    with open("atlas/index.json") as file:
        return json.load(file)


def commands_in_readme(heading):
    """Returns each block of shell commands in that section of README.md."""
    readme = (Path(__file__).resolve().parent.parent / "README.md").read_text()
    section = readme.split(f"\n## {heading}\n")[1].split("\n## ")[0]
    return re.findall(r"```sh\n(.*?)```", section, re.DOTALL)


class CpuTime:
    """Measures the commands that a `with` block runs.

    `user_seconds` is the program's own work. `total_seconds` adds the system's, which mostly goes
    to writing pixels.
    """

    def __enter__(self):
        self.before = resource.getrusage(resource.RUSAGE_CHILDREN)
        return self

    def __exit__(self, *_):
        after = resource.getrusage(resource.RUSAGE_CHILDREN)
        self.user_seconds = after.ru_utime - self.before.ru_utime
        self.total_seconds = self.user_seconds + after.ru_stime - self.before.ru_stime
