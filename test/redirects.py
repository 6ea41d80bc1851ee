#!/usr/bin/env python3
"""Pairs each name for --out with each place that standard output can go, and runs $PROGRAM.

A run either leaves both the grids and the report where they were sent, or is refused and leaves
every file as it was. It's refused just when the two would share a file.
"""
import itertools
import os
import socket
import subprocess
import tempfile
from pathlib import Path

from rainpack import pack

BITS, LIMIT = 4, 0

# Each name for --out, and the file that it leads to.
NAMES = {
    "p": "p",
    "./p": "p",
    "{here}/p": "p",
    "folder/../p": "p",
    "link": "p",
    "link_to_link": "p",
    "hard_link": "p",
    "link_to_here/p": "p",
    "folder/p": "folder/p",
    "new": "new",
}
STREAM_NAMES = ["/dev/stdout", "/dev/fd/1"]
TARGETS = ["p", "folder/p", "new"]
TOP = os.getcwd()

# Stet prints this in a development build, which scripts get unless `stet test` has --thorough.
HARD_LINK_NOTICE = (
    "A saved file had other names (hard links), which still have the old contents. "
    "(said once an hour)\n"
)


def enter_new_folder():
    os.chdir(tempfile.mkdtemp(dir=TOP))
    os.mkdir("folder")
    Path("rain").write_text("hour 1\n0.25 3\n")
    Path("snow").write_text("hour 1\n0.5 0\n")
    for name in "p", "folder/p":
        Path(name).write_text("yesterday's\n")
    os.symlink("p", "link")
    os.symlink("link", "link_to_link")
    os.symlink(".", "link_to_here")
    os.link("p", "hard_link")


def all_files():
    return {path: path.read_text() for path in Path().rglob("*") if path.is_file()}


enter_new_folder()
REPORT = pack(BITS, LIMIT, "p").stdout
GRIDS = Path("p").read_text()
assert REPORT.startswith("Packed 1 grid") and GRIDS.startswith("bits 4\n")

for name, target, mode in itertools.product([*NAMES, *STREAM_NAMES], TARGETS, "wa"):
    print(f"--out {name} {'>' if mode == 'w' else '>>'} {target}")
    enter_new_folder()
    out = name.format(here=os.getcwd())
    with open(target, mode) as stdout:
        before = all_files()
        run = pack(BITS, LIMIT, out, stdout=stdout)
    if name in STREAM_NAMES or NAMES[name] == target:
        assert run.returncode == 2 and "standard output" in run.stderr, run
        assert all_files() == before
    else:
        stderr = run.stderr.removeprefix(HARD_LINK_NOTICE) if NAMES[name] == "p" else run.stderr
        assert (run.returncode, stderr) == (0, ""), run
        assert Path(out).read_text() == GRIDS
        assert Path(target).read_text() == before[Path(target)] + REPORT

# Standard output needn't have a name at all.
sender, receiver = socket.socketpair()
for stdout in sender, tempfile.TemporaryFile(), subprocess.DEVNULL:
    enter_new_folder()
    assert pack(BITS, LIMIT, "p", stdout=stdout).returncode == 0 and Path("p").read_text() == GRIDS
