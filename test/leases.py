#!/usr/bin/env python3
"""Runs the built program while drawings are under write leases. It starts in an empty folder."""
import contextlib
import fcntl
import os
import re
import signal
import subprocess

# The holder never answers. A lease that has been asked for no longer reads as a write lease.
signal.signal(signal.SIGIO, signal.SIG_IGN)


@contextlib.contextmanager
def leases_on(paths):
    held = {path: os.open(path, os.O_RDONLY) for path in paths}
    for file in held.values():
        fcntl.fcntl(file, fcntl.F_SETLEASE, fcntl.F_WRLCK)
    try:
        yield
    finally:
        asked = [path for path in held if fcntl.fcntl(held[path], fcntl.F_GETLEASE) != fcntl.F_WRLCK]
        for file in held.values():
            os.close(file)
        assert not asked, f"the holder was asked for {asked} in {os.getcwd()}"


def undrag(command, *arguments):
    """Its time limit is well under the 45 seconds that Linux gives a holder."""
    line = [os.environ["PROGRAM"], command, "site", "monday", *arguments]
    return subprocess.run(line, capture_output=True, text=True, timeout=20)


def codes():
    report = undrag("report")
    assert report.returncode == 0, report
    return re.findall(r"^\w{8}-\w{6}", report.stdout, re.MULTILINE)


def append(path, text):
    with open(path, "a") as file:
        file.write(text)


@contextlib.contextmanager
def inventoried(name, folders, files):
    os.mkdir(name)
    os.chdir(name)
    for folder in folders:
        os.makedirs(f"site/{folder}")
    for path in files:
        append(f"site/{path}", "A")
    assert undrag("inventory").returncode == 0
    yield
    os.chdir("..")


FLOORS = ["Level 1", "Level 2", "Level 3/Photos"]


def dragged_floor():
    with inventoried("floor", FLOORS, ["Level 3/plan.dwg"]):
        os.rename("site/Level 3", "site/Level 2/Level 3")
        with leases_on(["site/Level 2/Level 3/plan.dwg"]):
            assert undrag("undo", *codes()).stdout == 'moved "Level 2/Level 3" -> "Level 3"\n'
        assert os.path.exists("site/Level 3/plan.dwg")


dragged_floor()
