#!/usr/bin/env python3
"""Races the built program while it makes a deleted folder again. It starts in an empty folder."""
import os
import time
from pathlib import Path

from harness import codes, finish, has_birth_times, scene, start, undrag

UNFINISHED = "site/.undrag-unfinished"


def give(path, user):
    """Only root may, so for anyone else all the folders are their own."""
    if os.geteuid() == 0:
        os.chown(path, user, user)


def state_of(folder):
    found = os.stat(folder)
    return found.st_uid, found.st_gid, found.st_mode, found.st_nlink, os.listdir(folder)


def payroll():
    os.mkdir("site/Payroll", 0o700)
    Path("site/Payroll/wages").write_text("private")
    give("site/Payroll", 2000)
    return "site/Payroll"


def lookalike_in_tree():
    os.mkdir("site/Empty", 0o700)
    return "site/Empty"


def lookalike_outside():
    """No scan has seen it, so only its birth time tells it from the undo's own."""
    os.mkdir("Empty", 0o700)
    time.sleep(0.02)
    return "Empty"


def rename_onto_unfinished(path, undo):
    while undo.poll() is None:
        if os.path.exists(UNFINISHED):
            os.rename(path, UNFINISHED)
            return


def race(make_intruder):
    os.makedirs("site/Mine/Scans")
    for path in ["site/Mine", "site/Mine/Scans"]:
        give(path, 1234)
    path = make_intruder()
    intruder = os.open(path, os.O_RDONLY)
    before = state_of(intruder)
    undrag("inventory")
    os.rename("site/Mine/Scans", "site/Scans")
    os.rmdir("site/Mine")

    undo = start("undo", codes()[0])
    rename_onto_unfinished(path, undo)
    result = finish(undo, exit_code=None)
    assert state_of(intruder) == before, (before, state_of(intruder), result)

    # The rename may have come too late to replace the undo's own folder.
    if os.path.exists("site/Mine") and not os.path.samefile("site/Mine", intruder):
        assert result.returncode == 0 and os.listdir("site/Mine") == ["Scans"], result
    else:
        assert (result.returncode, result.stdout) == (1, "") and os.path.isdir("site/Scans"), result
    os.close(intruder)


for make_intruder in [payroll, lookalike_in_tree] + [lookalike_outside] * has_birth_times():
    for attempt in range(20):
        with scene(f"{make_intruder.__name__} {attempt}"):
            race(make_intruder)
