#!/usr/bin/env python3
"""Runs the built program while drawings are under write leases. It starts in an empty folder."""
import contextlib
import fcntl
import os
import random
import re
import signal
import subprocess

# The holder never answers. A lease that has been asked for no longer reads as a write lease.
signal.signal(signal.SIGIO, signal.SIG_IGN)


@contextlib.contextmanager
def leases_on(paths):
    held = {path: os.open(path, os.O_RDONLY) for path in paths}
    for file in held.values():
        fcntl.fcntl(file, fcntl.F_SETLEASE, fcntl.F_WRLCK)
    try:
        yield
    finally:
        leases = {path: fcntl.fcntl(file, fcntl.F_GETLEASE) for path, file in held.items()}
        asked = [path for path, lease in leases.items() if lease != fcntl.F_WRLCK]
        for file in held.values():
            os.close(file)
        assert not asked, f"the holder was asked for {asked} in {os.getcwd()}"


def undrag(command, *arguments):
    """Its time limit is well under the 45 seconds that Linux gives a holder."""
    line = [os.environ["PROGRAM"], command, "site", "monday", *arguments]
    return subprocess.run(line, capture_output=True, text=True, timeout=20)


def codes():
    report = undrag("report")
    assert report.returncode == 0, report
    return re.findall(r"^\w{8}-\w{6}", report.stdout, re.MULTILINE)


def append(path, text):
    with open(path, "a") as file:
        file.write(text)


@contextlib.contextmanager
def inventoried(name, folders, files):
    os.mkdir(name)
    os.chdir(name)
    for folder in folders:
        os.makedirs(f"site/{folder}")
    for path in files:
        append(f"site/{path}", "A")
    assert undrag("inventory").returncode == 0
    yield
    os.chdir("..")


FLOORS = ["Level 1", "Level 2", "Level 3/Photos"]


def dragged_floor():
    with inventoried("floor", FLOORS, ["Level 3/plan.dwg"]):
        os.rename("site/Level 3", "site/Level 2/Level 3")
        with leases_on(["site/Level 2/Level 3/plan.dwg"]):
            assert undrag("undo", *codes()).stdout == 'moved "Level 2/Level 3" -> "Level 3"\n'
        assert os.path.exists("site/Level 3/plan.dwg")


def merged_floor():
    """A merge moves the drawing itself, and the undo is run again before a last report."""
    with inventoried("merge", FLOORS, ["Level 3/plan.dwg"]):
        os.rename("site/Level 3", "site/Level 2/Level 3")
        os.mkdir("site/Level 3")
        with leases_on(["site/Level 2/Level 3/plan.dwg"]):
            approved = codes()
            assert '-> "Level 3/plan.dwg"' in undrag("undo", *approved).stdout
            assert "may already be back" in undrag("undo", *approved).stdout
            assert codes() == []


def hard_links():
    """Each is edited and renamed, so only a birth time can tell which file it is."""
    with inventoried("links", FLOORS, ["Level 2/plan.dwg", "Level 3/roof.dwg"]):
        os.link("site/Level 2/plan.dwg", "site/Level 3/issued.dwg")
        os.remove("monday")
        undrag("inventory")
        os.rename("site/Level 3/issued.dwg", "site/Level 1/sent.dwg")
        os.rename("site/Level 3/roof.dwg", "site/top.dwg")
        os.link("site/top.dwg", "outside")
        for path in ["site/Level 1/sent.dwg", "site/top.dwg"]:
            append(path, "edited")
        with leases_on(["site/Level 2/plan.dwg"]):
            report = undrag("report").stdout
        if subprocess.check_output(["stat", "-c", "%W", "site"]) != b"0\n":
            assert '"Level 3/issued.dwg" -> "Level 1/sent.dwg"' in report, report
            assert '"Level 3/roof.dwg" -> "top.dwg"' in report and "?" not in report, report


def walk():
    """Returns the site's folders and its files."""
    found = sorted(os.walk("site"))
    files = [f"{folder}/{name}" for folder, _, names in found for name in sorted(names)]
    return [folder for folder, _, _ in found], files


def place_of(path):
    folder, name = os.path.split(path)
    return os.stat(folder).st_ino, name, os.stat(path).st_ino


def change_something(rng):
    folders, files = walk()
    file, entry = rng.choice(files), rng.choice(folders[1:] + [rng.choice(files)])
    target = f"{rng.choice(folders)}/{os.path.basename(entry)}"
    change = rng.choice(["drag", "drag and recreate", "rename", "edit", "save", "link"])
    if change == "edit":
        append(file, "edited")
    elif change == "save":
        os.rename(file, f"{file}~")
        append(file, "saved")
    elif change == "link":
        os.link(file, f"{rng.choice(folders)}/Issued {rng.random()}")
    elif change == "rename":
        os.rename(entry, f"{entry} {rng.random()}")
    elif not os.path.exists(target) and not target.startswith(f"{entry}/"):
        os.rename(entry, target)
        if change == "drag and recreate" and os.path.isdir(target):
            os.mkdir(entry)
            append(f"{entry}/plan.dwg", "redrawn")


def generated_history(seed):
    """Whatever has happened, no command asks for a file that stayed in its folder."""
    rng = random.Random(seed)
    drawings = [f"{folder}/{name}" for folder in FLOORS + ["Level 3"] for name in ["plan.dwg", "z"]]
    with inventoried(f"history {seed}", FLOORS, drawings):
        # While these are open, no inode number is used again, so it says which entry is which.
        pins = [os.open(path, os.O_PATH) for paths in walk() for path in paths]
        places = {place_of(path) for path in walk()[1]}

        def those_that_stayed():
            return [path for path in walk()[1] if place_of(path) in places]

        for _ in range(8):
            change_something(rng)
        with leases_on(those_that_stayed()):
            approved = codes()

        for options in [["--dry-run"], []] if approved else []:
            with leases_on(those_that_stayed()):
                result = undrag("undo", *approved, *options)
            assert result.returncode == 0, result

        # Now an entry is back already, or its code has lapsed, as one for several files does.
        for code in approved:
            with leases_on(those_that_stayed()):
                result = undrag("undo", code)
            assert result.returncode == 0 or "no drag has the code" in result.stderr, result
        for pin in pins:
            os.close(pin)


dragged_floor()
merged_floor()
hard_links()
for number in range(60):
    generated_history(number)
