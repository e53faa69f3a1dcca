#!/usr/bin/env python3
"""Runs the built program while drawings are under write leases. It starts in an empty folder."""
import contextlib
import os
import random

from harness import (
    HOME, codes, dragged_floor, has_birth_times, inventoried, lease, undrag, was_asked_for,
)

FLOORS = ["Level 1", "Level 2", "Level 3/Photos"]


@contextlib.contextmanager
def leases_on(paths):
    """Their holder never answers, and mustn't be asked."""
    held = [lease(open(path, "rb")) for path in paths]
    try:
        yield
    finally:
        asked = [file.name for file in held if was_asked_for(file)]
        for file in held:
            file.close()
        assert not asked, f"the holder was asked for {asked} in {os.getcwd()}"


def append(path, text):
    with open(path, "a") as file:
        file.write(text)


def whole_floor():
    with dragged_floor("floor", {"Level 3/plan.dwg": "A"}):
        with leases_on(["site/Level 2/Level 3/plan.dwg"]):
            assert undrag("undo", *codes()).stdout == 'moved "Level 2/Level 3" -> "Level 3"\n'
        assert os.path.exists("site/Level 3/plan.dwg")


def merged_floor():
    """A merge moves the drawing itself, and the undo is run again before a last report."""
    with dragged_floor("merge", {"Level 3/plan.dwg": "A"}):
        HOME.mkdir()
        with leases_on(["site/Level 2/Level 3/plan.dwg"]):
            approved = codes()
            assert '-> "Level 3/plan.dwg"' in undrag("undo", *approved).stdout
            assert "may already be back" in undrag("undo", *approved).stdout
            assert codes() == []


def hard_links():
    """Each is edited and renamed, so only a birth time can tell which file it is."""
    with inventoried("links", {"Level 2/plan.dwg": "A", "Level 3/roof.dwg": "A"}, FLOORS):
        os.link("site/Level 2/plan.dwg", "site/Level 3/issued.dwg")
        os.remove("monday")
        undrag("inventory")
        os.rename("site/Level 3/issued.dwg", "site/Level 1/sent.dwg")
        os.rename("site/Level 3/roof.dwg", "site/top.dwg")
        os.link("site/top.dwg", "outside")
        for path in ["site/Level 1/sent.dwg", "site/top.dwg"]:
            append(path, "edited")
        with leases_on(["site/Level 2/plan.dwg"]):
            report = undrag("report").stdout
        if has_birth_times():
            assert '"Level 3/issued.dwg" -> "Level 1/sent.dwg"' in report, report
            assert '"Level 3/roof.dwg" -> "top.dwg"' in report and "?" not in report, report


def walk():
    """Returns the site's folders and its files."""
    found = sorted(os.walk("site"))
    files = [f"{folder}/{name}" for folder, _, names in found for name in sorted(names)]
    return [folder for folder, _, _ in found], files


def place_of(path):
    folder, name = os.path.split(path)
    return os.stat(folder).st_ino, name, os.stat(path).st_ino


def change_something(rng):
    folders, files = walk()
    file, entry = rng.choice(files), rng.choice(folders[1:] + [rng.choice(files)])
    target = f"{rng.choice(folders)}/{os.path.basename(entry)}"
    change = rng.choice(["drag", "drag and recreate", "rename", "edit", "save", "link"])
    if change == "edit":
        append(file, "edited")
    elif change == "save":
        os.rename(file, f"{file}~")
        append(file, "saved")
    elif change == "link":
        os.link(file, f"{rng.choice(folders)}/Issued {rng.random()}")
    elif change == "rename":
        os.rename(entry, f"{entry} {rng.random()}")
    elif not os.path.exists(target) and not target.startswith(f"{entry}/"):
        os.rename(entry, target)
        if change == "drag and recreate" and os.path.isdir(target):
            os.mkdir(entry)
            append(f"{entry}/plan.dwg", "redrawn")


def generated_history(seed):
    """Whatever has happened, no command asks for a file that stayed in its folder."""
    rng = random.Random(seed)
    drawings = [f"{folder}/{name}" for folder in FLOORS + ["Level 3"] for name in ["plan.dwg", "z"]]
    with inventoried(f"history {seed}", dict.fromkeys(drawings, "A"), FLOORS):
        # While these are open, no inode number is used again, so it says which entry is which.
        pins = [os.open(path, os.O_PATH) for paths in walk() for path in paths]
        places = {place_of(path) for path in walk()[1]}

        def those_that_stayed():
            return [path for path in walk()[1] if place_of(path) in places]

        for _ in range(8):
            change_something(rng)
        with leases_on(those_that_stayed()):
            approved = codes()

        for options in [["--dry-run"], []] if approved else []:
            with leases_on(those_that_stayed()):
                undrag("undo", *approved, *options)

        # Now an entry is back already, or its code has lapsed, as one for several files does.
        for code in approved:
            with leases_on(those_that_stayed()):
                result = undrag("undo", code, exit_code=None)
            assert result.returncode == 0 or "no drag has the code" in result.stderr, result
        for pin in pins:
            os.close(pin)


whole_floor()
merged_floor()
hard_links()
for number in range(60):
    generated_history(number)
