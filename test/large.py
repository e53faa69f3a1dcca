#!/usr/bin/env python3
"""Runs the built program on a large tree, and on a deep one. It starts in an empty folder.

An argument sets the number of floors, each of which has 1,000 drawings.
"""
import contextlib
import os
import re
import subprocess
import sys
import time

from harness import codes_in, scene, undrag

FLOORS = int(sys.argv[1]) if len(sys.argv) > 1 else 20


def timed(command, *arguments):
    """Returns a command's output. It has no time limit, since the tree can be of any size."""
    start = time.monotonic()
    output = undrag(command, *arguments, time_limit=None).stdout
    print(f"{os.path.basename(os.getcwd())}, {command}: {time.monotonic() - start:.1f} s")
    return output


def warned_of():
    return re.findall(r'! open for writing: "(.*)"', timed("report", "--all"))


def undo_all(drag_count):
    codes = codes_in(timed("report"))
    assert len(codes) == drag_count, codes
    timed("undo", *codes)
    timed("undo", codes[0])
    assert timed("report") == "No drags since the inventory.\n"


def listing():
    return sorted((folder, sorted(files)) for folder, _, files in os.walk("site"))


def make_floor(path):
    for trade in range(10):
        os.makedirs(f"{path}/Trade {trade}")
        for sheet in range(100):
            open(f"{path}/Trade {trade}/sheet {sheet}.pdf", "w").close()


def large_tree():
    for floor in range(FLOORS):
        make_floor(f"site/Level {floor}")
    before = listing()
    timed("inventory")

    # One floor is dragged, one folder is dragged and recreated, and some loose files go together.
    os.rename("site/Level 3", "site/Level 2/Level 3")
    os.rename("site/Level 5/Trade 1", "site/Level 5/Trade 2/Trade 1")
    os.mkdir("site/Level 5/Trade 1")
    for name in os.listdir("site/Level 7/Trade 0"):
        os.rename(f"site/Level 7/Trade 0/{name}", f"site/Level 7/{name}")

    undo_all(3)
    assert listing() == before


def open_tower():
    """The whole of the large tree is dragged, while one drawing is open on each floor."""
    os.mkdir("site/Tower")
    for floor in range(FLOORS):
        os.rename(f"site/Level {floor}", f"site/Tower/Level {floor}")
    os.remove("monday")
    timed("inventory")

    os.renames("site/Tower", "site/Yard/Tower")
    paths = sorted(f"Yard/Tower/Level {floor}/Trade 9/sheet 7.pdf" for floor in range(FLOORS))
    with contextlib.ExitStack() as stack:
        for path in paths:
            stack.enter_context(open(f"site/{path}", "a"))
        assert warned_of() == paths


def restored_tower():
    """Every drawing in it is a duplicate."""
    floors = range(max(FLOORS // 10, 1))
    for folder in ["site/Yard", "aside"]:
        os.makedirs(folder)
    for floor in floors:
        make_floor(f"site/Tower/Level {floor}")
    before = listing()
    timed("inventory")

    os.rename("site/Tower", "site/Yard/Tower")
    for floor in floors:
        make_floor(f"site/Tower/Level {floor}")
    output = timed("undo", *codes_in(timed("report")), "--set-aside", "aside")
    assert output.endswith(f"\n{len(floors) * 1000:,} duplicates, 0 clashes to settle.\n")
    assert listing() == before


def many_namesakes():
    """Thousands of folders with one name are approved together."""
    flats = [f"site/{flat}" for flat in range(4000)]
    for flat in flats:
        os.makedirs(f"{flat}/Photos")
        os.makedirs(f"{flat}/Plans")
        open(f"{flat}/Photos/door.jpg", "w").close()
    timed("inventory")

    # A sync client moves each folder a file at a time, so it has to be found by its code.
    for flat in flats:
        os.renames(f"{flat}/Photos/door.jpg", f"{flat}/Plans/Photos/door.jpg")

    start = os.times().children_user
    codes = codes_in(timed("report"))
    reported = os.times().children_user
    steps = timed("undo", "--dry-run", *codes).splitlines()
    planned = os.times().children_user
    assert len(steps) == len(flats)
    assert planned - reported < 10 * (reported - start) + 1, "an undo took far longer than a report"


def deep_tree():
    """Its paths are longer than Linux takes in one call."""
    folder = os.open("site", os.O_RDONLY)
    for _ in range(100):
        os.mkdir("x" * 100, dir_fd=folder)
        folder = os.open("x" * 100, os.O_RDONLY, dir_fd=folder)
    os.mkdir("Level 3", dir_fd=folder)
    timed("inventory")

    os.rename("Level 3", "site/Level 3", src_dir_fd=folder)
    undo_all(1)
    assert os.listdir(folder) == ["Level 3"]

    os.renames(f"site/{'x' * 100}", f"site/Yard/{'x' * 100}")
    drawing = os.open("plan.pdf", os.O_WRONLY | os.O_CREAT, dir_fd=folder)
    assert warned_of() == ["/".join(["Yard", *["x" * 100] * 100, "plan.pdf"])]
    os.close(drawing)
    subprocess.check_call(["rm", "-r", "site"])


with scene("large"):
    large_tree()
    open_tower()
with scene("restored"):
    restored_tower()
with scene("namesakes"):
    many_namesakes()
with scene("deep"):
    deep_tree()
