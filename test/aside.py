#!/usr/bin/env python3
"""Sets duplicates aside with the built program, on a real disk. It starts in an empty folder."""
import contextlib
import mmap
import os
import random
import re
import resource
import shutil
from pathlib import Path

from harness import (
    ASTRAY, HOME, codes, dragged_floor, finish, inventoried, lease, start, undrag, wait_until_asked,
    was_asked_for,
)

DRAWINGS = {"Level 3/a": "A", "Level 3/b": "A", "Level 3/Photos/a": "A"}


def start_undo(approved):
    os.makedirs("aside", exist_ok=True)
    return start("undo", *approved, "--set-aside", "aside")


def files_in(top):
    found = [path for path in Path(top).rglob("*") if path.is_file()]
    return {str(path.relative_to(top)): path.read_text() for path in found}


@contextlib.contextmanager
def restored_floor(name):
    with dragged_floor(name, DRAWINGS) as hold:
        shutil.copytree(ASTRAY, HOME)
        yield hold


def large_files():
    with restored_floor("large"):
        for path in [HOME / "a", HOME / "b", ASTRAY / "a", ASTRAY / "b"]:
            os.truncate(path, 300 << 20)
            with open(path, "a") as file:
                file.write("X" if path == HOME / "b" else "A")
        output = finish(start_undo(codes()), time_limit=40).stdout
        assert "\n2 duplicates, 1 clash to settle.\n" in output
        assert resource.getrusage(resource.RUSAGE_CHILDREN).ru_maxrss < 100 << 10
    shutil.rmtree("large")


def open_files():
    """A pair of two sizes isn't opened, a writer is noticed, and what a holder saves is compared."""
    with restored_floor("open") as hold:
        (HOME / "a").write_text("longer")
        approved = codes()
        unasked, asked = lease(hold(ASTRAY / "a", "r+b")), lease(hold(ASTRAY / "b", "r+b"))
        hold(ASTRAY / "Photos/a")
        run = start_undo(approved)
        wait_until_asked()
        asked.write(b"B")
        asked.close()
        result = finish(run)
        assert not was_asked_for(unasked)
        assert "\n0 duplicates, 3 clashes to settle.\n" in result.stdout, result
        assert '"Level 3/b (put back)" (edited)' in result.stdout, result
        assert re.search('Photos/a".*open for writing', result.stderr), result


def late_changes():
    """A lease on the second pair holds the undo up after it has compared the first."""
    for number, path in enumerate([HOME / "a", ASTRAY / "a"]):
        with restored_floor(f"replaced {number}"):
            with stopped_by_change():
                # On ext4, it gets the same inode number too.
                before = path.stat()
                path.unlink()
                path.write_text("A")
                os.utime(path, ns=(before.st_atime_ns, before.st_mtime_ns))

    with restored_floor("mapped"):
        with open(HOME / "a", "r+") as file, mmap.mmap(file.fileno(), 1) as mapped:
            mapped[:] = b"A"  # Only the first write to a page changes the file's times.
            with stopped_by_change():
                mapped[:] = b"Z"


@contextlib.contextmanager
def stopped_by_change():
    approved = codes()
    with lease(open(ASTRAY / "b", "r+b")):
        run = start_undo(approved)
        wait_until_asked()
        yield
    assert "stopped before finishing" in finish(run, exit_code=1).stderr
    assert (ASTRAY / "a").exists()


def hard_links():
    """Each rename changes the ctime of all the others."""
    with restored_floor("links"):
        for path in [HOME / "b", ASTRAY / "a", ASTRAY / "b"]:
            path.unlink()
            os.link(HOME / "a", path)
        assert finish(start_undo(codes())).stdout.endswith("\n3 duplicates, 0 clashes to settle.\n")


def make_history(seed):
    rng = random.Random(seed)
    for _ in range(5):
        entries = sorted(Path("site").rglob("*"))
        entry = rng.choice(entries)
        target = rng.choice([Path("site")] + [path for path in entries if path.is_dir()]) / entry.name
        if target.exists() or entry in target.parents:
            continue
        entry.rename(target)
        if rng.random() < 0.8:
            (shutil.copytree if target.is_dir() else shutil.copy)(target, entry)
    for path in sorted(files_in("site")):
        if rng.random() < 0.2:
            Path("site", path).write_text(rng.choice(["B", "CC"]))


def generated_history(seed):
    """The outcome is that of a plain undo, less the files that match their rivals."""
    with inventoried(f"plain {seed}", DRAWINGS):
        make_history(seed)
        if not codes():
            return 0
        undrag("undo", *codes())
        plain = files_in("site")
        clashes = [str(path.relative_to("site")) for path in Path("site").rglob("* (put back*")]

    rivals = {path: re.sub(r"( \(put back[ \d]*\))+$", "", path) for path in clashes}
    duplicates = [path for path in clashes if path in plain and plain[path] == plain.get(rivals[path])]
    with inventoried(f"history {seed}", DRAWINGS):
        make_history(seed)
        output = finish(start_undo(codes())).stdout
        assert files_in("site") == {path: plain[path] for path in plain if path not in duplicates}, seed
        set_aside = [(re.sub(r" \(put back[ \d]*\)$", "", path), text)
                     for path, text in files_in("aside").items()]
        assert sorted(set_aside) == sorted((rivals[path], plain[path]) for path in duplicates), seed
        listed = re.findall(r'^  "(.*)" \(\w+\) beside "(.*)"$', output, re.MULTILINE)
        assert listed == sorted(pair for pair in rivals.items() if pair[0] not in duplicates), seed
    return len(duplicates)


def undos_in_turn(seed):
    """Whatever their order, each folder ends up with its drawings, if only under spare names."""
    rng = random.Random(seed)
    with inventoried(f"in turn {seed}", DRAWINGS):
        before = set(files_in("site"))
        for _ in range(8):
            entries = sorted(Path("site").rglob("*"))
            entry = rng.choice(entries)
            target = rng.choice([path for path in entries if path.is_dir()]) / entry.name
            if not target.exists() and entry not in target.parents:
                entry.rename(target)
                if target.is_dir():
                    entry.mkdir()

        # A drag may be refused until another has been undone.
        for _ in range(50):
            waiting = codes()
            if not waiting:
                break
            finish(start_undo([rng.choice(waiting)]), exit_code=None)
        assert {re.sub(r" \(put back[ \d]*\)", "", path) for path in files_in("site")} == before, seed


large_files()
open_files()
late_changes()
hard_links()
assert sum(generated_history(number) for number in range(60)) > 30
for number in range(100):
    undos_in_turn(number)
