#!/usr/bin/env python3
"""Sets duplicates aside with the built program, on a real disk. It starts in an empty folder."""
import contextlib
import fcntl
import mmap
import os
import random
import re
import resource
import shutil
import signal
import subprocess
from pathlib import Path

# Linux sends this when it asks for a lease.
signal.pthread_sigmask(signal.SIG_BLOCK, [signal.SIGIO])

HOME, ASTRAY = Path("site/Level 3"), Path("site/Level 2/Level 3")


def start(command, *arguments):
    line = [os.environ["PROGRAM"], command, "site", "monday", *arguments]
    return subprocess.Popen(line, stdout=subprocess.PIPE, stderr=subprocess.PIPE, text=True)


def finish(run, exit_code=0):
    output, errors = run.communicate(timeout=40)
    assert run.returncode == exit_code, (os.getcwd(), output, errors)
    return output, errors


def codes():
    return re.findall(r"^\w{8}-\w{6}", finish(start("report"))[0], re.MULTILINE)


def start_undo(approved):
    return start("undo", *approved, "--set-aside", "aside")


def files_in(top):
    found = [path for path in Path(top).rglob("*") if path.is_file()]
    return {str(path.relative_to(top)): path.read_text() for path in found}


@contextlib.contextmanager
def inventoried(name):
    for folder in ["aside", "site/Level 2", HOME / "Photos"]:
        os.makedirs(Path(name, folder))
    os.chdir(name)
    for path in ["a", "b", "Photos/a"]:
        (HOME / path).write_text("A")
    finish(start("inventory"))
    yield
    os.chdir("..")


def drag_and_restore():
    HOME.rename(ASTRAY)
    shutil.copytree(ASTRAY, HOME)


def lease(path):
    file = os.open(path, os.O_RDWR)
    fcntl.fcntl(file, fcntl.F_SETLEASE, fcntl.F_WRLCK)
    return file


def wait_until_asked():
    assert signal.sigtimedwait([signal.SIGIO], 20), "the lease was never asked for"


def large_files():
    with inventoried("large"):
        drag_and_restore()
        for path in [HOME / "a", HOME / "b", ASTRAY / "a", ASTRAY / "b"]:
            os.truncate(path, 300 << 20)
            with open(path, "a") as file:
                file.write("X" if path == HOME / "b" else "A")
        assert "\n2 duplicates, 1 clash to settle.\n" in finish(start_undo(codes()))[0]
        assert resource.getrusage(resource.RUSAGE_CHILDREN).ru_maxrss < 100 << 10
    shutil.rmtree("large")


def open_files():
    """A pair of two sizes isn't opened, a writer is noticed, and what a holder saves is compared."""
    with inventoried("open"):
        drag_and_restore()
        (HOME / "a").write_text("longer")
        approved = codes()
        unasked, asked = lease(ASTRAY / "a"), lease(ASTRAY / "b")
        with open(ASTRAY / "Photos/a", "a"):
            run = start_undo(approved)
            wait_until_asked()
            os.write(asked, b"B")
            os.close(asked)
            output, errors = finish(run)
        assert fcntl.fcntl(unasked, fcntl.F_GETLEASE) == fcntl.F_WRLCK
        os.close(unasked)
        assert "\n0 duplicates, 3 clashes to settle.\n" in output, output
        assert '"Level 3/b (put back)" (edited)' in output, output
        assert re.search('Photos/a".*open for writing', errors), errors


def late_changes():
    """A lease on the second pair holds the undo up after it has compared the first."""
    for number, path in enumerate([HOME / "a", ASTRAY / "a"]):
        with inventoried(f"replaced {number}"):
            drag_and_restore()
            with stopped_by_change():
                # On ext4, it gets the same inode number too.
                before = path.stat()
                path.unlink()
                path.write_text("A")
                os.utime(path, ns=(before.st_atime_ns, before.st_mtime_ns))

    with inventoried("mapped"):
        drag_and_restore()
        with open(HOME / "a", "r+") as file, mmap.mmap(file.fileno(), 1) as mapped:
            mapped[:] = b"A"  # Only the first write to a page changes the file's times.
            with stopped_by_change():
                mapped[:] = b"Z"


@contextlib.contextmanager
def stopped_by_change():
    approved, held = codes(), lease(ASTRAY / "b")
    run = start_undo(approved)
    wait_until_asked()
    yield
    os.close(held)
    assert "stopped before finishing" in finish(run, 1)[1]
    assert (ASTRAY / "a").exists()


def hard_links():
    """Each rename changes the ctime of all the others."""
    with inventoried("links"):
        drag_and_restore()
        for path in [HOME / "b", ASTRAY / "a", ASTRAY / "b"]:
            path.unlink()
            os.link(HOME / "a", path)
        assert finish(start_undo(codes()))[0].endswith("\n3 duplicates, 0 clashes to settle.\n")


def make_history(seed):
    rng = random.Random(seed)
    for _ in range(5):
        entries = sorted(Path("site").rglob("*"))
        entry = rng.choice(entries)
        target = rng.choice([Path("site")] + [path for path in entries if path.is_dir()]) / entry.name
        if target.exists() or entry in target.parents:
            continue
        entry.rename(target)
        if rng.random() < 0.8:
            (shutil.copytree if target.is_dir() else shutil.copy)(target, entry)
    for path in sorted(files_in("site")):
        if rng.random() < 0.2:
            Path("site", path).write_text(rng.choice(["B", "CC"]))


def generated_history(seed):
    """The outcome is that of a plain undo, less the files that match their rivals."""
    with inventoried(f"plain {seed}"):
        make_history(seed)
        if not codes():
            return 0
        finish(start("undo", *codes()))
        plain = files_in("site")
        clashes = [str(path.relative_to("site")) for path in Path("site").rglob("* (put back*")]

    rivals = {path: re.sub(r"( \(put back[ \d]*\))+$", "", path) for path in clashes}
    duplicates = [path for path in clashes if path in plain and plain[path] == plain.get(rivals[path])]
    with inventoried(f"history {seed}"):
        make_history(seed)
        output, _ = finish(start_undo(codes()))
        assert files_in("site") == {path: plain[path] for path in plain if path not in duplicates}, seed
        set_aside = [(re.sub(r" \(put back[ \d]*\)$", "", path), text)
                     for path, text in files_in("aside").items()]
        assert sorted(set_aside) == sorted((rivals[path], plain[path]) for path in duplicates), seed
        listed = re.findall(r'^  "(.*)" \(\w+\) beside "(.*)"$', output, re.MULTILINE)
        assert listed == sorted(pair for pair in rivals.items() if pair[0] not in duplicates), seed
    return len(duplicates)


def undos_in_turn(seed):
    """Whatever their order, each folder ends up with its drawings, if only under spare names."""
    rng = random.Random(seed)
    with inventoried(f"in turn {seed}"):
        before = set(files_in("site"))
        for _ in range(8):
            entries = sorted(Path("site").rglob("*"))
            entry = rng.choice(entries)
            target = rng.choice([path for path in entries if path.is_dir()]) / entry.name
            if not target.exists() and entry not in target.parents:
                entry.rename(target)
                if target.is_dir():
                    entry.mkdir()

        # A drag may be refused until another has been undone.
        for _ in range(50):
            waiting = codes()
            if not waiting:
                break
            start_undo([rng.choice(waiting)]).communicate(timeout=40)
        assert {re.sub(r" \(put back[ \d]*\)", "", path) for path in files_in("site")} == before, seed


large_files()
open_files()
late_changes()
hard_links()
assert sum(generated_history(number) for number in range(60)) > 30
for number in range(100):
    undos_in_turn(number)
