#!/usr/bin/env python3
"""Reports on drawings that are open, with the built program. It starts in an empty folder."""
import contextlib
import ctypes
import fcntl
import os
import re
import select
import signal

from harness import (
    ASTRAY, HOME, codes_in, dragged_floor, finish, lease, start, undrag, wait_until_asked,
)


def floors(more_files=()):
    paths = ["a.pdf", "b.pdf", "c.pdf", "Photos/p.jpg", *more_files]
    return {"Level 2/d.pdf": "D", **{f"Level 3/{path}": path for path in paths}}


def quiet(result):
    """Returns a command's output. An open file never adds to standard error."""
    assert result.stderr == "", (os.getcwd(), result)
    return result.stdout


def report():
    return quiet(undrag("report"))


def warned_of(output):
    return re.findall(r'^  ! open for writing: "Level 2/Level 3/(.*)"$', output, re.MULTILINE)


def writers():
    with dragged_floor("writers", floors()) as hold:
        closed = report()
        hold(ASTRAY / "b.pdf")
        line = '  ! open for writing: "Level 2/Level 3/b.pdf"\n'
        assert report() == closed + line

        hold(ASTRAY / "snags.txt")
        hold(ASTRAY / "Photos/p.jpg", "r+b")
        os.link(ASTRAY / "c.pdf", "issued.pdf")
        hold("issued.pdf")
        assert warned_of(report()) == ["Photos/p.jpg", "b.pdf", "c.pdf", "snags.txt"]

        assert quiet(undrag("undo", *codes_in(closed))) == 'moved "Level 2/Level 3" -> "Level 3"\n'
        assert "!" not in report()


def bystanders():
    with dragged_floor("bystanders", floors()) as hold:
        HOME.mkdir()
        (ASTRAY / "link").symlink_to("../d.pdf")
        (ASTRAY / "folder link").symlink_to("../../Level 3")
        os.mkfifo(ASTRAY / "pipe")
        for path in [HOME / "b.pdf", "site/Level 2/d.pdf"]:
            hold(path)
        hold(ASTRAY / "pipe", "r+b")
        hold(ASTRAY / "a.pdf", "rb")
        assert "!" not in report()


def leases():
    """No holder is asked for its lease, and only the one that's writing is warned of."""
    with dragged_floor("leases", floors()) as hold:
        held = [lease(hold(ASTRAY / "a.pdf", "rb")), lease(hold(ASTRAY / "b.pdf"))]
        lease(hold(ASTRAY / "Photos/p.jpg", "rb"), fcntl.F_RDLCK)
        fcntl.flock(hold(ASTRAY / "c.pdf"), fcntl.LOCK_EX)
        os.link(ASTRAY / "b.pdf", ASTRAY / "issued.pdf")
        assert warned_of(report()) == ["b.pdf", "c.pdf", "issued.pdf"]
        assert signal.SIGIO not in signal.sigpending()

        # Someone else asks for both, and the holder doesn't answer.
        for file in held:
            with contextlib.suppress(BlockingIOError):
                os.open(file.name, os.O_RDONLY | os.O_NONBLOCK)
        wait_until_asked()
        assert warned_of(report()) == ["b.pdf", "c.pdf", "issued.pdf"]


def late_lease():
    """A new file's lease holds up the scan, and meanwhile one is taken on a file that stayed."""
    with dragged_floor("late", floors()) as hold:
        new = lease(hold(ASTRAY / "snags.txt"))
        run = start("report")
        wait_until_asked()
        lease(hold(ASTRAY / "b.pdf"))
        lease(new, fcntl.F_UNLCK)
        assert warned_of(quiet(finish(run))) == ["b.pdf", "snags.txt"]
        assert signal.SIGIO not in signal.sigpending()


def unseen_lease():
    """One that's taken after the report has read /proc/locks isn't waited for."""
    with dragged_floor("unseen", floors(f"sheet {number}" for number in range(4000))) as hold:
        last = hold(ASTRAY / "Photos/p.jpg", "rb")
        libc, in_open = ctypes.CDLL(None), 0x20
        watch = libc.inotify_init()
        assert libc.inotify_add_watch(watch, bytes(ASTRAY / "a.pdf"), in_open) > 0

        run = start("report")
        assert select.select([watch], [], [], 20)[0], "the first file was never checked"
        with contextlib.suppress(BlockingIOError):  # The report may have it open just now.
            lease(last)
        assert "!" not in quiet(finish(run))
        os.close(watch)


writers()
bystanders()
leases()
late_lease()
unseen_lease()
