#!/usr/bin/env python3
"""Reports on drawings that are open, with the built program. It starts in an empty folder."""
import contextlib
import ctypes
import fcntl
import os
import re
import select
import signal
import subprocess
from pathlib import Path

# Linux sends this when it asks for a lease.
signal.pthread_sigmask(signal.SIG_BLOCK, [signal.SIGIO])

HOME, ASTRAY = Path("site/Level 3"), Path("site/Level 2/Level 3")


def start(command, *arguments):
    line = [os.environ["PROGRAM"], command, "site", "monday", *arguments]
    return subprocess.Popen(line, stdout=subprocess.PIPE, stderr=subprocess.PIPE, text=True)


def finish(run):
    """Its time limit is well under the 45 seconds that Linux gives the holder of a lease."""
    output, errors = run.communicate(timeout=20)
    assert (run.returncode, errors) == (0, ""), (os.getcwd(), output, errors)
    return output


def warned_of(report):
    return re.findall(r'^  ! open for writing: "Level 2/Level 3/(.*)"$', report, re.MULTILINE)


@contextlib.contextmanager
def dragged_floor(name, more_files=()):
    """Gives a function that keeps a file open until the scene ends."""
    for folder in ["site/Level 2", HOME / "Photos"]:
        os.makedirs(Path(name, folder))
    os.chdir(name)
    Path("site/Level 2/d.pdf").write_text("D")
    for path in ["a.pdf", "b.pdf", "c.pdf", "Photos/p.jpg", *more_files]:
        (HOME / path).write_text(path)
    finish(start("inventory"))
    HOME.rename(ASTRAY)
    with contextlib.ExitStack() as stack:
        yield lambda path, mode="ab": stack.enter_context(open(path, mode, buffering=0))
    os.chdir("..")


def lease(file, kind=fcntl.F_WRLCK):
    fcntl.fcntl(file, fcntl.F_SETLEASE, kind)
    return file


def writers():
    with dragged_floor("writers") as hold:
        closed = finish(start("report"))
        hold(ASTRAY / "b.pdf")
        line = '  ! open for writing: "Level 2/Level 3/b.pdf"\n'
        assert finish(start("report")) == closed + line

        hold(ASTRAY / "snags.txt")
        hold(ASTRAY / "Photos/p.jpg", "r+b")
        os.link(ASTRAY / "c.pdf", "issued.pdf")
        hold("issued.pdf")
        assert warned_of(finish(start("report"))) == ["Photos/p.jpg", "b.pdf", "c.pdf", "snags.txt"]

        assert finish(start("undo", closed.split()[5])) == 'moved "Level 2/Level 3" -> "Level 3"\n'
        assert "!" not in finish(start("report"))


def bystanders():
    with dragged_floor("bystanders") as hold:
        HOME.mkdir()
        (ASTRAY / "link").symlink_to("../d.pdf")
        (ASTRAY / "folder link").symlink_to("../../Level 3")
        os.mkfifo(ASTRAY / "pipe")
        for path in [HOME / "b.pdf", "site/Level 2/d.pdf"]:
            hold(path)
        hold(ASTRAY / "pipe", "r+b")
        hold(ASTRAY / "a.pdf", "rb")
        assert "!" not in finish(start("report"))


def leases():
    """No holder is asked for its lease, and only the one that's writing is warned of."""
    with dragged_floor("leases") as hold:
        held = [lease(hold(ASTRAY / "a.pdf", "rb")), lease(hold(ASTRAY / "b.pdf"))]
        lease(hold(ASTRAY / "Photos/p.jpg", "rb"), fcntl.F_RDLCK)
        fcntl.flock(hold(ASTRAY / "c.pdf"), fcntl.LOCK_EX)
        os.link(ASTRAY / "b.pdf", ASTRAY / "issued.pdf")
        assert warned_of(finish(start("report"))) == ["b.pdf", "c.pdf", "issued.pdf"]
        assert signal.SIGIO not in signal.sigpending()

        # Someone else asks for both, and the holder doesn't answer.
        for file in held:
            with contextlib.suppress(BlockingIOError):
                os.open(file.name, os.O_RDONLY | os.O_NONBLOCK)
        assert signal.sigtimedwait([signal.SIGIO], 20)
        assert warned_of(finish(start("report"))) == ["b.pdf", "c.pdf", "issued.pdf"]


def late_lease():
    """A new file's lease holds up the scan, and meanwhile one is taken on a file that stayed."""
    with dragged_floor("late") as hold:
        new = lease(hold(ASTRAY / "snags.txt"))
        run = start("report")
        assert signal.sigtimedwait([signal.SIGIO], 20), "the lease was never asked for"
        lease(hold(ASTRAY / "b.pdf"))
        lease(new, fcntl.F_UNLCK)
        assert warned_of(finish(run)) == ["b.pdf", "snags.txt"]
        assert signal.SIGIO not in signal.sigpending()


def unseen_lease():
    """One that's taken after the report has read /proc/locks isn't waited for."""
    with dragged_floor("unseen", [f"sheet {number}" for number in range(4000)]) as hold:
        last = hold(ASTRAY / "Photos/p.jpg", "rb")
        libc, in_open = ctypes.CDLL(None), 0x20
        watch = libc.inotify_init()
        assert libc.inotify_add_watch(watch, bytes(ASTRAY / "a.pdf"), in_open) > 0

        run = start("report")
        assert select.select([watch], [], [], 20)[0], "the first file was never checked"
        with contextlib.suppress(BlockingIOError):  # The report may have it open just now.
            lease(last)
        assert "!" not in finish(run)
        os.close(watch)


writers()
bystanders()
leases()
late_lease()
unseen_lease()
