"""What the Python scripts share. Each scene has its own folder, in which the tree is "site" and its
inventory is "monday"."""
import contextlib
import fcntl
import os
import re
import signal
import subprocess
from pathlib import Path

HOME, ASTRAY = Path("site/Level 3"), Path("site/Level 2/Level 3")

# This is well under the 45 seconds that Linux gives the holder of a lease, so a command fails its
# test if it waits that out.
TIME_LIMIT = 20


def start(command, *arguments):
    line = [os.environ["PROGRAM"], command, "site", "monday", *arguments]
    return subprocess.Popen(line, stdout=subprocess.PIPE, stderr=subprocess.PIPE, text=True)


def finish(run, exit_code=0, time_limit=TIME_LIMIT):
    """With an exit_code of None, the caller judges how it ended."""
    output, errors = run.communicate(timeout=time_limit)
    result = subprocess.CompletedProcess(run.args, run.returncode, output, errors)
    assert exit_code in (None, run.returncode), (os.getcwd(), result)
    return result


def undrag(command, *arguments, exit_code=0, time_limit=TIME_LIMIT):
    return finish(start(command, *arguments), exit_code, time_limit)


def codes_in(report):
    return re.findall(r"^\w{8}-\w{6}", report, re.MULTILINE)


def codes():
    return codes_in(undrag("report").stdout)


@contextlib.contextmanager
def scene(name):
    Path(name, "site").mkdir(parents=True)
    os.chdir(name)
    yield
    os.chdir("..")


@contextlib.contextmanager
def inventoried(name, files, folders=("Level 2", "Level 3/Photos")):
    """The scene begins after an inventory. `files` maps each path in the site to its text."""
    with scene(name):
        for folder in folders:
            Path("site", folder).mkdir(parents=True)
        for path, text in files.items():
            Path("site", path).write_text(text)
        assert undrag("inventory").stderr == ""
        yield


@contextlib.contextmanager
def dragged_floor(name, files):
    """The scene begins with Level 3 dropped in Level 2. It's given a function that keeps a file open
    until the scene ends."""
    with inventoried(name, files), contextlib.ExitStack() as stack:
        HOME.rename(ASTRAY)
        yield lambda path, mode="ab": stack.enter_context(open(path, mode, buffering=0))


def lease(file, kind=fcntl.F_WRLCK):
    """Linux asks for a lease with SIGIO. That's left pending, so the holder answers when it likes."""
    signal.pthread_sigmask(signal.SIG_BLOCK, [signal.SIGIO])
    fcntl.fcntl(file, fcntl.F_SETLEASE, kind)
    return file


def was_asked_for(file):
    """A write lease that has been asked for no longer reads as one."""
    return fcntl.fcntl(file, fcntl.F_GETLEASE) != fcntl.F_WRLCK


def wait_until_asked():
    assert signal.sigtimedwait([signal.SIGIO], TIME_LIMIT), "the lease was never asked for"


def has_birth_times():
    return subprocess.check_output(["stat", "-c", "%W", "."]).strip() != b"0"
