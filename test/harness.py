"""Runs the built program on a scanner that does whatever a test tells it to."""
import contextlib
import os
import signal
import subprocess
import sys
import tempfile
import time
from pathlib import Path

QUIET = 0.4
ENDED = "the scanning program exited with code 0"

# Root can read and inspect anything, so with this prefix the program gives up root's powers.
NOT_AS_ROOT = ["setpriv", "--bounding-set=-all", "--inh-caps=-all"] if os.geteuid() == 0 else []

# Runs each piece of Python that arrives, and says so by making a file. A child that it forks waits
# in `linger` for the test to let it go.
SCANNER = """
import ast, ctypes, mmap, os, socket, sys, threading, time
libc = ctypes.CDLL(None)
def linger():
    deadline = time.time() + 60
    while not os.path.exists('release') and time.time() < deadline:
        time.sleep(0.01)
    os._exit(0)
for number, line in enumerate(sys.stdin):
    exec(ast.literal_eval(line))
    open(f'done-{number}', 'w').close()
"""


def wait_for(condition, timeout=30):
    deadline = time.monotonic() + timeout
    while not condition():
        assert time.monotonic() < deadline, "timed out"
        time.sleep(0.01)


def seconds_until(condition):
    began = time.monotonic()
    wait_for(condition)
    return time.monotonic() - began


def make_bundle(name, pages=("a", "b")):
    folder = Path("scans", name)
    folder.mkdir(parents=True)
    for page in pages:
        (folder / page).write_text("ink")
    (folder / "pages.txt").write_text("".join(f"{page}\n" for page in pages))


def is_ready(name="one"):
    return Path("notices/ready", name).exists()


def reasons(name="one"):
    try:
        return Path("notices/waiting", name).read_text()
    except FileNotFoundError:
        return ""


def events(kind):
    lines = Path("log").read_text().splitlines()
    return [line for line in lines if line.startswith(kind)]


def expect_held(reason, name="one"):
    """The reason appears, and then the bundle isn't announced for several quiet periods."""
    wait_for(lambda: reason in reasons(name))
    announcements = events(f"ready {name}")
    time.sleep(3 * QUIET)
    assert not is_ready(name) and events(f"ready {name}") == announcements


def run_to_end(scanner, options=(), arguments=(), every="50ms", notices="notices", cwd="."):
    """Runs the program with a quiet period of 200 ms, and a line of shell as its scanner."""
    command = [os.environ["PROGRAM"], "--scans", "scans", "--notices", notices]
    command += ["--quiet", "200ms", "--every", every, *options, "sh", "-c", scanner, *arguments]
    return subprocess.run(command, cwd=cwd, input="", capture_output=True, text=True, timeout=60)


class Run:
    """Runs the program beside the test, which tells the scanner what to do."""

    def __init__(self, options=(), prefix=(), stdout=None, stderr=None):
        command = [*prefix, os.environ["PROGRAM"], "--scans", "scans"]
        command += ["--notices", "notices", "--quiet", f"{int(QUIET * 1000)}ms", "--every", "20ms"]
        command += [*options, sys.executable, "-c", SCANNER]
        with open("log", "w") as log:
            self.process = subprocess.Popen(
                command,
                stdin=subprocess.PIPE,
                stdout=stdout or log,
                stderr=stderr,
                start_new_session=True,
            )
        self.sent = 0

    def do(self, code):
        self.process.stdin.write(f"{code!r}\n".encode())
        self.process.stdin.flush()
        wait_for(Path(f"done-{self.sent}").exists)
        self.sent += 1

    @contextlib.contextmanager
    def stopped(self):
        """Whatever happens in this block is simultaneous, as far as the program can tell."""
        self.process.send_signal(signal.SIGSTOP)
        os.waitpid(self.process.pid, os.WUNTRACED)
        yield
        self.process.send_signal(signal.SIGCONT)

    def end_scanner(self):
        self.process.stdin.close()

    def __enter__(self):
        return self

    def __exit__(self, *_):
        release()
        with contextlib.suppress(ProcessLookupError):
            os.killpg(self.process.pid, signal.SIGKILL)
        self.process.wait()


def release():
    Path("release").touch()


def run_tests(names):
    """Runs each function called test_..., in a folder that has the finished bundle "one"."""
    top = os.getcwd()
    for name, test in list(names.items()):
        if name.startswith("test_"):
            os.chdir(tempfile.mkdtemp(dir=top))
            make_bundle("one")
            try:
                test()
            except BaseException:
                if Path("log").exists():
                    print(f"{name} failed, after printing:\n{Path('log').read_text()[-2000:]}")
                raise
