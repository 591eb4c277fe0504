"""Runs the built program on one of the owner's examples, and compares all that it prints."""
import tempfile
from concurrent.futures import ThreadPoolExecutor
from pathlib import Path

from harness import run_to_end

SETTLING = "waiting permit: it has to stay quiet for 200ms"
CHECKING = "waiting permit: it is being checked"
ANNOUNCED = [SETTLING, "ready permit"]


def expect(options, scanner, lines, files, code=0, error="", **how):
    """Runs in a new folder that has these files. Nothing may be logged unless `error` is given."""
    top = tempfile.mkdtemp(dir=".")
    for name, text in files.items():
        Path(top, name).parent.mkdir(parents=True, exist_ok=True)
        Path(top, name).write_bytes(text.encode())
    run = run_to_end(scanner, options, cwd=top, **how)
    assert (run.returncode, run.stdout.splitlines()) == (code, lines), run
    assert error in run.stderr if error else run.stderr == "", run


def run_at_once(names):
    """Runs each function called test_... in a thread of its own."""
    tests = [test for name, test in names.items() if name.startswith("test_")]
    with ThreadPoolExecutor(len(tests)) as pool:
        for running in [pool.submit(test) for test in tests]:
            running.result()
