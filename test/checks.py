#!/usr/bin/env python3
"""Real checks that hang, crash, flood, write, hide and leave processes behind."""
import fcntl
import os
import shutil
import signal
import sys
import time
from pathlib import Path

from harness import NOT_AS_ROOT, QUIET, Run, events, is_ready, make_bundle, reasons, run_tests
from harness import seconds_until, wait_for

# Each bundle brings its own check, and one that has none passes.
CHECK = ["--check", "test ! -e script || . ./script"]

# Leaves one process in the check's group and one outside it, and notes all three IDs.
LEAVE_TWO = """
sleep 60 & echo $$ $! > ../../new-pids
setsid sh -c 'echo $$ >> ../../new-pids; mv ../../new-pids ../../pids; exec sleep 60' &
until test -e ../../pids; do sleep 0.01; done
"""


def add(name, script):
    make_bundle(f".{name}")
    Path(f"scans/.{name}/script").write_text(script)
    os.rename(f"scans/.{name}", f"scans/{name}")


def are_gone():
    return not any(Path("/proc", pid).exists() for pid in Path("pids").read_text().split())


def test_each_way_to_fail():
    cases = {
        "ulimit -c 0; kill -SEGV $$": "it was killed by signal 11",
        "exit 137": "it exited with code 137",
        "echo stuck; kill -STOP $$": "it took longer than 2s",
        "exec > /dev/null 2>&1; sleep 0.3; exit 4": "it exited with code 4",
        "echo one >&2; echo two; echo three >&2; echo; false": "three",
        r"printf '\t a\tb\033[2J\377 \r\n'; false": "a\ufffdb\ufffd[2J\ufffd",
        "seq 100000; false": "100000",
        "printf %0300d 1; head -c 5000000 /dev/zero | tr '\\0' '\\n'; false": "0" * 200,
    }
    for number, script in enumerate(cases):
        add(f"case-{number}", script)
    with Run([*CHECK, "--check-limit", "2s"]) as run:
        run.end_scanner()
        assert run.process.wait(30) == 1 and os.listdir("notices/ready") == ["one"]
    for number, reason in enumerate(cases.values()):
        assert reasons(f"case-{number}") == f"the check failed: {reason}\n", number


def test_leftovers_go_with_a_check_that_passes_though_nobody_reads_the_errors():
    reader, writer = os.pipe()
    os.write(writer, bytes(fcntl.fcntl(writer, fcntl.F_GETPIPE_SZ)))
    add("two", LEAVE_TWO)
    with Run(CHECK, stderr=writer) as run:
        run.end_scanner()
        assert run.process.wait(30) == 0 and is_ready("two") and are_gone()


def test_leftovers_go_with_a_check_that_is_killed():
    add("two", LEAVE_TWO + "sleep 60")
    for number in [signal.SIGTERM, signal.SIGINT, signal.SIGHUP, signal.SIGQUIT]:
        with Run(CHECK) as run:
            wait_for(Path("pids").exists)
            run.process.send_signal(number)
            assert run.process.wait(30) == -number and are_gone()
        os.remove("pids")
    with Run(CHECK):
        wait_for(Path("pids").exists)
        os.rename("scans/two", "away")
        wait_for(are_gone)


def test_a_check_that_writes_to_its_bundle_never_has_a_verdict():
    add("passing", "echo >> ../../runs; touch a")
    add("failing", ": >> a; false")
    with Run(CHECK):
        wait_for(lambda: Path("runs").exists() and Path("runs").stat().st_size >= 3)
        assert events("ready") == ["ready one"] and "failed" not in Path("log").read_text()


def test_floods_take_no_memory_and_delay_no_other_notice():
    for number, flood in enumerate(["yes", "yes ''", "cat /dev/urandom"]):
        add(f"flood-{number}", flood)
    with Run(CHECK) as run:
        wait_for(is_ready)
        add("flood-3", "touch ../../full; cat /dev/zero")
        wait_for(Path("full").exists)
        time.sleep(2)
        os.remove("scans/one/b")
        assert seconds_until(lambda: not is_ready()) < 1
        shutil.rmtree("scans/flood-3")
        Path("scans/one/b").write_text("ink")
        assert seconds_until(is_ready) < QUIET + 1
        status = Path(f"/proc/{run.process.pid}/status").read_text()
        assert int(status.split("VmHWM:")[1].split()[0]) < 50_000


def test_a_check_that_hides_its_descriptors_is_not_taken_for_a_helper():
    hide = "import ctypes, time; ctypes.CDLL(None).prctl(4, 0); time.sleep(1)"  # PR_SET_DUMPABLE
    with Run(CHECK, prefix=NOT_AS_ROOT):
        wait_for(is_ready)
        add("two", f"({sys.executable} -c '{hide}' &); {sys.executable} -c '{hide}'")
        wait_for(lambda: is_ready("two") or events("withdrawn"))
        assert not events("withdrawn")


def test_a_check_that_is_killed_as_it_starts_is_not_taken_for_a_helper():
    names = [f"busy-{number}" for number in range(20)]
    for name in names:
        add(name, "sleep 60 & sleep 0.02")
    with Run([*CHECK, "--quiet", "1ms", "--every", "1ms"], prefix=NOT_AS_ROOT):
        wait_for(is_ready)
        for turn in range(1000):
            os.utime(f"scans/{names[turn % 20]}/a")
            time.sleep(0.003)
        assert not events("withdrawn one") and "incomplete" not in Path("log").read_text()


def test_the_scanner_and_its_orphans_are_still_helpers_while_a_check_runs():
    add("slow", "touch ../../begun; sleep 60")
    with Run(CHECK) as run:
        wait_for(lambda: is_ready() and Path("begun").exists())
        run.do("page = open('scans/one/a', 'a')")
        wait_for(lambda: '"a" is open for writing by python' in reasons())
        run.do("page = open('scans/one/b', 'a')")
        run.do("if not os.fork(): linger()")
        run.end_scanner()
        wait_for(lambda: events("the scanning program exited"))
        time.sleep(2 * QUIET)
        assert '"b" is open for writing by python' in reasons()


def test_a_thousand_bundles_are_each_checked_once_and_four_at_a_time():
    for number in range(999):
        make_bundle(f"bundle-{number}")
    check = "echo 1 >> ../../turns; sleep 0.01; echo -1 >> ../../turns"
    with Run(["--check", check]) as run:
        wait_for(lambda: len(os.listdir("notices/ready")) == 1000 if events("ready") else False, 60)
        assert len(os.listdir(f"/proc/{run.process.pid}/fd")) < 50
    running, peak, turns = 0, 0, Path("turns").read_text().split()
    for turn in turns:
        running += int(turn)
        peak = max(peak, running)
    assert len(turns) == 2000 and peak == 4


run_tests(globals())
