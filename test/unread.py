#!/usr/bin/env python3
"""Nobody is reading what the program prints, and that holds up no notice."""
import contextlib
import fcntl
import os
import signal
import time
from pathlib import Path

from harness import QUIET, Run, is_ready, make_bundle, run_tests, wait_for


def test_notices_are_kept_up_while_nobody_reads_the_output():
    reader, writer = os.pipe()
    os.write(writer, bytes(fcntl.fcntl(writer, fcntl.F_GETPIPE_SZ)))
    with Run(stdout=writer):
        wait_for(is_ready)
        os.remove("scans/one/b")
        wait_for(lambda: not is_ready())
        os.close(reader)
        Path("scans/one/b").write_text("ink")
        wait_for(is_ready)


def test_notices_are_kept_up_while_nobody_reads_the_problems():
    reader, writer = os.pipe()
    backlog = os.write(writer, bytes(fcntl.fcntl(writer, fcntl.F_GETPIPE_SZ)))
    with Run(stderr=writer):
        wait_for(is_ready)
        os.makedirs("notices/waiting/two/stuck")
        os.mkdir("scans/two")
        os.mkdir("scans/three")  # Its notice shows that the other's has been tried.
        wait_for(lambda: os.path.exists("notices/waiting/three"))
        os.remove("scans/one/b")
        wait_for(lambda: not is_ready())
        assert len(os.read(reader, backlog)) == backlog
        assert os.read(reader, 1000).startswith(b"finished-scan: can't save a notice")


def make_office():
    for number in range(1499):
        make_bundle(f"permit-{number}")


def count(shelf):
    return len(os.listdir(f"notices/{shelf}")) if os.path.exists(f"notices/{shelf}") else 0


@contextlib.contextmanager
def finished_run():
    """The work is done, but the program can't end until its output has been read."""
    reader, writer = os.pipe()
    with open(reader) as output, Run(stdout=writer) as run:
        os.close(writer)
        run.end_scanner()
        wait_for(lambda: count("ready") == 1500 and count("waiting") == 0, 60)
        time.sleep(QUIET)
        assert run.process.poll() is None
        yield run, output


def test_notices_follow_their_bundles_and_the_exit_code_goes_by_the_end():
    make_office()
    for is_mended in [True, False]:
        with finished_run() as (run, output):
            os.remove("scans/one/b")
            wait_for(lambda: not is_ready(), 5)
            if is_mended:
                Path("scans/one/b").write_text("ink")
                wait_for(is_ready)
            assert "withdrawn one" in output.read().splitlines()
            assert run.process.wait(30) == (0 if is_mended else 1) and is_ready() == is_mended


def test_each_signal_withdraws_every_notice_at_once():
    make_office()
    for number in [signal.SIGTERM, signal.SIGINT, signal.SIGHUP, signal.SIGQUIT]:
        signal.signal(number, signal.SIG_DFL)  # A shell's background jobs ignore some.
        with finished_run() as (run, output):
            run.process.send_signal(number)
            wait_for(lambda: count("ready") == 0, 5)
            assert output.read().count("withdrawn") == 1500
            assert run.process.wait(30) == -number and count("waiting") == 0


run_tests(globals())
