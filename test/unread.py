#!/usr/bin/env python3
"""The work is done, but nobody is reading the output, so the program can't end yet."""
import contextlib
import os
import signal
import time
from pathlib import Path

from harness import QUIET, Run, is_ready, make_bundle, run_tests, wait_for


def make_office():
    for number in range(1499):
        make_bundle(f"permit-{number}")


def count(shelf):
    return len(os.listdir(f"notices/{shelf}")) if os.path.exists(f"notices/{shelf}") else 0


@contextlib.contextmanager
def finished_run():
    reader, writer = os.pipe()
    with open(reader) as output, Run(stdout=writer) as run:
        os.close(writer)
        run.end_scanner()
        wait_for(lambda: count("ready") == 1500 and count("waiting") == 0, 60)
        time.sleep(QUIET)
        assert run.process.poll() is None
        yield run, output


def test_notices_follow_their_bundles_and_the_exit_code_goes_by_the_end():
    make_office()
    for is_mended in [True, False]:
        with finished_run() as (run, output):
            os.remove("scans/one/b")
            wait_for(lambda: not is_ready(), 5)
            if is_mended:
                Path("scans/one/b").write_text("ink")
                wait_for(is_ready)
            assert "withdrawn one" in output.read().splitlines()
            assert run.process.wait(30) == (0 if is_mended else 1) and is_ready() == is_mended


def test_each_signal_withdraws_every_notice_at_once():
    make_office()
    for number in [signal.SIGTERM, signal.SIGINT, signal.SIGHUP, signal.SIGQUIT]:
        signal.signal(number, signal.SIG_DFL)  # A shell's background jobs ignore some.
        with finished_run() as (run, output):
            run.process.send_signal(number)
            wait_for(lambda: count("ready") == 0, 5)
            assert output.read().count("withdrawn") == 1500
            assert run.process.wait(30) == -number and count("waiting") == 0


run_tests(globals())
