#!/usr/bin/env python3
"""A reader may hold a lease, as a file server does. Opening its file then waits for 45 seconds."""
import contextlib
import fcntl
import os
import signal
import time
from pathlib import Path

from harness import QUIET, Run, events, is_ready, make_bundle, reasons, run_tests, seconds_until
from harness import wait_for

signal.signal(signal.SIGIO, lambda *_: None)  # This is Linux's request to give the lease up.


@contextlib.contextmanager
def leased(path, kind):
    def take():
        with contextlib.suppress(BlockingIOError):  # An inspection has the file open.
            return fcntl.fcntl(file, fcntl.F_SETLEASE, kind) == 0

    with open(path) as file:
        wait_for(take)
        yield file


def is_asked_for(file):
    return fcntl.fcntl(file, fcntl.F_GETLEASE) != fcntl.F_WRLCK


def test_a_reader_that_keeps_its_lease_does_not_hold_up_a_withdrawal():
    make_bundle("two")
    with Run():
        wait_for(lambda: is_ready("one") and is_ready("two"))
        with leased("scans/two/a", fcntl.F_WRLCK) as page:
            wait_for(lambda: is_asked_for(page))
            os.remove("scans/one/b")
            wait_for(lambda: not is_ready(), 15)


def test_twenty_readers_that_keep_their_leases_do_not_hold_up_a_withdrawal():
    names = [f"leased-{number}" for number in range(20)]
    for name in names:
        make_bundle(name)
    with Run(), contextlib.ExitStack() as leases:
        wait_for(lambda: len(events("ready")) == 21)
        pages = [leases.enter_context(leased(f"scans/{name}/a", fcntl.F_WRLCK)) for name in names]
        wait_for(lambda: any(is_asked_for(page) for page in pages))
        os.remove("scans/one/b")
        took = seconds_until(lambda: not is_ready())
        assert took < 2, f"the notice stayed up for {took:.1f} s"


FILES = ["pages.txt", "a", "maps/unlisted"]


def make_second_bundle():
    make_bundle("two")
    Path("scans/two/maps").mkdir()
    Path("scans/two/maps/unlisted").touch()


def test_whichever_file_cannot_be_opened_it_is_named_and_other_bundles_go_on():
    make_second_bundle()
    with Run():
        for name in FILES:
            wait_for(lambda: is_ready("one") and is_ready("two"))
            with leased(f"scans/two/{name}", fcntl.F_WRLCK) as file:
                wait_for(lambda: is_asked_for(file))
                os.remove("scans/one/b")
                wait_for(lambda: not is_ready(), 15)
                Path("scans/one/b").write_text("ink")
                wait_for(is_ready, 15)
                wait_for(lambda: f"two/{name}" in reasons("two"), 15)


def test_a_reader_that_shares_its_lease_delays_nothing():
    make_second_bundle()
    with Run():
        wait_for(lambda: is_ready("one") and is_ready("two"))
        for name in FILES:
            with leased(f"scans/two/{name}", fcntl.F_WRLCK) as file:
                wait_for(lambda: is_asked_for(file))
                fcntl.fcntl(file, fcntl.F_SETLEASE, fcntl.F_RDLCK)
                time.sleep(QUIET)
        assert events("withdrawn") == []


def test_five_hundred_kept_leases_delay_neither_a_notice_nor_a_reader_that_answers():
    files = {f"leased-{number}": FILES[number % 2] for number in range(500)}
    for name in [*files, "two"]:
        make_bundle(name)
    with Run(), contextlib.ExitStack() as leases:
        wait_for(lambda: len(events("ready")) == 502)
        for name, file in files.items():
            leases.enter_context(leased(f"scans/{name}/{file}", fcntl.F_WRLCK))
        for file in ["pages.txt", "a"]:
            with leased(f"scans/two/{file}", fcntl.F_WRLCK) as held:
                wait_for(lambda: is_asked_for(held))
                time.sleep(0.2)
            os.remove("scans/one/b")
            assert seconds_until(lambda: not is_ready()) < 2
            Path("scans/one/b").write_text("ink")
            assert seconds_until(is_ready) < QUIET + 2
        assert is_ready("two") and not events("withdrawn two")
        wait_for(lambda: all(f"{name}/{file}" in reasons(name) for name, file in files.items()))


def test_a_run_waits_for_an_answer_before_it_ends_but_not_for_a_lease_that_is_kept():
    make_bundle("two")
    with leased("scans/two/pages.txt", fcntl.F_WRLCK):
        with leased("scans/one/pages.txt", fcntl.F_WRLCK) as answering, Run() as run:
            run.end_scanner()
            wait_for(lambda: is_asked_for(answering))
            time.sleep(0.2)
            fcntl.fcntl(answering, fcntl.F_SETLEASE, fcntl.F_RDLCK)
            assert run.process.wait(30) == 1
    assert is_ready() and len(events("waiting one")) == 1
    assert events("waiting two") == [
        "waiting two: the inspection was incomplete: \"scans/two/pages.txt\": it's busy"
    ]


run_tests(globals())
