#!/usr/bin/env python3
"""A reader may hold a lease, as a file server does. Opening its file then waits for 45 seconds."""
import contextlib
import fcntl
import os
import signal

from harness import Run, is_ready, make_bundle, run_tests, wait_for

signal.signal(signal.SIGIO, lambda *_: None)  # This is Linux's request to give the lease up.


@contextlib.contextmanager
def leased(path, kind):
    def take():
        with contextlib.suppress(BlockingIOError):  # An inspection has the file open.
            return fcntl.fcntl(file, fcntl.F_SETLEASE, kind) == 0

    with open(path) as file:
        wait_for(take)
        yield file


def is_asked_for(file):
    return fcntl.fcntl(file, fcntl.F_GETLEASE) != fcntl.F_WRLCK


def test_a_reader_that_keeps_its_lease_does_not_hold_up_a_withdrawal():
    make_bundle("two")
    with Run():
        wait_for(lambda: is_ready("one") and is_ready("two"))
        with leased("scans/two/a", fcntl.F_WRLCK) as page:
            wait_for(lambda: is_asked_for(page))
            os.remove("scans/one/b")
            wait_for(lambda: not is_ready(), 15)


run_tests(globals())
