#!/usr/bin/env python3
"""What a signal to the program does to the notices and to the scanner."""
import signal
from pathlib import Path

from harness import Run, is_ready, run_tests, wait_for


def test_stopping_withdraws_the_notices():
    with Run() as run:
        wait_for(is_ready)
        run.process.terminate()
        assert run.process.wait(30) == -signal.SIGTERM and not is_ready()


def test_quitting_withdraws_the_notices_and_stops_the_scanner():
    signal.signal(signal.SIGQUIT, signal.SIG_DFL)  # A shell's background jobs ignore it.
    with Run() as run:
        run.do("import signal; signal.signal(signal.SIGTERM, lambda *_: os.mkdir('terminated'))")
        wait_for(is_ready)
        run.process.send_signal(signal.SIGQUIT)
        assert run.process.wait(30) == -signal.SIGQUIT and not is_ready()
        wait_for(Path("terminated").exists)


def test_the_scanner_survives_a_crash_of_its_watcher():
    with Run() as run:
        run.do("page = open('scans/one/a', 'w')")
        run.process.kill()
        run.process.wait()
        run.do("page.write('the rest'); page.close()")
        assert Path("scans/one/a").read_text() == "the rest"


run_tests(globals())
