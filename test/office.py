#!/usr/bin/env python3
"""A whole office: many bundles, odd names, and several helpers at work while a clerk collects."""
import os
import threading
import time
from pathlib import Path

from harness import Run, events, is_ready, make_bundle, run_tests, wait_for

# Each application is scanned, straightened and stamped. Every helper holds a page for longer than
# the quiet period, and the next opens its file before the last lets go, so that a slow machine
# can't cause a long pause.
PIPELINE = """
for n in 1 2 3 4 5 6 7 8; do (
  mkdir scans/new-$n
  exec 3> scans/new-$n/page
  echo page > scans/new-$n/pages.txt
  sleep 0.$n; echo scanned >&3
  exec 4> scans/new-$n/page.tmp 3>&-
  (cat scans/new-$n/page; sleep 0.6; echo straightened) >&4
  mv scans/new-$n/page.tmp scans/new-$n/page
  mv scans/new-$n scans/application-$n
  (sleep 0.6; echo approved) >&4 &
) & done
"""


def test_a_clerk_only_ever_collects_finished_bundles():
    collected = {}

    def collect():
        for name in os.listdir("notices/ready"):
            if name != "one" and not name.startswith(".") and name not in collected:
                collected[name] = Path("scans", name, "page").read_text()
        return len(collected) == 8

    with Run() as run:
        run.do(f"os.system({PIPELINE!r})")
        run.end_scanner()
        wait_for(collect)
        assert set(collected.values()) == {"scanned\nstraightened\napproved\n"}, collected
        assert run.process.wait(30) == 0 and not events("withdrawn")


def test_odd_names():
    names = ["x" * 255, "two\nlines", os.fsdecode(b"caf\xe9"), "-n", "back\\slash", "old~"]
    for name in names:
        make_bundle(name, [])
        Path("scans", name, os.fsdecode(b"\xff page")).write_text("ink")
        Path("scans", name, "pages.txt").write_bytes(b"\xff page\r\n")
    with Run() as run:
        run.end_scanner()
        assert run.process.wait(30) == 0
    assert sorted(os.listdir("notices/ready")) == sorted([*names, "one"])
    assert Path("notices/ready/-n").read_bytes() == b"\xff page\n"


def test_an_outside_writer_that_keeps_opening_a_page_is_never_refused():
    stop, failures = threading.Event(), []

    def reopen():
        try:
            while not stop.is_set():
                open("scans/one/a", "a").close()
        except OSError as failure:
            failures.append(failure)

    with Run() as run:
        for _ in range(3):
            wait_for(is_ready)
            stop.clear()
            writer = threading.Thread(target=reopen)
            writer.start()
            try:
                wait_for(lambda: not is_ready())
            finally:
                stop.set()
                writer.join()
        assert run.process.poll() is None and not failures


def test_a_thousand_bundles_and_one_of_five_thousand_pages():
    for number in range(1000):
        make_bundle(f"bundle-{number}", [f"page-{page}" for page in range(10)])
    make_bundle("large", [f"page-{page}" for page in range(5000)])
    with Run() as run:
        run.do("held = [open(f'scans/bundle-{n}/page-9', 'a') for n in range(500)]")
        wait_for(lambda: len(os.listdir("notices/waiting")) == 500 and is_ready("large"), 60)
        assert not any(is_ready(f"bundle-{number}") for number in range(500))
        run.end_scanner()
        assert run.process.wait(60) == 0 and len(os.listdir("notices/ready")) == 1002


def test_lost_events_cost_one_quiet_period_even_with_more_folders_than_the_queue_holds():
    room = int(Path("/proc/sys/fs/inotify/max_queued_events").read_text())
    for number in range(min(room, 16384) + 100):
        os.mkdir(f"scans/one/{number}")
    with Run() as run:
        wait_for(lambda: is_ready("one"), 60)
        with run.stopped():
            run.do(
                "pages = [os.open(f'scans/one/{page}', os.O_WRONLY) for page in 'ab']\n"
                f"for turn in range({room} + 1): os.pwrite(pages[turn % 2], b'x', 0)"
            )
            run.do("for page in pages: os.close(page)")
        wait_for(lambda: events("withdrawn one"), 60)
        wait_for(is_ready, 60)


def test_bundles_that_are_renamed_while_the_folder_is_listed_keep_their_quiet_time():
    for number in range(1500):
        make_bundle(f"old-{number}")
    with Run():
        wait_for(lambda: len(events("ready")) == 1501, 60)
        for number in range(1500):
            os.rename(f"scans/old-{number}", f"scans/new-{number}")
            time.sleep(0.002)
        wait_for(lambda: len(events("ready new")) == 1500, 60)
        assert events("waiting new") == []


run_tests(globals())
