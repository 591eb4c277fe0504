#!/usr/bin/env python3
"""Real viewers leave their files in a bundle, and --ignore names them."""
import fcntl
import os
import shutil
import signal
import threading
import time
from pathlib import Path

from harness import NOT_AS_ROOT, QUIET, Run, events, expect_held, is_ready, run_tests, wait_for

IGNORE = ["--ignore", "Thumbs.db", "--ignore", "*.tmp"]


def expect_undisturbed(name="one"):
    wait_for(lambda: is_ready(name))
    time.sleep(3 * QUIET)
    assert is_ready(name) and not events("withdrawn") and len(events(f"waiting {name}")) == 1


def test_several_busy_viewers_delay_nothing_and_hide_no_change():
    os.mkdir("scans/one/maps")
    stop = threading.Event()

    def view(folder):
        while not stop.wait(0.001):
            Path(f"{folder}.tmp/large").mkdir(parents=True)
            Path(f"{folder}.tmp/large/a.png").write_text("ink")
            os.symlink("nowhere", f"{folder}-link.tmp")
            os.rename(f"{folder}-link.tmp", f"{folder}-old.tmp")
            shutil.rmtree(f"{folder}.tmp")

    folders = ["scans/one/left", "scans/one/right", "scans/one/maps/left"]
    viewers = [threading.Thread(target=view, args=[folder]) for folder in folders]
    for viewer in viewers:
        viewer.start()
    try:
        with Run(IGNORE) as run:
            expect_undisturbed()
            for count, change in enumerate(["os.mkdir(p); os.rmdir(p)", "os.chmod(m, 0o750)"], 1):
                with run.stopped():
                    run.do(f"m = 'scans/one/maps'; p = m + '/draft'; {change}")
                wait_for(lambda: len(events("ready")) == count + 1)
            assert all(viewer.is_alive() for viewer in viewers)
    finally:
        stop.set()
        for viewer in viewers:
            viewer.join()


def test_an_ignored_file_may_be_open_mapped_or_leased():
    signal.signal(signal.SIGIO, lambda *_: None)
    with open("scans/one/Thumbs.db", "w") as thumbnails:
        fcntl.fcntl(thumbnails, fcntl.F_SETLEASE, fcntl.F_WRLCK)
        with Run(IGNORE) as run:
            run.do("file = open('scans/one/view.tmp', 'w+'); file.truncate(9)")
            run.do("view = mmap.mmap(file.fileno(), 9); view[0] = 1")
            expect_undisturbed()
            assert fcntl.fcntl(thumbnails, fcntl.F_GETLEASE) == fcntl.F_WRLCK


def test_an_ignored_folder_need_not_be_readable():
    os.mkdir("scans/one/private.tmp", 0)
    with Run(IGNORE, prefix=NOT_AS_ROOT):
        expect_undisturbed()
        os.rename("scans/one/private.tmp", "scans/one/private")
        expect_held("the inspection was incomplete")
    os.rmdir("scans/one/private")


def test_a_pattern_need_not_be_utf8():
    with Run(["--ignore", os.fsdecode(b"caf\xe9*")]):
        wait_for(is_ready)
        Path(os.fsdecode(b"scans/one/caf\xe9\n\xff")).touch()
        expect_undisturbed()
        Path(os.fsdecode(b"scans/one/caf\xe8")).touch()
        wait_for(lambda: events("withdrawn"))


def test_a_page_is_held_by_an_ignored_name():
    os.link("scans/one/a", "scans/one/alias.tmp")
    with Run(IGNORE) as run:
        run.do("page = open('scans/one/alias.tmp', 'a')")
        expect_held('"a" is open for writing by python')


def test_the_longest_list_has_every_page_in_an_ignored_folder():
    pages = [f"p.tmp/{number:025}" for number in range(32_768)]
    os.makedirs("scans/large/p.tmp")
    for page in pages:
        Path("scans/large", page).touch()
        Path("scans/large", page + "-small").touch()
    assert Path("scans/large/pages.txt").write_text("\n".join(pages) + "\n") == 1_048_576
    with Run(IGNORE) as run:
        wait_for(lambda: is_ready("large"), 60)
        run.do(f"thumbnail = open('scans/large/{pages[0]}-small', 'a'); thumbnail.truncate(1)")
        expect_undisturbed("large")
        os.remove(f"scans/large/{pages[-1]}")
        expect_held(f'"{pages[-1]}" is missing', "large")


run_tests(globals())
