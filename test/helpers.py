#!/usr/bin/env python3
"""Real helpers hold real pages open, in each way that Linux allows."""
import os
import time
from pathlib import Path

from harness import NOT_AS_ROOT, QUIET, Run, events, expect_held, is_ready, reasons, release
from harness import run_tests, wait_for

BY_A_HELPER = '"a" is open for writing by python'


def test_a_writer_is_followed_through_renames():
    with Run() as run:
        run.do("page = open('scans/one/b.tmp', 'w')")
        expect_held('"b.tmp" is open for writing by python')
        run.do("os.rename('scans/one/b.tmp', 'scans/one/a'); os.rename('scans/one', 'scans/two')")
        expect_held(BY_A_HELPER, "two")
        closed_at = time.monotonic()
        run.do("page.close()")
        wait_for(lambda: is_ready("two"))
        assert time.monotonic() - closed_at >= QUIET and not is_ready("one")


def test_a_page_is_held_by_its_name_outside_the_bundle():
    os.link("scans/one/a", "elsewhere")
    with Run() as run:
        run.do("page = open('elsewhere', 'a')")
        expect_held(BY_A_HELPER)


def test_a_daemon_keeps_the_descriptor_after_the_scanner_has_gone():
    with Run() as run:
        run.do("page = open('scans/one/a', 'a')")
        run.do("if not os.fork():\n os.setsid()\n if not os.fork(): linger()\n os._exit(0)")
        run.end_scanner()
        wait_for(lambda: events("the scanning program exited"))
        expect_held(BY_A_HELPER)
        release()
        assert run.process.wait(30) == 0 and is_ready()


def test_a_mapping_outlasts_its_descriptor():
    with Run() as run:
        run.do("page = os.open('scans/one/a', os.O_RDWR)")
        run.do("libc.mmap.restype = ctypes.c_void_p; at = libc.mmap(0, 3, 3, 1, page, 0)")
        run.do("os.close(page)")
        expect_held(BY_A_HELPER)
        run.do("libc.munmap(ctypes.c_void_p(at), 3)")
        wait_for(is_ready)


def test_a_thread_writes_on_after_the_main_one_has_ended():
    with Run() as run:
        run.do(
            "if not os.fork():\n page = open('scans/one/a', 'a')\n"
            " threading.Thread(target=linger).start()\n libc.pthread_exit(0)"
        )
        expect_held(BY_A_HELPER)
        release()
        wait_for(is_ready)


def test_a_descriptor_on_its_way_between_helpers_is_in_no_process():
    with Run() as run:
        run.do("page = os.open('scans/one/a', os.O_WRONLY); ends = socket.socketpair()")
        run.do("socket.send_fds(ends[0], [b'x'], [page]); os.close(page)")
        expect_held('"a" is open for writing by another program')
        run.do("ends[1].close()")
        wait_for(is_ready)


def test_outside_programs_only_delay_a_bundle_by_writing():
    os.mkfifo("scans/one/pipe")
    os.symlink("nowhere", "scans/one/link")
    with open("scans/one/a"), open("scans/one/b", "a") as writer, Run():
        expect_held('"b" is open for writing by another program')
        assert not events("ready")
        writer.close()
        wait_for(is_ready)


def test_a_page_that_cannot_be_read_waits_with_or_without_its_writer():
    denied = 'the inspection was incomplete: "scans/one/a": access is denied'
    with open("scans/one/a", "a") as writer:
        os.chmod("scans/one/a", 0o200)
        with Run(prefix=NOT_AS_ROOT):
            wait_for(lambda: is_ready() or denied in reasons())
            assert not is_ready()
            expect_held(denied)
            writer.close()
            expect_held(denied)
            assert len(events("waiting")) == 1
            os.chmod("scans/one/a", 0o644)
            wait_for(is_ready)


def test_busy_readers_and_short_lived_helpers_disturb_nothing():
    # The first loop's descriptor is a reader of the page and a writer of another file by turns.
    with Run() as run:
        wait_for(is_ready)
        run.do(
            "def churn():\n while True:\n"
            "  os.close(os.open('scans/one/a', os.O_RDONLY))\n"
            "  os.close(os.open('diary', os.O_WRONLY | os.O_CREAT))\n"
            "threading.Thread(target=churn, daemon=True).start()"
        )
        run.do("os.system('for n in $(seq 300); do (cat scans/one/* > /dev/null &); done')")
        time.sleep(3 * QUIET)
        assert is_ready() and events("withdrawn") == []
        children = Path(f"/proc/{run.process.pid}/task/{run.process.pid}/children")
        wait_for(lambda: len(children.read_text().split()) == 1)  # The orphans have been reaped.


def test_descriptors_of_every_other_kind_are_no_gap():
    with Run() as run:
        run.do(
            "import select, tempfile\n"
            "held = [os.pipe(), os.openpty(), socket.socketpair(), select.epoll(), os.eventfd(0),"
            " os.pidfd_open(os.getpid()), os.memfd_create('m'), tempfile.TemporaryFile(dir='.'),"
            " mmap.mmap(-1, 4096), open('/dev/null', 'w'), open('/proc/self/comm', 'w')]"
        )
        time.sleep(2 * QUIET)
        wait_for(is_ready)
        assert not events("withdrawn")


def test_a_helper_that_hides_its_descriptors_holds_every_bundle():
    with Run(prefix=NOT_AS_ROOT) as run:
        wait_for(is_ready)
        run.do("libc.prctl(4, 0)")  # PR_SET_DUMPABLE
        expect_held("can't be inspected: access is denied")
        run.do("libc.prctl(4, 1)")
        wait_for(is_ready)


run_tests(globals())
