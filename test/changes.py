#!/usr/bin/env python3
"""A bundle that's already ready is touched, renamed or changed."""
import os
import shutil
import time

from harness import QUIET, Run, events, expect_held, is_ready, make_bundle, run_tests, wait_for


def test_a_brief_writer_that_leaves_no_trace_withdraws_the_notice():
    with Run() as run:
        wait_for(is_ready)
        run.do("os.close(os.open('scans/one/a', os.O_RDWR))")
        wait_for(lambda: events("withdrawn"))
        wait_for(is_ready)


def test_a_brief_writer_that_uses_a_name_outside_the_bundle_withdraws_the_notice():
    os.link("scans/one/a", "elsewhere")
    with Run() as run:
        wait_for(is_ready)
        with run.stopped():
            run.do("os.close(os.open('elsewhere', os.O_RDWR))")
        wait_for(lambda: events("withdrawn"))
        wait_for(is_ready)


def test_a_ready_bundle_stays_ready_under_a_new_name():
    with Run() as run:
        wait_for(is_ready)
        run.do("os.rename('scans/one', 'scans/two')")
        wait_for(lambda: is_ready("two"))
        time.sleep(QUIET)
        assert not is_ready("one") and events("withdrawn") == ["withdrawn one"]


def test_a_touch_just_before_or_after_a_rename_restarts_the_quiet_period():
    touch = "os.close(os.open('scans/{}/a', os.O_RDWR))"
    with Run() as run:
        for old, new, steps in [("one", "two", "{0}; {1}"), ("two", "three", "{1}; {2}")]:
            wait_for(lambda: is_ready(old))
            rename = f"os.rename('scans/{old}', 'scans/{new}')"
            with run.stopped():
                touched_at = time.monotonic()
                run.do(steps.format(touch.format(old), rename, touch.format(new)))
            wait_for(lambda: is_ready(new))
            assert time.monotonic() - touched_at >= QUIET


def test_a_ready_bundle_keeps_its_quiet_time_when_it_swaps_names_with_a_written_one():
    make_bundle("two")
    with Run() as run:
        wait_for(lambda: is_ready("one") and is_ready("two"))
        with run.stopped():
            run.do("os.close(os.open('scans/one/a', os.O_RDWR))")
            run.do("assert libc.renameat2(-100, b'scans/one', -100, b'scans/two', 2) == 0")
        wait_for(lambda: events("withdrawn two"))
        wait_for(lambda: is_ready("two"))
        assert is_ready("one") and events("withdrawn two") == ["withdrawn two"]


def test_a_bundle_that_is_made_again_is_watched_again():
    # The new folder usually gets the old one's inode.
    with Run() as run:
        wait_for(is_ready)
        with run.stopped():
            shutil.rmtree("scans/one")
            make_bundle("one")
        wait_for(lambda: events("withdrawn"))
        wait_for(is_ready)
        run.do("os.close(os.open('scans/one/a', os.O_RDWR))")
        wait_for(lambda: len(events("withdrawn")) == 2)


def test_a_change_after_the_software_has_ended_withdraws_the_notice():
    with Run(["--keep-watching"]) as run:
        run.end_scanner()
        wait_for(lambda: is_ready() and events("the scanning program exited"))
        os.remove("scans/one/b")
        expect_held('"b" is missing')
        assert events("withdrawn") == ["withdrawn one"]


run_tests(globals())
