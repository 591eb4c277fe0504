#!/usr/bin/env python3
"""A bundle's own pages.txt may have 1,048,576 bytes, and no more."""
import os
from pathlib import Path

from harness import Run, events, is_ready, make_bundle, reasons, run_tests, wait_for

LIMIT = 1_048_576
TOO_LARGE = "the inspection was incomplete: pages.txt is larger than 1048576 bytes"
SETTLING = "it has to stay quiet for 400ms"


def save_list(size, name="one"):
    """Lists the page "a", and then blank lines."""
    Path("new-list").write_text("a".ljust(size, "\n"))
    os.rename("new-list", f"scans/{name}/pages.txt")


def finish(run):
    run.end_scanner()
    return run.process.wait(30)


def test_a_list_at_the_limit_is_used():
    save_list(LIMIT)
    with Run() as run:
        assert finish(run) == 0
    assert events(("waiting", "ready")) == [f"waiting one: {SETTLING}", "ready one"]


def test_one_more_blank_line_is_too_many():
    save_list(LIMIT + 1)
    with Run() as run:
        assert finish(run) == 1
    assert events(("waiting", "ready")) == [f"waiting one: {TOO_LARGE}"]


def test_a_huge_list_takes_no_memory_and_disturbs_no_other_bundle():
    make_bundle(".odd")
    os.truncate("scans/.odd/pages.txt", 50_000_000)
    with Run() as run:
        wait_for(is_ready)
        os.rename("scans/.odd", "scans/odd")
        wait_for(lambda: reasons("odd"))
        status = Path(f"/proc/{run.process.pid}/status").read_text()
        peak_kilobytes = int(status.split("VmHWM:")[1].split()[0])
        assert peak_kilobytes < 40_000, peak_kilobytes
        assert finish(run) == 1
    assert reasons("odd") == f"{TOO_LARGE}\n" and is_ready() and not events("withdrawn")


def test_a_ready_bundle_waits_for_as_long_as_its_list_is_too_long():
    with Run() as run:
        wait_for(is_ready)
        save_list(2_000_000)
        wait_for(lambda: reasons() == f"{TOO_LARGE}\n")
        assert not is_ready()
        save_list(2)
        assert finish(run) == 0
    assert events(("waiting", "ready"))[-2:] == [f"waiting one: {SETTLING}", "ready one"]


def test_other_files_have_no_limit():
    os.mkdir("scans/one/text")
    Path("scans/one/pages.txt").write_text("a\ntext/pages.txt\n")
    for page in ["a", "text/pages.txt"]:
        with open(f"scans/one/{page}", "w") as file:
            file.truncate(50_000_000)
    with Run() as run:
        assert finish(run) == 0 and is_ready()


run_tests(globals())
