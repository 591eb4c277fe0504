#!/usr/bin/env python3
"""Helpers and checks write as fast as they can, and the other bundles aren't held up."""
import os
import time
from pathlib import Path

from harness import ENDED, QUIET, Run, events, is_ready, make_bundle, run_tests, run_to_end
from harness import wait_for

ROOM = int(Path("/proc/sys/fs/inotify/max_queued_events").read_text())
SCRATCH = "dd if=/dev/zero of=s.tmp bs=64 count=200000 || exit"


def until_ready(name, notices="notices"):
    return f"for i in $(seq 70); do [ -e {notices}/ready/{name} ] && break; sleep 0.1; done"


def settling(name):
    return f"waiting {name}: it has to stay quiet for 200ms"


def checking(name):
    return f"waiting {name}: it is being checked"


def test_four_checks_keep_their_verdicts_and_a_fifth_bundle_its_notice():
    os.rename("scans/one", "scans/0")
    for name in "1234":
        make_bundle(name)
        os.renames(f"scans/{name}", f"spare/{name}")
    check = f"n=${{PWD##*/}}; [ $n = 0 ] && exit; {SCRATCH}; "
    check += until_ready("$((n - 1))", "../../notices")
    run = run_to_end(
        f"{until_ready(0)}; mv spare/* scans/; {until_ready(4)}; sleep 0.5",
        ["--ignore", "*.tmp", "--check", check],
        every="150ms",
    )
    assert (run.returncode, run.stderr) == (0, ""), run
    assert run.stdout.splitlines() == [
        *[settling(0), checking(0), "ready 0"],
        *map(settling, "1234"),
        *map(checking, "1234"),
        *[f"ready {name}" for name in "1234"],
        ENDED,
    ], run


def test_a_file_that_comes_and_goes_after_the_flood_is_still_a_change():
    Path("spare").write_text("x")
    check = f"{SCRATCH}; "
    check += "if mkdir ../../once; then mv ../../spare x; mv x ../../spare; sleep 1; fi"
    run = run_to_end(f"{until_ready('one')}; sleep 0.5", ["--ignore", "*.tmp", "--check", check])
    assert (run.returncode, run.stderr) == (0, ""), run
    twice = [settling("one"), checking("one")] * 2
    assert run.stdout.splitlines() == [*twice, "ready one", ENDED], run


def test_four_helpers_leave_a_finished_bundle_alone():
    for name in "wxyz":
        make_bundle(name)
    with Run() as run:
        wait_for(lambda: len(events("ready")) == 5)
        for _ in range(3):
            write = "dd if=/dev/zero of=scans/$n/a bs=64 count=50000 status=none"
            run.do(f"os.system('for n in w x y z; do {write} & done; wait')")
            time.sleep(QUIET / 2)
        wait_for(lambda: all(map(is_ready, "wxyz")))
        assert is_ready() and not events("withdrawn one")


def test_floods_that_give_the_program_no_turn_spare_other_bundles_and_hide_no_writer():
    for name in ["w", "x", "y", "z", "two"]:
        make_bundle(name)
    with Run() as run:
        wait_for(lambda: len(events("ready")) == 6)
        with run.stopped():
            run.do(
                "pages = [os.open(f'scans/{n}/{p}', os.O_WRONLY) for n in 'wxyz' for p in 'ab']\n"
                f"for turn in range(8 * {ROOM}): os.pwrite(pages[turn % 8], b'x', 0)\n"
                "os.close(os.open('scans/two/a', os.O_RDWR))"
            )
        wait_for(lambda: len(events("ready two")) == 2)
        assert is_ready() and not events("withdrawn one")


def test_among_a_thousand_bundles_a_check_only_ever_costs_its_own():
    names = [f"{number:03}" for number in range(999)]
    for name in names:
        make_bundle(name)

    # These would share a queue if they were simply dealt out. The last has two scratch files, whose
    # events Linux can't merge.
    steady, wild = names[100:160:17], names[500]
    for name in steady:
        Path("scans", name, "script").write_text(SCRATCH)
    Path("scans", wild, "script").write_text(
        "mkdir ../../once || exit 0\n"
        "touch ../../begun; until test -e ../../go; do sleep 0.01; done\n"
        f"for n in $(seq {ROOM}); do echo >> s.tmp; echo >> t.tmp; done; touch ../../ended"
    )
    options = ["--ignore", "*.tmp", "--check", "test ! -e script || . ./script"]
    with open("errors", "w") as errors, Run(options, stderr=errors) as run:
        wait_for(Path("begun").exists, 60)
        wait_for(lambda: all(map(is_ready, steady)))
        assert Path("errors").read_text() == ""
        with run.stopped():
            Path("go").touch()
            wait_for(Path("ended").exists, 60)
        run.end_scanner()
        assert run.process.wait(60) == 0
    settled = [line for line in events("waiting") if "quiet" in line]
    assert settled[1000:] == [f"waiting {wild}: it has to stay quiet for 400ms"]
    assert Path("errors").read_text().count("Linux dropped events") == 1


run_tests(globals())
