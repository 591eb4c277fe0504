#!/usr/bin/env python3
"""What runs leave in the notices folder, and what the next one makes of it."""
import os
from pathlib import Path

from harness import Run, events, is_ready, run_tests, run_to_end, wait_for


def test_the_next_start_accepts_a_folder_that_was_emptied_during_a_run():
    for removed in ["notices/*", "notices", "notices/finished-scan.lock"]:
        with Run() as run:
            wait_for(is_ready)
            with run.stopped():
                run.do(f"os.system('rm -r {removed}; touch scans/one/a')")
            wait_for(lambda: len(events("ready")) == 2)
            second = run_to_end("true")
            assert second.returncode == 2 and "another finished-scan" in second.stderr, second
            run.end_scanner()
            assert run.process.wait(30) == 0 and is_ready()
        os.remove("scans/one/b")
        later = run_to_end("true")
        assert later.returncode == 1 and not is_ready(), later
        assert later.stdout.startswith("withdrawn one\n") and later.stderr == "", later
        Path("scans/one/b").write_text("ink")
        os.system("rm done-*")


def test_a_folder_that_no_run_has_used_is_left_alone():
    os.makedirs("notices/ready")
    for files in [[], ["todo.txt"]]:
        for name in files:
            Path("notices/ready", name).write_text("call the surveyor\n")
        refused = run_to_end("echo started")
        assert (refused.returncode, refused.stdout) == (2, "") and "other files" in refused.stderr
        assert os.listdir("notices") == ["ready"] and os.listdir("notices/ready") == files


run_tests(globals())
