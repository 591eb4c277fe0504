#!/usr/bin/env python3
"""The owner's examples of --check, with their exact output. They all run at once."""
import os
import subprocess
import tempfile
from concurrent.futures import ThreadPoolExecutor
from pathlib import Path

APPROVED = {"permit/pages.txt": "a\n", "permit/a": "ink\napproved\n"}
SETTLING = "waiting permit: it has to stay quiet for 200ms"
CHECKING = "waiting permit: it is being checked"
FAILED = "waiting permit: the check failed: "
ENDED = "the scanning program exited with code 0"


def expect(check, scanner, code, lines, files=APPROVED, options=(), error="", arguments=()):
    top = tempfile.mkdtemp(dir=".")
    for name, text in files.items():
        Path(top, "scans", name).parent.mkdir(parents=True, exist_ok=True)
        Path(top, "scans", name).write_text(text)
    command = [os.environ["PROGRAM"], "--scans", "scans", "--notices", "notices"]
    command += ["--quiet", "200ms", "--every", "50ms", "--check", check, *options]
    command += ["sh", "-c", scanner, *arguments]
    run = subprocess.run(command, cwd=top, input="", capture_output=True, text=True, timeout=60)
    assert (run.returncode, run.stdout.splitlines()) == (code, lines), run
    assert error in run.stderr if error else run.stderr == "", run


def test_the_run_waits_for_a_pass():
    check = "echo looking; echo still looking >&2; cat; sleep 3; grep -q approved a"
    expect(check, "sleep 1.5", 0, [SETTLING, CHECKING, ENDED, "ready permit"])


def test_a_mended_bundle_is_checked_again():
    expect(
        "echo looking at a; sleep 0.5; "
        "grep -q approved a || { printf '  a has no approval mark \\n\\n' >&2; exit 1; }",
        "sleep 2.5; mv scans/.whole scans/permit/a; sleep 2.5",
        0,
        [SETTLING, CHECKING, FAILED + "a has no approval mark"]
        + [SETTLING, CHECKING, "ready permit", ENDED],
        files={**APPROVED, "permit/a": "in", ".whole": "ink\napproved\n"},
    )


def test_a_failed_check_is_not_repeated():
    expect(
        "echo ran >> ../../runs; sleep 0.5; exit 3",
        "sleep 3; test $(wc -l < runs) = 1",
        1,
        [SETTLING, CHECKING, FAILED + "it exited with code 3", ENDED],
    )


def test_a_slow_check_is_killed_with_its_group():
    expect(
        "echo working; (sleep 2; touch ../../late) & sleep 8",
        "sleep 4; test ! -e late",
        1,
        [SETTLING, CHECKING, FAILED + "it took longer than 1s", ENDED],
        options=["--check-limit", "1s"],
    )


def test_a_change_during_the_check_discards_its_pass():
    expect(
        "grep -q approved a; found=$?; sleep 2.5; exit $found",
        "sleep 1.5; mv scans/.half scans/permit/a; sleep 4.5",
        1,
        [SETTLING, CHECKING, SETTLING, CHECKING, FAILED + "it exited with code 1", ENDED],
        files={**APPROVED, ".half": "in"},
    )


def test_a_rename_keeps_the_check_and_its_verdict():
    expect(
        "mkdir ../../once && sleep 2.5 && grep -q approved a",
        "sleep 1.5; mv scans/permit scans/permit-17; "
        "sleep 3; mv scans/permit-17 scans/permit-18; sleep 1.5",
        0,
        [SETTLING, CHECKING, "waiting permit-17: it is being checked", "ready permit-17"]
        + ["withdrawn permit-17", "ready permit-18", ENDED],
    )


def test_an_unfinished_bundle_is_not_checked():
    expect(
        "touch ../../ran",
        "sleep 2; test ! -e ran",
        1,
        ['waiting permit: "b" is missing', ENDED],
        files={**APPROVED, "permit/pages.txt": "a\nb\n"},
    )


def test_a_blank_command_is_refused():
    expect(" ", "echo started", 2, [], error="--check")


def test_a_second_check_is_refused():
    expect(
        "grep -q approved a",
        "echo started",
        2,
        [],
        files={**APPROVED, "permit/a": "ink\n"},
        options=["--check", "test -s a"],
        error="--check",
    )


def test_the_scanning_program_may_have_a_check_of_its_own():
    expect(
        "grep -q approved a",
        'sleep 2; echo "$1 $2"',
        1,
        [SETTLING, CHECKING, FAILED + "it exited with code 1", "--check colour", ENDED],
        files={**APPROVED, "permit/a": "ink\n"},
        arguments=["scanner", "--check", "colour"],
    )


tests = [test for name, test in globals().items() if name.startswith("test_")]
with ThreadPoolExecutor(len(tests)) as pool:
    for running in [pool.submit(test) for test in tests]:
        running.result()
