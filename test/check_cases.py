#!/usr/bin/env python3
"""The owner's examples of --check, with their exact output. They all run at once."""
from cases import CHECKING, SETTLING, expect, run_at_once
from harness import ENDED

APPROVED = {"scans/permit/pages.txt": "a\n", "scans/permit/a": "ink\napproved\n"}
UNAPPROVED = {**APPROVED, "scans/permit/a": "ink\n"}
FAILED = "waiting permit: the check failed: "


def test_the_run_waits_for_a_pass():
    expect(
        ["--check", "echo looking; echo still looking >&2; cat; sleep 3; grep -q approved a"],
        "sleep 1.5",
        [SETTLING, CHECKING, ENDED, "ready permit"],
        files=APPROVED,
    )


def test_a_mended_bundle_is_checked_again():
    check = "echo looking at a; sleep 0.5; "
    check += "grep -q approved a || { printf '  a has no approval mark \\n\\n' >&2; exit 1; }"
    expect(
        ["--check", check],
        "sleep 2.5; mv scans/.whole scans/permit/a; sleep 2.5",
        [SETTLING, CHECKING, FAILED + "a has no approval mark"]
        + [SETTLING, CHECKING, "ready permit", ENDED],
        files={**APPROVED, "scans/permit/a": "in", "scans/.whole": "ink\napproved\n"},
    )


def test_a_failed_check_is_not_repeated():
    expect(
        ["--check", "echo ran >> ../../runs; sleep 0.5; exit 3"],
        "sleep 3; test $(wc -l < runs) = 1",
        [SETTLING, CHECKING, FAILED + "it exited with code 3", ENDED],
        files=APPROVED,
        code=1,
    )


def test_a_slow_check_is_killed_with_its_group():
    expect(
        ["--check", "echo working; (sleep 2; touch ../../late) & sleep 8", "--check-limit", "1s"],
        "sleep 4; test ! -e late",
        [SETTLING, CHECKING, FAILED + "it took longer than 1s", ENDED],
        files=APPROVED,
        code=1,
    )


def test_a_check_that_is_killed_has_failed():
    expect(
        ["--check", "echo looking; sleep 0.5; kill -9 $$"],
        "sleep 2.5",
        [SETTLING, CHECKING, FAILED + "it was killed by signal 9", ENDED],
        files=UNAPPROVED,
        code=1,
    )


def test_a_change_during_the_check_discards_its_pass():
    expect(
        ["--check", "grep -q approved a; found=$?; sleep 2.5; exit $found"],
        "sleep 1.5; mv scans/.half scans/permit/a; sleep 4.5",
        [SETTLING, CHECKING, SETTLING, CHECKING, FAILED + "it exited with code 1", ENDED],
        files={**APPROVED, "scans/.half": "in"},
        code=1,
    )


def test_a_rename_keeps_the_check_and_its_verdict():
    expect(
        ["--check", "mkdir ../../once && sleep 2.5 && grep -q approved a"],
        "sleep 1.5; mv scans/permit scans/permit-17; "
        "sleep 3; mv scans/permit-17 scans/permit-18; sleep 1.5",
        [SETTLING, CHECKING, "waiting permit-17: it is being checked", "ready permit-17"]
        + ["withdrawn permit-17", "ready permit-18", ENDED],
        files=APPROVED,
    )


def test_an_unfinished_bundle_is_not_checked():
    expect(
        ["--check", "touch ../../ran"],
        "sleep 2; test ! -e ran",
        ['waiting permit: "b" is missing', ENDED],
        files={**APPROVED, "scans/permit/pages.txt": "a\nb\n"},
        code=1,
    )


def test_a_blank_command_is_refused():
    expect(["--check", " "], "echo started", [], files=APPROVED, code=2, error="--check")


def test_a_second_check_is_refused():
    options = ["--check", "grep -q approved a", "--check", "test -s a"]
    expect(options, "echo started", [], files=UNAPPROVED, code=2, error="--check")


def test_the_scanning_program_may_have_a_check_of_its_own():
    expect(
        ["--check", "grep -q approved a"],
        'sleep 2; echo "$1 $2"',
        [SETTLING, CHECKING, FAILED + "it exited with code 1", "--check colour", ENDED],
        files=UNAPPROVED,
        code=1,
        arguments=["scanner", "--check", "colour"],
    )


run_at_once(globals())
