#!/usr/bin/env python3
"""The owner's examples of a plain run, with their exact output. They all run at once."""
from cases import ANNOUNCED, expect, run_at_once
from harness import ENDED

PERMIT = {"scans/permit/pages.txt": "a\n", "scans/permit/a": "ink\n"}


def test_a_helper_finishes_the_bundle_after_the_scanner_is_killed():
    expect(
        [],
        "sleep 1; (sleep 1.5; mv spare/b scans/permit/) & kill -9 $$",
        ['waiting permit: "b" is missing', "the scanning program was killed by signal 9"]
        + ANNOUNCED,
        files={**PERMIT, "scans/permit/pages.txt": "a\nb\n", "spare/b": "ink\n"},
        code=3,
    )


def test_a_ready_notice_has_just_the_pages_of_an_untidy_list():
    expect(
        [],
        "sleep 1.5; cat notices/ready/permit",
        [*ANNOUNCED, "front", "plans/site map", "back", ENDED],
        files={
            "scans/permit/pages.txt": "\ufefffront\r\n\r\n./plans/site map\r\n  \nback",
            "scans/permit/front": "ink\n",
            "scans/permit/plans/site map": "ink\n",
            "scans/permit/back": "",
            "scans/permit/unlisted": "x",
        },
    )


def test_the_reasons_follow_the_list():
    expect(
        [],
        "sleep 1; cat notices/waiting/permit; mv spare/list scans/permit/pages.txt; "
        "sleep 1; rm scans/permit/pages.txt; sleep 1",
        [
            'waiting permit: "b" is missing; "plans" isn\'t a regular file',
            '"b" is missing',
            '"plans" isn\'t a regular file',
            "waiting permit: pages.txt lists no pages",
            "waiting permit: there is no pages.txt",
            ENDED,
        ],
        files={
            **PERMIT,
            "scans/permit/pages.txt": "b\na\nplans\n",
            "scans/permit/plans/site": "ink\n",
            "spare/list": "\n",
        },
        code=1,
    )


def test_only_a_visible_folder_has_a_notice_and_only_until_it_is_moved_away():
    expect(
        [],
        "exec 3< scans/permit/a; ln -s permit scans/shortcut; sleep 1.5; mv scans/permit filed; "
        "sleep 1; ls notices/ready; ls notices/waiting",
        [*ANNOUNCED, "withdrawn permit", ENDED],
        files={**PERMIT, "scans/loose": "x", "scans/.staging/pages.txt": "a\n"},
    )


def test_a_removed_lock_file_is_put_back_and_the_notice_stays():
    expect(
        [],
        "sleep 1.5; rm notices/finished-scan.lock; sleep 1; ls notices; ls notices/ready",
        [*ANNOUNCED, "finished-scan.lock", "ready", "waiting", "permit", ENDED],
        files=PERMIT,
    )


def test_notices_inside_the_scans_are_refused():
    expect([], "echo started", [], files=PERMIT, code=2, error="inside", notices="scans/notices")


run_at_once(globals())
