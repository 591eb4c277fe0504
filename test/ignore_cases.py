#!/usr/bin/env python3
"""The owner's examples of --ignore, with their exact output. They all run at once."""
from cases import ANNOUNCED, CHECKING, SETTLING, expect, run_at_once
from harness import ENDED

PERMIT = {"scans/permit/pages.txt": "front\n", "scans/permit/front": "ink\n"}
RESTARTED = ["withdrawn permit", *ANNOUNCED]


def test_a_file_is_made_changed_and_removed():
    expect(
        ["--ignore", "Thumbs.db"],
        "sleep 1; echo x > scans/permit/Thumbs.db; sleep 0.5; echo y >> scans/permit/Thumbs.db; "
        "sleep 0.5; rm scans/permit/Thumbs.db; sleep 1",
        [*ANNOUNCED, ENDED],
        files=PERMIT,
    )


def test_files_are_held_open():
    expect(
        ["--ignore", "Thumbs.db", "--ignore", ".~lock.*#"],
        "exec 3> 'scans/permit/plans/.~lock.site#' 4> scans/permit/Thumbs.db; sleep 2",
        [*ANNOUNCED, ENDED],
        files={
            **PERMIT,
            "scans/permit/pages.txt": "front\nplans/site\n",
            "scans/permit/plans/site": "ink\n",
        },
    )


def test_a_folder_is_filled_and_removed():
    expect(
        ["--ignore", "*thumbnails"],
        "sleep 1; mkdir -p scans/permit/.thumbnails/large; "
        "for n in 1 2 3; do echo x > scans/permit/.thumbnails/large/$n.png; sleep 0.3; done; "
        "rm -r scans/permit/.thumbnails; sleep 1",
        [*ANNOUNCED, ENDED],
        files=PERMIT,
    )


def test_names_that_nearly_match_are_changes():
    expect(
        ["--ignore", "Thumbs.db", "--ignore", "note?"],
        "for n in thumbs.db Thumbs.db.old note1; do sleep 1.2; mv spare/$n scans/permit/; done; "
        "sleep 1.5",
        [*ANNOUNCED, *RESTARTED * 3, ENDED],
        files={**PERMIT, "spare/thumbs.db": "x", "spare/Thumbs.db.old": "x", "spare/note1": "x"},
    )


def test_a_rename_to_or_from_an_ordinary_name_is_a_change():
    expect(
        ["--ignore", "*.tmp"],
        "cd scans/permit; sleep 1; mv one.tmp two.tmp; sleep 1; mv two.tmp remarks; "
        "sleep 1.2; mv remarks three.tmp; sleep 1.5",
        [*ANNOUNCED, *RESTARTED * 2, ENDED],
        files={**PERMIT, "scans/permit/one.tmp": "x"},
    )


def test_a_listed_page_counts_though_a_pattern_matches_it():
    expect(
        ["--ignore", "*.tmp"],
        "sleep 1; mv spare/first scans/permit/b.tmp; sleep 1.5; mv spare/other scans/permit/c.tmp; "
        "sleep 1; mv spare/second scans/permit/b.tmp; sleep 1.5",
        ['waiting permit: "b.tmp" is missing', *ANNOUNCED, *RESTARTED, ENDED],
        files={
            "scans/permit/pages.txt": "a\nb.tmp\n",
            "scans/permit/a": "ink\n",
            "spare/first": "ink\n",
            "spare/other": "x",
            "spare/second": "approved\n",
        },
    )


def test_touch_m_on_the_folder_of_a_bundle_is_a_change_but_a_plain_touch_is_not():
    for touch, lines in [("touch", []), ("touch -m", RESTARTED)]:
        expect(
            ["--ignore", "Thumbs.db"],
            f"sleep 1.2; {touch} scans/permit; sleep 1.5",
            [*ANNOUNCED, *lines, ENDED],
            files=PERMIT,
        )


def test_a_check_keeps_a_scratch_file():
    expect(
        ["--ignore", "*.tmp", "--check", "cp front scratch.tmp && echo checked >> ../../runs"],
        "sleep 1.5; echo x > scans/permit/view.tmp; sleep 1; cat runs",
        [SETTLING, CHECKING, "ready permit", "checked", ENDED],
        files=PERMIT,
    )


def test_the_name_of_a_bundle_is_not_matched():
    expect(
        ["--ignore", "*.tmp"],
        "sleep 1.2; mv spare/remarks scans/old.tmp/; sleep 1.5",
        [line.replace("permit", "old.tmp") for line in [*ANNOUNCED, *RESTARTED, ENDED]],
        files={
            "scans/old.tmp/pages.txt": "front\n",
            "scans/old.tmp/front": "ink\n",
            "spare/remarks": "x",
        },
    )


def test_a_pattern_with_a_slash_is_refused():
    options = ["--ignore", "plans/Thumbs.db"]
    expect(options, "echo started", [], files=PERMIT, code=2, error="--ignore")


run_at_once(globals())
