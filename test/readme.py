#!/usr/bin/env python3
"""The examples in README.md run as they're shown."""
import os
import subprocess
from pathlib import Path

from harness import is_ready, make_bundle, reasons, run_tests

PARAGRAPHS = (Path(__file__).resolve().parent.parent / "README.md").read_text().split("\n\n")
FIRST, IGNORING, CHECKING = [text for text in PARAGRAPHS if "    out/finished-scan " in text]


def run_example(example):
    if not os.path.exists("out"):
        os.mkdir("out")
        os.symlink(os.environ["PROGRAM"], "out/finished-scan")
    with open("log", "w") as log:
        return subprocess.run(["sh", "-c", example], input=b"", stdout=log, timeout=60).returncode


def test_each_example_announces_the_permit():
    os.rename("scans", "unused")
    for example in [FIRST, IGNORING, CHECKING]:
        assert run_example(example) == 0
        assert Path("notices/ready/permit-17").read_text() == "front.txt\n"


def test_the_sample_check_reads_an_untidy_list_as_the_program_does():
    pages = ["front", "./ site map", "back"]
    for name in ["good", *pages]:  # Each of the others is named after its page that has no mark.
        make_bundle(name, pages)
        untidy = "\ufefffront\r\n\r\n./ site map\r\n  \n\t\u00a0\nback"
        Path("scans", name, "pages.txt").write_bytes(untidy.encode())
        for page in set(pages) - {name}:
            Path("scans", name, page).write_text("approved\n")
    assert run_example(CHECKING) == 1 and is_ready("good")
    for page in pages:
        assert reasons(page) == f"the check failed: {page} has no approval mark\n"


run_tests(globals())
