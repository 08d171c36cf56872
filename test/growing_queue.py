#!/usr/bin/env python3
"""Changes a queue's file while the differ is working through it."""
import subprocess
from pathlib import Path

from harness import PROGRAM, create, manifest, report

QUEUE = Path("queue")

# The ways that a shell can give the differ a file.
NAMED = 'exec "$0" diff --index store queue'
REDIRECTED = 'exec "$0" diff --index store < queue'


def append(text):
    with QUEUE.open("a") as file:
        file.write(text)


def test_a_manifest_that_is_appended_after_the_first_report_gets_one():
    late = manifest([2]).replace("web", "late")
    for command in [NAMED, REDIRECTED]:
        QUEUE.write_text(manifest([1]) * 5000)
        differ = subprocess.Popen(["sh", "-c", command, PROGRAM], stdout=subprocess.PIPE, text=True)
        got = differ.stdout.readline()  # The rest won't fit in the pipe, so the differ waits.
        append(late)
        got += differ.stdout.read()
        assert (differ.wait(), got.count("stack ")) == (0, 5001), (command, got.count("stack "))
        assert got == report([1], []) * 5000 + report([], [2]).replace("web", "late")


create("store", [1])
test_a_manifest_that_is_appended_after_the_first_report_gets_one()
