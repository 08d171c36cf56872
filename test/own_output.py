#!/usr/bin/env python3
"""Sends the differ's output and its messages to its own queue."""
import subprocess
from contextlib import suppress
from pathlib import Path

from harness import PROGRAM, create, manifest

QUEUE = Path("queue")


def run(arguments):
    """Runs `diff` from a shell, and stops it if it's filling the disk."""
    command = ["sh", "-c", f'exec "$0" diff --index store {arguments}', PROGRAM]
    differ = subprocess.Popen(command, stdout=subprocess.PIPE, stderr=subprocess.PIPE, text=True)
    while QUEUE.stat().st_size < 100_000:
        with suppress(subprocess.TimeoutExpired):
            printed, said = differ.communicate(timeout=0.05)
            return differ.returncode, printed, said
    differ.kill()
    raise AssertionError(f"{arguments}: the queue kept growing")


def test_the_differ_does_not_refuse_its_own_messages():
    for text, redirect in [("bad\n", "2>> queue"), (manifest([1]), ">> queue 2>&1")]:
        QUEUE.write_text(text)
        assert run(f"queue {redirect}") == (2, "", ""), redirect
        line, reason = QUEUE.read_text().splitlines(keepends=True)
        assert line == text and reason.startswith("layerdiff: the queue is also standard "), reason


create("store", [1])
test_the_differ_does_not_refuse_its_own_messages()
