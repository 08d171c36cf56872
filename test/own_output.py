#!/usr/bin/env python3
"""Sends the differ's output and its messages to its own queue."""
import itertools
import os
import socket
import subprocess
from contextlib import suppress
from pathlib import Path

from harness import PROGRAM, create, manifest, report, run_tests

QUEUE = Path("queue")


def run(arguments, setup=""):
    """Runs `diff` from a shell, and stops it if it's filling the disk."""
    command = ["sh", "-c", f'{setup} exec "$0" diff --index store {arguments}', PROGRAM]
    differ = subprocess.Popen(command, stdout=subprocess.PIPE, stderr=subprocess.PIPE, text=True)
    while QUEUE.stat().st_size < 100_000:
        with suppress(subprocess.TimeoutExpired):
            printed, said = differ.communicate(timeout=0.05)
            return differ.returncode, printed, said
    differ.kill()
    raise AssertionError(f"{setup} {arguments}: the queue kept growing")


def test_the_differ_does_not_refuse_its_own_messages():
    for text, redirect in [("bad\n", "2>> queue"), (manifest([1]), ">> queue 2>&1")]:
        QUEUE.write_text(text)
        assert run(f"queue {redirect}") == (2, "", ""), redirect
        line, reason = QUEUE.read_text().splitlines(keepends=True)
        assert line == text and reason.startswith("layerdiff: the queue is also standard "), reason


def test_a_run_is_refused_exactly_when_an_output_is_the_queue():
    text = "\n" + manifest([1]) + "bad\n"
    inputs = [
        ("", "queue"),
        ("", "--summary hard"),
        ("", "soft"),
        ("", "< queue"),
        ("", "<> queue"),
        ("", "/dev/stdin < queue"),
        ("exec < queue; read -r blank;", ""),
    ]
    # Each name is given with whether it leads to the queue. The outputs are opened as descriptor 3.
    names = {"queue": True, "hard": True, "soft": True, '"$odd"': True, "gone": True, "copy": False}
    os.link(QUEUE, "hard")
    os.symlink(QUEUE, "soft")
    os.environb[b"odd"] = b"caf\xe9\n"
    os.link(QUEUE, os.environb[b"odd"])

    for (setup, source), name, outputs in itertools.product(inputs, names, [">&3", "2>&3", ">&3 2>&3"]):
        case = (setup, source, name, outputs)
        QUEUE.write_text(text)
        Path("copy").write_text(text)
        os.link(QUEUE, "gone")
        exit_code, printed, said = run(f"{source} {outputs}", f"{setup} exec 3>> {name}; rm gone;")

        assert QUEUE.read_text().startswith(text), case
        added = QUEUE.read_text().removeprefix(text)
        written = printed + said + added + Path("copy").read_text().removeprefix(text)
        if names[name]:
            assert exit_code == 2 and written == (added if "2>" in outputs else said), (case, written)
            assert written.count("\n") == 1 and "the queue is also standard " in written, (case, written)
        else:
            assert (exit_code, added, written.count("refused:")) == (1, "", 1 + ("--summary" in source)), case
            assert report([1], []) in written, (case, written)


def test_an_output_that_empties_or_overwrites_the_queue_is_refused_too():
    for arguments, left in [("queue > queue", ""), ("queue 1<> queue", "bad\n"), ("<> queue >&0", "bad\n")]:
        QUEUE.write_text("bad\n")
        exit_code, _, said = run(arguments)
        assert (exit_code, said.count("\n"), QUEUE.read_text()) == (2, 1, left), (arguments, said)


def test_a_queue_that_is_not_a_regular_file_may_be_an_output_too():
    for source in ["/dev/null", "< /dev/null"]:
        assert run(f"{source} > /dev/null 2>&1") == (0, "", ""), source

    QUEUE.write_text(manifest([1]))
    assert run("queue <&- 2>&-") == (0, report([1], []), "")

    command = [PROGRAM, "diff", "--index", "store"]
    keyboard, terminal = os.openpty()
    os.write(keyboard, manifest([1]).encode() + b"\x04")
    subprocess.run(command, stdin=terminal, stdout=terminal, stderr=terminal, check=True, timeout=60)

    near, far = socket.socketpair()
    near.sendall(manifest([1]).encode())
    near.shutdown(socket.SHUT_WR)
    subprocess.run(command, stdin=far, stdout=far, stderr=far, check=True, timeout=60)
    assert near.recv(4096).decode() == report([1], [])


create("store", [1])
QUEUE.touch()
run_tests(globals())
