#!/usr/bin/env python3
"""Suspends a differ as a terminal does, by a signal to its process group, and changes the index."""
import os
import signal
import subprocess
import time
from concurrent.futures import ThreadPoolExecutor
from contextlib import contextmanager

from harness import PROGRAM, Differ, create, lines, manifest, report


def start_job(folder, options=()):
    return Differ(folder, options=options, preexec_fn=os.setpgrp)


@contextmanager
def suspended(differ, by=signal.SIGTSTP):
    os.killpg(differ.process.pid, by)
    assert os.WIFSTOPPED(os.waitpid(differ.process.pid, os.WUNTRACED)[1])
    try:
        yield
    finally:
        os.killpg(differ.process.pid, signal.SIGCONT)


def change(command, folder, numbers, *options):
    arguments = [PROGRAM, command, "--into", folder, *options]
    subprocess.run(arguments, input=lines(numbers), text=True, stdout=subprocess.DEVNULL, check=True, timeout=20)


def test_adds_go_through_while_a_busy_differ_is_suspended():
    create("busy", [0])
    differ, added, is_busy = start_job("busy"), range(1, 101), True

    def feed():
        while is_busy:
            differ.process.stdin.write(manifest([0]) * 100)
        differ.send(added)
        differ.end_queue()

    with ThreadPoolExecutor(2) as pool:
        pool.submit(feed)
        printed = pool.submit(differ.process.stdout.read)
        try:
            for layer in added:
                time.sleep(0.01)
                with suspended(differ):
                    change("add", "busy", [layer])
        finally:
            is_busy = False

    assert printed.result().replace(report([0], []), "") == report(added, [])
    assert differ.process.wait() == 0


test_adds_go_through_while_a_busy_differ_is_suspended()
