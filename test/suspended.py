#!/usr/bin/env python3
"""Suspends a differ as a terminal does, by a signal to its process group, and changes the index."""
import fcntl
import itertools
import os
import signal
import subprocess
import time
from concurrent.futures import ThreadPoolExecutor
from contextlib import contextmanager

from harness import PROGRAM, Differ, create, index_process, is_waiting_for_lock, lines, manifest
from harness import report, run_tests, summary, wait_for


def start_job(folder, options=()):
    return Differ(folder, options=options, preexec_fn=os.setpgrp)


@contextmanager
def suspended(differ, by=signal.SIGTSTP):
    os.killpg(differ.process.pid, by)
    assert os.WIFSTOPPED(os.waitpid(differ.process.pid, os.WUNTRACED)[1])
    try:
        yield
    finally:
        os.killpg(differ.process.pid, signal.SIGCONT)


def change(command, folder, numbers, *options):
    arguments = [PROGRAM, command, "--into", folder, *options]
    subprocess.run(arguments, input=lines(numbers), text=True, stdout=subprocess.DEVNULL, check=True, timeout=20)


def test_adds_go_through_while_a_busy_differ_is_suspended():
    create("busy", [0])
    differ, added, is_busy = start_job("busy"), range(1, 101), True

    def feed():
        while is_busy:
            differ.process.stdin.write(manifest([0]) * 100)
        differ.send(added)
        differ.end_queue()

    with ThreadPoolExecutor(2) as pool:
        pool.submit(feed)
        printed = pool.submit(differ.process.stdout.read)
        try:
            for layer in added:
                time.sleep(0.01)
                with suspended(differ):
                    change("add", "busy", [layer])
        finally:
            is_busy = False

    assert printed.result().replace(report([0], []), "") == report(added, [])
    assert differ.process.wait() == 0


def is_at_rest(process):
    return all(stat.read_text().rpartition(")")[2].split()[0] in "ST" for stat in process.glob("task/*/stat"))


def test_no_suspension_during_any_lookup_holds_up_or_hides_any_change():
    layers = [1, 2, 3, 4]
    signals = [signal.SIGTSTP, signal.SIGTTIN, signal.SIGTTOU]
    for by, moment in itertools.product(signals, ["start", "report", "restart", "summary"]):
        folder = f"{by.name}-{moment}"
        create(folder, [1, 2])
        if moment != "start":
            differ = start_job(folder, ["--summary"])
            differ.send(layers)
            differ.expect(report([1, 2], [3, 4]))

        # While the file is locked, a lookup waits for it with the folder's lock in hand.
        with open(f"{folder}/digests") as file:
            fcntl.flock(file, fcntl.LOCK_EX)
            if moment == "start":
                differ = start_job(folder, ["--summary"])
            if moment == "restart":
                dead = index_process(differ.process)
                os.kill(int(dead.name), signal.SIGKILL)
                wait_for(lambda: index_process(differ.process) != dead)
            if moment == "summary":
                differ.end_queue()
            else:
                differ.send(layers)
            wait_for(lambda: (process := index_process(differ.process)) and is_waiting_for_lock(process))

            with suspended(differ, by):
                wait_for(lambda: is_at_rest(index_process(differ.process)))  # The signal has reached it.
                fcntl.flock(file, fcntl.LOCK_UN)
                change("mark", folder, [])
                change("add", folder, [3])
                change("remove", folder, [2])
                change("replace", folder, [1, 2, 4], "--since", "1")

        if moment != "summary":
            differ.expect(report([1, 3, 4], [2]))
        differ.finish(0, summary(1 if moment in ["start", "summary"] else 2, [2]))


run_tests(globals())
