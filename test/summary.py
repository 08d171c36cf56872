#!/usr/bin/env python3
"""Changes the index, the queue and the output under a differ that's going to print a summary."""
import os
import subprocess
from pathlib import Path

from harness import PROGRAM, Differ, add, create, digest, manifest, mark, remove, replace, report
from harness import run_tests, summary, unknown_report, unknown_summary


def start(folder, stored):
    create(folder, stored)
    return Differ(folder, stderr=subprocess.PIPE, options=["--summary"])


def test_the_summary_goes_by_the_store_as_it_is_when_the_queue_ends():
    def add_and_remove(folder):
        add(folder, [2])
        remove(folder, [1])

    def replace_index(folder):
        replace(folder, mark(folder), [2, 4])

    for change in [add_and_remove, replace_index]:
        folder = change.__name__
        differ = start(folder, [1, 4])
        differ.send([1, 2, 3, 4])
        differ.expect(report([1, 4], [2, 3]))
        change(folder)
        assert differ.finish(0, summary(1, [1, 3])) == ""


def test_a_layer_keeps_the_size_that_it_had_while_it_was_shared():
    differ = start("resized", [9])
    differ.send([9])
    differ.expect(report([9], []))

    remove("resized", [9])
    differ.process.stdin.write(manifest([5, 9]).replace('"size": 9', '"size": 1'))
    differ.process.stdin.flush()
    differ.expect(f"stack web\n  missing {digest(5)} 5\n  missing {digest(9)} 1\n  bytes to copy: 6\n")
    differ.finish(0, summary(2, [9, 5]))


def test_the_layers_of_an_unknown_stack_are_asked_about_again():
    differ = start("mended", [1])
    differ.send([])
    differ.expect(report([], []))

    os.rename("mended/digests", "away")
    differ.send([3, 1])
    differ.expect(unknown_report([3, 1]))

    os.rename("away", "mended/digests")
    differ.send([2])
    differ.expect(report([], [2]))
    differ.finish(1, summary(3, [3, 2]))


def test_a_summary_that_the_index_cannot_answer_for_is_unknown():
    for folder, spoil in [("lost", Path.unlink), ("damaged", lambda file: file.write_text("junk\n"))]:
        differ = start(folder, [1])
        differ.send([2, 1])
        differ.expect(report([1], [2]))
        spoil(Path(folder, "digests"))
        logged = differ.finish(1, unknown_summary(1, [2, 1]))
        assert logged.startswith("layerdiff: the summary is unknown: ") and logged.count("\n") == 1, logged


def test_a_summary_of_no_layers_needs_no_index():
    differ = start("unneeded", [1])
    differ.send([])
    differ.expect(report([], []))
    os.remove("unneeded/digests")
    assert differ.finish(0, summary(1, [])) == ""


def test_a_summary_that_cannot_be_written_fails_the_run():
    differ = start("unread", [1])
    differ.send([2])
    differ.expect(report([], [2]))
    differ.process.stdout.close()
    differ.end_queue()
    assert differ.process.wait(timeout=60) == 2


def run_while_queue_changes(change):
    """Returns the exit code and the output."""
    Path("queue").write_text(manifest([2]) * 5000)
    command = [PROGRAM, "diff", "--index", "store", "--summary", "queue"]
    differ = subprocess.Popen(command, stdout=subprocess.PIPE, text=True)
    got = differ.stdout.readline()  # The rest won't fit in the pipe, so the differ waits.
    with open("queue", "a") as queue:
        change(queue)
    got += differ.stdout.read()
    return differ.wait(), got


def test_a_queue_that_grows_is_summed_up_whole():
    got = run_while_queue_changes(lambda queue: queue.write(manifest([3])))
    assert got == (0, report([], [2]) * 5000 + report([], [3]) + summary(5001, [2, 3]))


def test_a_queue_that_shrinks_gets_no_summary():
    exit_code, got = run_while_queue_changes(lambda queue: queue.truncate(0))
    assert (exit_code, got) == (2, report([], [2]) * got.count("stack "))


create("store", [1])
run_tests(globals())
