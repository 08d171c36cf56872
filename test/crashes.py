#!/usr/bin/env python3
"""Kills the C index under a running program, at rest and in the middle of its work."""
import fcntl
import os
import shutil
import signal
import subprocess
import time
from contextlib import contextmanager, suppress
from pathlib import Path

from harness import PROGRAM, Differ, add, create, index_process, is_waiting_for_lock, leave_midway
from harness import lines, manifest, mark, remove, replace, report, run_tests, summary
from harness import unknown_report, unknown_summary, wait_for

# The last digest in the file is the one that an unfinished rebuild would call missing.
COUNT = 1_000_000
FIRST, LAST, ABSENT = 1, COUNT, COUNT + 1
STACK = [LAST, ABSENT, FIRST]
RIGHT_REPORT = report(shared=[LAST, FIRST], missing=[ABSENT])


def crash_index(program, when=lambda process: True, by=signal.SIGKILL):
    process = wait_for(lambda: index_process(program))
    wait_for(lambda: when(process))
    os.kill(int(process.name), by)
    wait_for(lambda: index_process(program) != process)


def children(pid):
    return Path(f"/proc/{pid}/task/{pid}/children").read_text().split()


def crash_next_index(program, dead, microseconds):
    """Kills the next process after `dead` this long into its life, sooner than `crash_index` can."""
    give_up = time.monotonic() + 60
    while not (born := {pid for child in children(program.pid) for pid in children(child)} - dead):
        assert time.monotonic() < give_up, "gave up waiting"

    moment = time.perf_counter() + microseconds / 1e6
    while time.perf_counter() < moment:
        pass
    os.kill(int(born.pop()), signal.SIGKILL)


def bytes_read(process):
    return int((process / "io").read_text().split()[1])


def has_begun_rebuilding(process):
    return bytes_read(process) > 1_000_000


@contextmanager
def stalled_index():
    folder = os.open("store", os.O_RDONLY)
    fcntl.flock(folder, fcntl.LOCK_EX)
    yield
    os.close(folder)


@contextmanager
def paused_rebuild(differ):
    """Holds the index still partway through its file, as if that took minutes to read."""
    process = wait_for(lambda: index_process(differ.process))
    wait_for(lambda: has_begun_rebuilding(process))
    os.kill(int(process.name), signal.SIGSTOP)
    try:
        assert bytes_read(process) < os.path.getsize("store/digests"), "the rebuild wasn't caught"
        yield
    finally:
        os.kill(int(process.name), signal.SIGCONT)


def test_crashes_between_stacks():
    differ = Differ("store")
    for cause in [signal.SIGSEGV, signal.SIGABRT, signal.SIGKILL, signal.SIGKILL]:
        differ.send(STACK)
        differ.expect(RIGHT_REPORT)
        crash_index(differ.process, by=cause)
    differ.finish(0)


def test_crashes_during_rebuilds():
    differ = Differ("store")
    differ.send(STACK)
    crash_index(differ.process, when=has_begun_rebuilding)
    differ.expect(RIGHT_REPORT)

    crash_index(differ.process)
    for _ in range(3):
        differ.send(STACK)
    crash_index(differ.process, when=has_begun_rebuilding)
    for _ in range(3):
        differ.expect(RIGHT_REPORT)
    differ.finish(0)


def test_a_layer_that_is_stored_during_a_rebuild_is_not_missing():
    def append(folder):
        add(folder, [ABSENT])

    def replace_file(folder):
        create("next", STACK)
        os.rename("next/digests", f"{folder}/digests")

    def replace_folder(folder):
        create("next", STACK)
        shutil.rmtree(folder)
        os.rename("next", folder)

    def replace_index(folder):
        replace(folder, mark(folder), STACK)

    for store_it in [append, replace_index, replace_file, replace_folder]:
        for is_first_build in [False, True]:
            shutil.copytree("store", "changing")
            differ = Differ("changing")
            if not is_first_build:
                differ.send(STACK)
                differ.expect(RIGHT_REPORT)
                crash_index(differ.process)

            differ.send(STACK)
            with paused_rebuild(differ):
                store_it("changing")
            differ.expect(report(shared=STACK, missing=[]))
            differ.finish(0)
            shutil.rmtree("changing")


def test_a_layer_that_is_taken_out_during_a_rebuild_is_not_shared():
    for take_out in [lambda: remove("changing", [FIRST]), lambda: replace("changing", mark("changing"), [LAST])]:
        shutil.copytree("store", "changing")
        differ = Differ("changing")
        differ.send(STACK)
        with paused_rebuild(differ):
            take_out()
        differ.expect(report([LAST], [ABSENT, FIRST]))

        crash_index(differ.process)
        differ.send(STACK)
        differ.expect(report([LAST], [ABSENT, FIRST]))
        differ.finish(0)
        shutil.rmtree("changing")


def test_an_index_that_keeps_crashing_costs_one_stack():
    differ = Differ("store")
    differ.send(STACK)
    differ.expect(RIGHT_REPORT)
    with stalled_index():
        differ.send(STACK)
        for _ in range(3):
            crash_index(differ.process, when=is_waiting_for_lock)
        differ.expect(unknown_report(STACK))

    differ.send(STACK)
    differ.expect(RIGHT_REPORT)
    differ.finish(1)


def test_the_summary_waits_for_a_rebuild_and_sees_what_is_stored_meanwhile():
    shutil.copytree("store", "changing")
    differ = Differ("changing", options=["--summary"])
    differ.send([*STACK, ABSENT + 1])
    differ.expect(report([LAST, FIRST], [ABSENT, ABSENT + 1]))

    crash_index(differ.process)
    differ.end_queue()
    with paused_rebuild(differ):
        add("changing", [ABSENT])
    differ.finish(0, summary(1, [ABSENT + 1]))
    shutil.rmtree("changing")


def test_the_summary_outlasts_two_crashes_and_is_unknown_after_three():
    for crashes, exit_code, ending in [(2, 0, summary(1, [ABSENT])), (3, 1, unknown_summary(1, STACK))]:
        differ = Differ("store", options=["--summary"])
        differ.send(STACK)
        differ.expect(RIGHT_REPORT)
        with stalled_index():
            differ.end_queue()
            for _ in range(crashes):
                crash_index(differ.process, when=is_waiting_for_lock)
        differ.finish(exit_code, ending)


def test_crashes_during_the_first_build_do_not_end_the_run():
    with stalled_index():
        differ = Differ("store")
        for _ in range(3):
            crash_index(differ.process, when=is_waiting_for_lock)

    differ.send(STACK)
    differ.expect(RIGHT_REPORT)
    differ.finish(0)


def test_a_kill_as_the_program_loads_takes_nothing_from_the_queue():
    """The runtime ends the program if the index dies while it's being loaded (2) or opened (101)."""
    create("tiny", [FIRST, LAST])
    command = [PROGRAM, "diff", "--index", "tiny"]
    for microseconds in range(0, 3000, 30):
        queue, feed = os.pipe()
        differ = subprocess.Popen(command, stdin=queue, stdout=subprocess.PIPE, text=True)
        crash_next_index(differ, set(), microseconds)
        os.write(feed, manifest(STACK).encode())
        os.close(feed)

        got = differ.communicate()[0]
        if differ.returncode != 0:
            assert (differ.returncode, got) in [(2, ""), (101, "")], (differ.returncode, got)
            got = subprocess.check_output(command, stdin=queue, text=True)
        assert got == RIGHT_REPORT, got
        os.close(queue)


def test_a_kill_while_the_index_restarts_costs_nothing():
    create("restarted", [FIRST, LAST])
    differ = Differ("restarted")
    differ.send(STACK)
    differ.expect(RIGHT_REPORT)
    for microseconds in range(0, 3000, 30):
        dead = index_process(differ.process).name
        crash_index(differ.process)
        differ.send(STACK)
        crash_next_index(differ.process, {dead}, microseconds)
        differ.expect(RIGHT_REPORT)
        differ.send(STACK)
        differ.expect(RIGHT_REPORT)
    differ.finish(0)


def test_a_crash_while_the_folder_is_away_costs_only_those_stacks():
    create("moved", [FIRST, LAST])
    differ = Differ("moved")
    differ.send(STACK)
    differ.expect(RIGHT_REPORT)

    os.rename("moved", "away")
    crash_index(differ.process)
    differ.send(STACK)
    differ.expect(unknown_report(STACK))

    os.rename("away", "moved")
    differ.send(STACK)
    differ.expect(RIGHT_REPORT)
    differ.finish(1)


def test_add_reports_a_crash():
    Path("more").write_text(lines([ABSENT]))
    with stalled_index():
        adder = subprocess.Popen([PROGRAM, "add", "--into", "store", "more"], stderr=subprocess.PIPE)
        crash_index(adder, when=is_waiting_for_lock)
        assert b"add these digests again" in adder.communicate()[1]
        assert adder.returncode == 2


def begin_reload(folder):
    """Returns a differ whose index has been lost, and a `create` that has some of the list."""
    create(folder, [FIRST, LAST])
    differ = Differ(folder)
    differ.send(STACK)
    differ.expect(RIGHT_REPORT)
    os.remove(f"{folder}/digests")
    return differ, leave_midway("create", folder, range(FIRST, 10_000))


def test_a_differ_and_an_add_wait_for_the_whole_of_a_reload():
    differ, creator = begin_reload("reloaded")
    differ.send(STACK)
    Path("late").write_text(lines([0]))
    adder = subprocess.Popen([PROGRAM, "add", "--into", "reloaded", "late"])
    for program in [differ.process, adder]:
        wait_for(lambda: (process := index_process(program)) and is_waiting_for_lock(process))

    creator.communicate(lines([LAST]))
    assert (creator.returncode, adder.wait()) == (0, 0)
    differ.expect(RIGHT_REPORT)
    differ.send([0])
    differ.expect(report([0], []))
    differ.finish(0)


def test_a_reload_that_is_cut_off_leaves_no_index():
    for folder, cut_off, exit_code in [
        ("index-killed", crash_index, 2),
        ("create-killed", subprocess.Popen.kill, -signal.SIGKILL),
    ]:
        differ, creator = begin_reload(folder)
        differ.send(STACK)
        cut_off(creator)
        creator.communicate()
        assert creator.returncode == exit_code
        differ.expect(unknown_report(STACK))

        # What it left behind doesn't get into the next one.
        create(folder, [FIRST, LAST])
        differ.send([*STACK, 2])
        differ.expect(report([LAST, FIRST], [ABSENT, 2]))
        differ.finish(1)


def test_a_crash_while_appending_adds_all_or_nothing():
    create("small", [0])
    Path("more").write_text(lines(range(FIRST, LAST + 1)))
    adder = subprocess.Popen([PROGRAM, "add", "--into", "small", "more"])
    process = wait_for(lambda: index_process(adder))
    wait_for(lambda: os.path.getsize("small/digests") > 100_000)
    with suppress(ProcessLookupError):  # It may have finished already.
        os.kill(int(process.name), signal.SIGKILL)
    adder.wait()

    command = [PROGRAM, "diff", "--index", "small"]
    got = subprocess.check_output(command, input=manifest([0, FIRST, LAST]), text=True)
    everything, nothing = report([0, FIRST, LAST], []), report([0], [FIRST, LAST])
    # A crash just after the commit leaves everything, though `add` couldn't say so.
    assert (adder.returncode, got) in [(2, nothing), (2, everything), (0, everything)], got


create("store", range(FIRST, LAST + 1))
run_tests(globals())
