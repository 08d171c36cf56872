#!/usr/bin/env python3
"""Replaces the index while builds, differs and other replacements use it, and kills `replace`."""
import os
import shutil
import signal
import subprocess
import threading
from concurrent.futures import ThreadPoolExecutor
from pathlib import Path

from harness import PROGRAM, SILENT_SUCCESS, Differ, add, create, expect_refusal, expect_stored
from harness import finish_command, index_process, leave_midway, lines, mark, remove, replace
from harness import report, run_tests

LAYERS = range(1, 7)
FILLER = range(100, 10_000)


def begin_replace(folder, since):
    return leave_midway("replace", folder, FILLER, ["--since", str(since)])


def kill(replacer):
    process = index_process(replacer)
    os.kill(int(process.name), signal.SIGKILL)
    expect_refusal(finish_command(replacer), "crashed")


def test_nothing_waits_while_the_list_is_read():
    create("live", [1, 2, 3])
    differ = Differ("live", stderr=subprocess.PIPE)
    replacer = begin_replace("live", mark("live"))
    add("live", [1, 4])
    remove("live", [2, 5])
    differ.send([1, 2, 3, 4, 5, 6])
    differ.expect(report([1, 3, 4], [2, 5, 6]))

    assert finish_command(replacer, [2, 5, 6]) == SILENT_SUCCESS
    differ.send([1, 2, 3, 4, 5, 6])
    differ.expect(report([1, 4, 6], [2, 3, 5]))
    assert differ.finish(0) == ""


def test_a_mark_that_is_lost_meanwhile_is_refused():
    def create_again(folder):
        os.remove(f"{folder}/digests")
        create(folder, [1])
        assert mark(folder) == 1

    for folder, lose_mark, stored in [
        ("overtaken", mark, [1]),
        ("used", lambda folder: replace(folder, 1, [2]), [2]),
        ("recreated", create_again, [1]),
    ]:
        create(folder, [1])
        replacer = begin_replace(folder, mark(folder))
        lose_mark(folder)
        expect_refusal(finish_command(replacer), "mark")
        expect_stored(folder, stored, among=LAYERS)
        assert os.listdir(folder) == ["digests"]


def test_an_index_that_is_lost_meanwhile_is_not_started_again():
    def damage(file):
        file.write_bytes(file.read_bytes().replace(b"sha256", b"sha257"))

    for folder, lose, word in [("gone", Path.unlink, "no index"), ("worn", damage, "damaged")]:
        create(folder, [1])
        replacer = begin_replace(folder, mark(folder))
        lose(Path(folder, "digests"))
        left = [file.read_bytes() for file in Path(folder).glob("digests")]
        expect_refusal(finish_command(replacer), word)
        assert [file.read_bytes() for file in Path(folder).iterdir()] == left


def test_a_folder_that_was_moved_away_is_not_replaced():
    for folder, stored in [("moved", [1]), ("next", [2])]:
        create(folder, stored)
        mark(folder)
    replacer = begin_replace("moved", 1)
    os.rename("moved", "retired")
    os.rename("next", "moved")
    expect_refusal(finish_command(replacer), "moved")
    expect_stored("retired", [1], among=LAYERS)
    expect_stored("moved", [2], among=LAYERS)


def test_a_killed_replace_keeps_its_mark_and_the_next_clears_up():
    create("killed", [1])
    since = mark("killed")
    for _ in range(3):
        kill(begin_replace("killed", since))
        assert len(os.listdir("killed")) == 2
    expect_stored("killed", [1], among=LAYERS)

    # One that's still running keeps its draft, and clears up after one that died meanwhile.
    survivor = begin_replace("killed", since)
    kill(begin_replace("killed", since))
    assert finish_command(survivor, [2]) == SILENT_SUCCESS
    expect_stored("killed", [2], among=LAYERS)
    assert os.listdir("killed") == ["digests"]


def test_only_drafts_are_cleared_up():
    create("tidy", [1])
    since = mark("tidy")
    kill(begin_replace("tidy", since))
    [draft] = Path("tidy").glob("digests.*")
    draft.write_text(lines([2]))
    for backup in ["digests.new", "digests.new.1", f"{draft.name}.bak", "digests.new.before-a-cleanup"]:
        shutil.copy("tidy/digests", Path("tidy", backup))

    before = sorted(os.listdir("tidy"))
    subprocess.run([PROGRAM, "replace", "--into", "tidy", "--since", str(since), draft], check=True)
    assert sorted(os.listdir("tidy")) == before and draft.read_text() == lines([2])
    expect_stored("tidy", [2], among=LAYERS)


def test_the_file_keeps_its_permissions():
    create("shared", [1])
    for mode in [0o666, 0o600]:
        os.chmod("shared/digests", mode)
        replace("shared", mark("shared"), [2])
        assert os.stat("shared/digests").st_mode & 0o777 == mode


def test_builds_lose_nothing_while_replacements_go_on():
    """Each build keeps storing a layer and cleaning up its last one. Lists are stale on arrival."""
    builds = [100_000, 200_000, 300_000]
    store, cleaning = {*FILLER, *builds}, threading.Lock()
    create("busy", store)

    def run_build(first):
        differ = Differ("busy", stderr=subprocess.PIPE)
        for new in range(first + 1, first + 30):
            store.add(new)
            add("busy", [new])
            with cleaning:  # README.md says to finish a cleanup before marking.
                remove("busy", [new - 1])
                store.remove(new - 1)
            differ.send([FILLER[-1], *range(first, new + 1)])
            differ.expect(report([FILLER[-1], new], range(first, new)))
        assert differ.finish(0) == ""

    with ThreadPoolExecutor(len(builds)) as pool:
        running = [pool.submit(run_build, first) for first in builds]
        while not all(build.done() for build in running):
            with cleaning:
                since = mark("busy")
            replace("busy", since, store.copy())
        for build in running:
            build.result()

    # The file doesn't grow from one replacement to the next.
    replace("busy", mark("busy"), store)
    create("fresh", store)
    assert os.path.getsize("busy/digests") == os.path.getsize("fresh/digests") + len(f"#used {since + 1}\n")


run_tests(globals())
