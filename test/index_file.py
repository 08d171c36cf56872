#!/usr/bin/env python3
"""Changes the index's file under a running differ: by appending, replacing and damaging it."""
import os
import shutil
import subprocess
from concurrent.futures import ThreadPoolExecutor
from pathlib import Path

from harness import Differ, add, create, expect_refusal, mark, remove, replace, report, run_command
from harness import run_tests, unknown_report


def test_layers_added_by_several_writers_at_once_are_seen():
    create("busy", [])
    differ = Differ("busy")
    batches = [range(start, start + 500) for start in range(1, 20_001, 500)]

    def add_batch(batch):
        add("busy", batch)
        return batch

    with ThreadPoolExecutor(8) as writers:
        for batch in writers.map(add_batch, batches):
            differ.send([*batch, 0])
            differ.expect(report(batch, [0]))
    differ.finish(0)


def test_marks_that_are_made_at_once_all_differ():
    create("marked", range(10_000))
    with ThreadPoolExecutor(8) as markers:
        assert sorted(markers.map(mark, ["marked"] * 40)) == list(range(1, 41))


def test_a_replaced_file_is_read_afresh():
    create("live", [1, 2])
    differ = Differ("live")
    everything = [1, 2, 3, 4, 5]

    # The new file is as long as the old one, then longer, then shorter, and then empty.
    for stored in [[1, 2], [3, 2], [4, 5, 1], [2], []]:
        create("draft", stored)
        os.rename("draft/digests", "live/digests")
        differ.send(everything)
        differ.expect(report(sorted(stored), [n for n in everything if n not in stored]))
    differ.finish(0)


def test_a_folder_that_is_renamed_into_place_is_read_afresh():
    create("swapped", [1])
    differ = Differ("swapped")
    differ.send([1, 2])
    differ.expect(report([1], [2]))
    for number in range(2, 7):
        create("next", [number])
        os.rename("swapped", f"retired-{number}")
        os.rename("next", "swapped")
        differ.send([number - 1, number])
        differ.expect(report([number], [number - 1]))
    differ.finish(0)


def test_a_moved_link_never_gives_the_old_folders_answers():
    create("v1", [1])
    create("v2", [1, 2])
    os.symlink("v1", "current")
    differ = Differ("current")
    for target, expected in [
        ("v1", report([1], [2])),
        ("v2", unknown_report([1, 2])),
        ("v1", report([1], [2])),
    ]:
        os.symlink(target, "link")
        os.rename("link", "current")
        for _ in range(2):
            differ.send([1, 2])
            differ.expect(expected)
    differ.finish(1)


def damaged_copies(sound):
    header, one, two, three = sound.splitlines(keepends=True)
    damaged = [header + one + three, header + one + one + three, header + two + one + three]
    for at, byte in enumerate(sound):
        damaged.append(sound[:at])
        damaged += [sound[:at] + bytes([new]) + sound[at + 1 :] for new in {0, 10, byte ^ 1} - {byte}]
    return damaged


def test_add_refuses_a_file_with_any_damage():
    create("worn", [1, 2, 3])
    file = Path("worn/digests")
    for contents in damaged_copies(file.read_bytes()):
        file.write_bytes(contents)
        expect_refusal(run_command("add", "worn", [4]), "damaged")
        assert file.read_bytes() == contents


def test_damage_to_a_removal_or_a_mark_is_refused_too():
    create("scuffed", [1])
    replace("scuffed", mark("scuffed"), [1])
    remove("scuffed", [1])
    mark("scuffed")
    file = Path("scuffed/digests")
    sound = file.read_bytes()
    for old, new in [
        (b"index 2", b"index 1"),
        (b"sha256", b"sha257"),
        (b"\n-", b"\nx"),
        (b"#used", b"#mark"),
        (b"#mark 2", b"#mark 3"),
        (b"#mark 2\n", b""),
    ]:
        contents = sound.replace(old, new, 1)
        file.write_bytes(contents)
        for command, *options in [["add"], ["remove"], ["mark"], ["replace", "--since", "2"]]:
            expect_refusal(run_command(command, "scuffed", [4], options), "damaged")
            assert [left.read_bytes() for left in file.parent.iterdir()] == [contents]
        assert "damaged" in Differ("scuffed", stderr=subprocess.PIPE).finish(2)


def test_no_damage_makes_a_stored_layer_missing():
    create("frail", [1, 2])
    add("frail", [3])
    file = Path("frail/digests")
    sound = file.read_bytes()
    create("blank", [])
    blank = Path("blank/digests").read_bytes()

    # Let it start first, since it rightly stops if it finds the file half written then.
    differ = Differ("frail")
    differ.send([1, 2, 3])
    differ.expect(report([1, 2, 3], []))

    for contents in damaged_copies(sound):
        # Empty the index first, or it would rightly answer from what it had already read.
        file.write_bytes(blank)
        differ.send([])
        differ.expect(report([], []))

        file.write_bytes(contents)
        differ.send([1, 2, 3])
        differ.expect(unknown_report([1, 2, 3]))

    file.unlink()
    differ.send([1, 2, 3])
    differ.expect(unknown_report([1, 2, 3]))

    file.write_bytes(sound)
    differ.send([1, 2, 3, 4])
    differ.expect(report([1, 2, 3], [4]))
    differ.finish(1)


def test_add_does_not_hide_that_the_index_was_lost():
    for folder, lose in [("a", lambda: os.remove("a/digests")), ("b", lambda: shutil.rmtree("b"))]:
        create(folder, [1])
        differ = Differ(folder)
        differ.send([1])
        differ.expect(report([1], []))

        lose()
        expect_refusal(run_command("add", folder, [2]), "the folder has no index")
        differ.send([1])
        differ.expect(unknown_report([1]))

        create(folder, [1, 2])
        differ.send([1, 2])
        differ.expect(report([1, 2], []))
        differ.finish(1)


run_tests(globals())
