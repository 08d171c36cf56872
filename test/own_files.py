#!/usr/bin/env python3
"""Puts the operator's list wherever the program keeps a file of its own, and writes from it."""
import itertools
import os
import shutil
import subprocess
from pathlib import Path

from harness import PROGRAM, create, expect_stored, leave_midway, lines, new_folder, run_tests

LISTED = [1, 2]


def files_of_a_killed_create():
    """Whatever they're named, these are the files that it works in."""
    creator = leave_midway("create", "killed", range(10_000))
    creator.kill()
    creator.communicate()
    return list(Path("killed").iterdir())


def write_from(command, folder, file, is_redirected, options=()):
    """Returns whether the command succeeded."""
    arguments = [PROGRAM, command, "--into", folder, *options]
    with open(file if is_redirected else os.devnull) as stdin:
        done = subprocess.run(arguments if is_redirected else [*arguments, file], stdin=stdin)
    assert done.returncode in [0, 2], done
    return done.returncode == 0


def test_a_list_is_never_harmed_and_is_either_stored_whole_or_refused():
    def link_by_name(file, name):
        name.symlink_to(file.name)

    def move(file, name):
        return file.rename(name)

    for command, name, place, is_redirected in itertools.product(
        ["create", "add"], [*OWN_NAMES, "other"], [move, os.link, link_by_name], [False, True]
    ):
        case = (command, name, place.__name__, is_redirected)
        folder = new_folder()
        if command == "add":
            create(folder, [])
            (folder / name).unlink(missing_ok=True)
        file = folder / "list"
        file.write_text(lines(LISTED))
        file = place(file, folder / name) or file

        before = sorted(folder.iterdir())
        succeeded = write_from(command, folder, file, is_redirected)
        for kept in [file, folder / name]:
            assert kept.exists() and kept.read_text() == lines(LISTED), f"{case}: the list was harmed"
        if succeeded:
            expect_stored(folder, LISTED, among=LISTED)
        else:
            assert name in OWN_NAMES and sorted(folder.iterdir()) == before, case


def test_create_never_takes_its_own_file_for_the_list():
    counts = [[], ["--count", "0"]]  # A new draft would read as an empty list.
    for name, options in itertools.product(OWN_NAMES, counts):
        folder = new_folder()
        assert not write_from("create", folder, folder / name, False, options), name
        assert not list(folder.iterdir()), name

    for left, is_redirected, options in itertools.product(LEFT_BEHIND, [False, True], counts):
        folder = new_folder()
        assert not write_from("create", folder, shutil.copy(left, folder), is_redirected, options), left
        assert not (folder / "digests").exists(), left


LEFT_BEHIND = files_of_a_killed_create()
create("finished", [])
OWN_NAMES = {file.name for file in [*LEFT_BEHIND, *Path("finished").iterdir()]}
run_tests(globals())
