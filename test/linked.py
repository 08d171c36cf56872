#!/usr/bin/env python3
"""Uses an index through two folders that share its file by a hard link, as after `cp -al`."""
import subprocess
from concurrent.futures import ThreadPoolExecutor

from harness import add, create, expect_stored, mark, remove, replace, run_tests


def link(folder, copy):
    subprocess.run(["cp", "-al", folder, copy], check=True)


def test_changes_through_both_folders_at_once_all_last():
    old, new = range(100), range(100, 200)
    create("s", old)
    link("s", "t")

    def run_build(number):
        folder = "st"[number % 2]
        add(folder, [new[number]])
        remove(folder, [old[number]])
        return mark(folder)

    with ThreadPoolExecutor(8) as builds:
        assert sorted(builds.map(run_build, range(100))) == list(range(1, 101))
    for folder in "st":
        expect_stored(folder, new, among=[*new, *old])


def test_a_copy_follows_the_index_until_either_is_replaced():
    for index, copy, replaced, other in ["abab", "cddc"]:
        create(index, [1])
        link(index, copy)
        since = mark(index)
        add(other, [2])
        replace(replaced, since, [3])
        add(replaced, [4])
        add(other, [5])
        expect_stored(replaced, [2, 3, 4], among=range(1, 6))
        expect_stored(other, [1, 2, 5], among=range(1, 6))


run_tests(globals())
