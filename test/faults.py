#!/usr/bin/env python3
"""Fails each call that the C index makes, in turn, and cuts the power before each."""
import errno
import itertools
import os
from functools import cache

from c_index import INDEX_ABSENT, INDEX_USED_MARK, add, create, look_up, mark, open_index, remove
from c_index import replace, stored_in, watching
from disk import Disk, mixtures
from harness import new_folder, run_tests


def folder_with(contents):
    folder = new_folder()
    if contents is not None:
        (folder / "digests").write_bytes(contents)
    return folder


@cache
def rebuilt_from(contents):
    return stored_in(folder_with(contents))


class Run:
    """Does some work on a disk, and fails the call whose number is `failing`."""

    def __init__(self, disk, work, failing=None):
        self.calls = []
        cuts = set()

        def before_call(name, descriptor):
            cuts.update(disk.after_power_cut())
            self.calls.append(name.decode())
            if len(self.calls) - 1 == failing:
                return errno.EIO
            if name == b"fsync":
                disk.sync(descriptor)
            return 0

        with watching(before_call):
            self.result = work()

        self.files = cuts | disk.after_power_cut()
        # What a rebuild could find, after a power cut during the work or just after it.
        self.during = {rebuilt_from(contents) for contents in cuts}
        self.after = {rebuilt_from(contents) for contents in disk.after_power_cut()}
        self.was_failed = failing is not None and failing < len(self.calls)


def create_on(disk, numbers, failing=None):
    return Run(disk, lambda: create(disk.folder, numbers), failing)


def add_on(disk, numbers, failing=None):
    return Run(disk, lambda: add(disk.folder, numbers), failing)


def test_an_add_is_all_or_nothing_and_lasts_once_it_has_succeeded():
    first, second, third = frozenset(range(1, 9)), frozenset(range(9, 25)), frozenset([25])
    for failing in itertools.count():
        disk = Disk()
        assert create_on(disk, first).result == 0

        run = add_on(disk, second, failing)
        assert run.during | run.after <= {first, first | second}, (run.calls, run.during, run.after)
        assert (run.result != 0) == run.was_failed, run.calls
        if not run.was_failed:
            assert run.after == {first | second}, run.after
            assert "fsync" in run.calls and "pwrite" in run.calls
            return

        # Whatever the failure has left, the next add builds on it safely.
        run = add_on(disk, third)
        assert run.result == 0 and run.after in [{first | third}, {first | second | third}], run.after
        assert run.during <= {first, first | second} | run.after, run.during


def test_a_removal_is_all_or_nothing_and_lasts_once_it_has_succeeded():
    first, gone, later = frozenset(range(1, 17)), frozenset(range(5, 21)), frozenset([25])
    for failing in itertools.count():
        disk = Disk()
        assert create_on(disk, first).result == 0

        run = Run(disk, lambda: remove(disk.folder, gone), failing)
        assert run.during | run.after <= {first, first - gone}, (run.calls, run.during, run.after)
        assert (run.result != 0) == run.was_failed, run.calls
        if not run.was_failed:
            assert run.after == {first - gone}, run.after
            return

        run = add_on(disk, later)
        assert run.result == 0 and run.after in [{first | later}, {first - gone | later}], run.after
        assert run.during <= {first, first - gone} | run.after, run.during


def test_a_mark_changes_no_layer_and_its_number_is_never_given_again():
    layers = frozenset(range(1, 7))  # The second mark's line is then in two sectors.
    for failing in itertools.count():
        disk = Disk()
        assert create_on(disk, layers).result == 0
        assert Run(disk, lambda: mark(disk.folder)).result == 1

        run = Run(disk, lambda: mark(disk.folder), failing)
        assert run.during | run.after == {layers}, (run.calls, run.during, run.after)
        assert {mark(folder_with(contents)) for contents in run.files} <= {2, 3}, run.calls
        assert run.result == (None if run.was_failed else 2), run.calls
        if not run.was_failed:
            assert {mark(folder_with(contents)) for contents in disk.after_power_cut()} == {3}
            return


def test_a_new_index_is_whole_or_absent_and_lasts_once_it_was_created():
    first, second = frozenset(range(1, 17)), frozenset([17])
    for failing in itertools.count():
        disk = Disk()
        run = create_on(disk, first, failing)
        assert run.during | run.after <= {INDEX_ABSENT, first}, (run.calls, run.during)
        assert (run.result != 0) == run.was_failed, run.calls
        if not run.was_failed:
            assert run.after == {first}, run.after
            return

        # It may have failed with the file in place, but its name not yet synced.
        run = add_on(disk, second)
        assert (run.result, run.after) in [(INDEX_ABSENT, {INDEX_ABSENT}), (0, {first | second})]


def test_a_replacement_is_all_or_nothing_and_uses_its_mark_only_if_it_takes_effect():
    listed = [2, 3, *range(10, 20)]
    before, after = frozenset([1, 3, 4]), frozenset([3, 4, *range(10, 20)])
    for failing in itertools.count():
        disk = Disk()
        assert create_on(disk, [1, 2, 3]).result == 0
        assert Run(disk, lambda: mark(disk.folder)).result == 1
        assert Run(disk, lambda: remove(disk.folder, [2]) or add(disk.folder, [4])).result == 0

        run = Run(disk, lambda: replace(disk.folder, 1, listed), failing)
        assert (run.result != 0) == run.was_failed, run.calls
        assert os.listdir(disk.folder) == ["digests"], run.calls
        for contents in run.files:
            outcome = rebuilt_from(contents), replace(folder_with(contents), 1, listed)
            assert outcome in [(before, 0), (after, INDEX_USED_MARK)], (run.calls, outcome)
            assert mark(folder_with(contents)) == 2, run.calls
        if not run.was_failed:
            assert (run.during, run.after) == ({before, after}, {after}), (run.during, run.after)
            return

        # It may have failed with the file in place, and a cut mustn't then undo a later removal.
        run = Run(disk, lambda: remove(disk.folder, [3]))
        assert run.result == 0 and run.after in [{before - {3}}, {after - {3}}], run.after


def test_no_draft_that_was_cut_off_gets_in_the_way():
    folder, drafts = new_folder(), set()

    def note_draft(_name, _descriptor):
        for file in folder.glob("digests.new"):
            drafts.update(mixtures(b"", file.read_bytes()))
        return 0

    with watching(note_draft):
        assert create(folder, range(1, 17)) == 0
    assert {contents[:1] for contents in drafts} == {b"", b"\0", b"l"}

    for contents in drafts:
        folder = new_folder()
        (folder / "digests.new").write_bytes(contents)
        assert create(folder, [20]) == 0
        assert [rebuilt_from(file.read_bytes()) for file in folder.iterdir()] == [{20}]


def test_a_rebuild_that_runs_out_of_memory_or_cannot_read_gives_no_answers():
    early, late = frozenset(range(1, 11)), frozenset(range(11, 30))
    for is_catching_up in [False, True]:
        for failing in itertools.count():
            disk = Disk()
            assert create_on(disk, early).result == 0
            with open_index(disk.folder) as index:
                if is_catching_up:
                    assert look_up(index) == early
                assert add_on(disk, late).result == 0

                run = Run(disk, lambda: look_up(index), failing)
                assert look_up(index) == early | late

            if not run.was_failed:
                assert run.result == early | late
                assert {"calloc", "realloc", "getline"} <= set(run.calls)
                break
            is_memory = run.calls[failing] in ["calloc", "realloc", "digest_set_add"]
            assert run.result == (errno.ENOMEM if is_memory else errno.EIO), (run.calls, run.result)


run_tests(globals())
