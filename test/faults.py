#!/usr/bin/env python3
"""Builds the C index by itself, fails each of its calls in turn, and cuts the power before each."""
import ctypes
import errno
import fcntl
import itertools
import os
import re
import subprocess
import sys
import tempfile
import traceback
from contextlib import contextmanager
from functools import cache
from pathlib import Path

from harness import add, digest, run_tests

SECTOR = 512
INDEX_ABSENT, INDEX_DAMAGED, INDEX_WRONG_MARK, INDEX_USED_MARK = -1, -2, -5, -6
LAYERS = range(1, 31)
BULK = range(10_000, 10_010)  # These digests are so long that each stands for thousands of lines.

Hook = ctypes.CFUNCTYPE(ctypes.c_int, ctypes.c_char_p, ctypes.c_int)
Reply = ctypes.CFUNCTYPE(None, ctypes.c_void_p, ctypes.c_char_p, ctypes.c_bool)


def stop_after(failure):
    """ctypes would otherwise carry on after an exception in a callback."""
    traceback.print_exception(failure.exc_value)
    os._exit(1)


sys.unraisablehook = stop_after


def build_library():
    project = Path(__file__).resolve().parent.parent
    shim = project / "test/faults.c"
    wrapped = re.findall(r"^WRAP\([^,]+, (\w+)", shim.read_text(), re.MULTILINE)
    options = ["-shared", "-fPIC", "-pthread", *(f"-Wl,--wrap={name}" for name in wrapped)]
    subprocess.run(["cc", *options, "-o", "index.so", shim, *project.glob("c/*.c")], check=True)
    library = ctypes.CDLL("./index.so")
    library.digest_index_open.restype = ctypes.c_void_p
    return library


C = build_library()


@contextmanager
def watching(before_call):
    hook = Hook(before_call)
    slot = ctypes.c_void_p.in_dll(C, "before_call")
    slot.value = ctypes.cast(hook, ctypes.c_void_p).value
    yield
    slot.value = None


def c_digests(numbers):
    texts = [b"x" * 300_000 * (number in BULK) + digest(number).encode() for number in numbers]
    return (ctypes.c_char_p * len(texts))(*texts), ctypes.c_size_t(len(texts))


def write_draft(numbers, begin, *arguments):
    draft = ctypes.c_void_p()
    error = begin(*arguments, ctypes.byref(draft))
    if not error:
        error = C.index_draft_write(draft, *c_digests(numbers)) or C.index_draft_publish(draft)
        C.index_draft_close(draft)
    return error


def create(folder, numbers):
    return write_draft(numbers, C.index_draft_begin, bytes(folder))


def replace(folder, since, numbers):
    return write_draft(numbers, C.index_draft_begin_replacement, bytes(folder), ctypes.c_uint64(since))


def append(folder, numbers):
    return C.index_file_append(bytes(folder), *c_digests(numbers))


def remove(folder, numbers):
    return C.index_file_remove(bytes(folder), *c_digests(numbers))


def mark(folder):
    """Returns the mark's number, or None after an error."""
    number = ctypes.c_uint64()
    return None if C.index_file_mark(bytes(folder), ctypes.byref(number)) else number.value


@contextmanager
def open_index(folder):
    index = ctypes.c_void_p(C.digest_index_open(bytes(folder)))
    yield index
    C.digest_index_close(index)


def look_up(index):
    """Returns the set of LAYERS that the index has, or its error."""
    answers = []
    reply = Reply(lambda _context, _digest, is_stored: answers.append(is_stored))
    error = C.digest_index_look_up(index, *c_digests(LAYERS), reply, None)
    assert len(answers) == (0 if error else len(LAYERS))
    return error or frozenset(itertools.compress(LAYERS, answers))


def new_folder():
    return Path(tempfile.mkdtemp(dir="."))


def folder_with(contents):
    folder = new_folder()
    if contents is not None:
        (folder / "digests").write_bytes(contents)
    return folder


@cache
def rebuilt_from(contents):
    with open_index(folder_with(contents)) as index:
        return look_up(index)


def mixtures(old, new):
    """All that a file could hold if it had `old` when it was last synced, and has `new` now."""
    size = max(len(old), len(new))
    padded = [contents.ljust(size, b"\0") for contents in (old, new)]
    sectors = [{contents[at : at + SECTOR] for contents in padded} for at in range(0, size, SECTOR)]
    for choice in itertools.product(*sectors):
        yield from (b"".join(choice)[: len(contents)] for contents in (old, new))


class Disk:
    """Follows a new folder. A power cut keeps what was synced, and any sectors of the rest."""

    def __init__(self):
        self.folder = new_folder()
        self.synced_contents = {}  # By inode.
        self.last_contents = {}
        self.synced_inode = None  # The file that was named "digests" when the folder was synced.

    def inode(self):
        file = self.folder / "digests"
        return file.stat().st_ino if file.exists() else None

    def contents(self):
        """A file that has been replaced keeps what it last had, since a cut can bring it back."""
        self.last_contents |= {file.stat().st_ino: file.read_bytes() for file in self.folder.iterdir()}
        return self.last_contents

    def sync(self, descriptor):
        inode = os.fstat(descriptor).st_ino
        if inode == self.folder.stat().st_ino:
            self.synced_inode = self.inode()
        else:
            self.synced_contents[inode] = self.contents()[inode]

    def after_power_cut(self):
        """All that the index's file could hold after a cut now. None means that it's not there."""
        possible = set()
        for inode in {self.inode(), self.synced_inode}:
            if inode is None:
                possible.add(None)
            else:
                possible.update(mixtures(self.synced_contents.get(inode, b""), self.contents()[inode]))
        return possible


class Run:
    """Does some work on a disk, and fails the call whose number is `failing`."""

    def __init__(self, disk, work, failing=None):
        self.calls = []
        cuts = set()

        def before_call(name, descriptor):
            cuts.update(disk.after_power_cut())
            self.calls.append(name.decode())
            if len(self.calls) - 1 == failing:
                return errno.EIO
            if name == b"fsync":
                disk.sync(descriptor)
            return 0

        with watching(before_call):
            self.result = work()

        self.files = cuts | disk.after_power_cut()
        # What a rebuild could find, after a power cut during the work or just after it.
        self.during = {rebuilt_from(contents) for contents in cuts}
        self.after = {rebuilt_from(contents) for contents in disk.after_power_cut()}
        self.was_failed = failing is not None and failing < len(self.calls)


def create_on(disk, numbers, failing=None):
    return Run(disk, lambda: create(disk.folder, numbers), failing)


def add_on(disk, numbers, failing=None):
    return Run(disk, lambda: append(disk.folder, numbers), failing)


def test_an_add_is_all_or_nothing_and_lasts_once_it_has_succeeded():
    first, second, third = frozenset(range(1, 9)), frozenset(range(9, 25)), frozenset([25])
    for failing in itertools.count():
        disk = Disk()
        assert create_on(disk, first).result == 0

        run = add_on(disk, second, failing)
        assert run.during | run.after <= {first, first | second}, (run.calls, run.during, run.after)
        assert (run.result != 0) == run.was_failed, run.calls
        if not run.was_failed:
            assert run.after == {first | second}, run.after
            assert "fsync" in run.calls and "pwrite" in run.calls
            return

        # Whatever the failure has left, the next add builds on it safely.
        run = add_on(disk, third)
        assert run.result == 0 and run.after in [{first | third}, {first | second | third}], run.after
        assert run.during <= {first, first | second} | run.after, run.during


def test_a_removal_is_all_or_nothing_and_lasts_once_it_has_succeeded():
    first, gone, later = frozenset(range(1, 17)), frozenset(range(5, 21)), frozenset([25])
    for failing in itertools.count():
        disk = Disk()
        assert create_on(disk, first).result == 0

        run = Run(disk, lambda: remove(disk.folder, gone), failing)
        assert run.during | run.after <= {first, first - gone}, (run.calls, run.during, run.after)
        assert (run.result != 0) == run.was_failed, run.calls
        if not run.was_failed:
            assert run.after == {first - gone}, run.after
            return

        run = add_on(disk, later)
        assert run.result == 0 and run.after in [{first | later}, {first - gone | later}], run.after
        assert run.during <= {first, first - gone} | run.after, run.during


def test_a_mark_changes_no_layer_and_its_number_is_never_given_again():
    layers = frozenset(range(1, 7))  # The second mark's line is then in two sectors.
    for failing in itertools.count():
        disk = Disk()
        assert create_on(disk, layers).result == 0
        assert Run(disk, lambda: mark(disk.folder)).result == 1

        run = Run(disk, lambda: mark(disk.folder), failing)
        assert run.during | run.after == {layers}, (run.calls, run.during, run.after)
        assert {mark(folder_with(contents)) for contents in run.files} <= {2, 3}, run.calls
        assert run.result == (None if run.was_failed else 2), run.calls
        if not run.was_failed:
            assert {mark(folder_with(contents)) for contents in disk.after_power_cut()} == {3}
            return


def test_a_new_index_is_whole_or_absent_and_lasts_once_it_was_created():
    first, second = frozenset(range(1, 17)), frozenset([17])
    for failing in itertools.count():
        disk = Disk()
        run = create_on(disk, first, failing)
        assert run.during | run.after <= {INDEX_ABSENT, first}, (run.calls, run.during)
        assert (run.result != 0) == run.was_failed, run.calls
        if not run.was_failed:
            assert run.after == {first}, run.after
            return

        # It may have failed with the file in place, but its name not yet synced.
        run = add_on(disk, second)
        assert (run.result, run.after) in [(INDEX_ABSENT, {INDEX_ABSENT}), (0, {first | second})]


def test_a_replacement_is_all_or_nothing_and_uses_its_mark_only_if_it_takes_effect():
    listed = [2, 3, *range(10, 20)]
    before, after = frozenset([1, 3, 4]), frozenset([3, 4, *range(10, 20)])
    for failing in itertools.count():
        disk = Disk()
        assert create_on(disk, [1, 2, 3]).result == 0
        assert Run(disk, lambda: mark(disk.folder)).result == 1
        assert Run(disk, lambda: remove(disk.folder, [2]) or append(disk.folder, [4])).result == 0

        run = Run(disk, lambda: replace(disk.folder, 1, listed), failing)
        assert (run.result != 0) == run.was_failed, run.calls
        assert os.listdir(disk.folder) == ["digests"], run.calls
        for contents in run.files:
            outcome = rebuilt_from(contents), replace(folder_with(contents), 1, listed)
            assert outcome in [(before, 0), (after, INDEX_USED_MARK)], (run.calls, outcome)
            assert mark(folder_with(contents)) == 2, run.calls
        if not run.was_failed:
            assert (run.during, run.after) == ({before, after}, {after}), (run.during, run.after)
            return

        # It may have failed with the file in place, and a cut mustn't then undo a later removal.
        run = Run(disk, lambda: remove(disk.folder, [3]))
        assert run.result == 0 and run.after in [{before - {3}}, {after - {3}}], run.after


def test_no_draft_that_was_cut_off_gets_in_the_way():
    folder, drafts = new_folder(), set()

    def note_draft(_name, _descriptor):
        for file in folder.glob("digests.new"):
            drafts.update(mixtures(b"", file.read_bytes()))
        return 0

    with watching(note_draft):
        assert create(folder, range(1, 17)) == 0
    assert {contents[:1] for contents in drafts} == {b"", b"\0", b"l"}

    for contents in drafts:
        folder = new_folder()
        (folder / "digests.new").write_bytes(contents)
        assert create(folder, [20]) == 0
        assert [rebuilt_from(file.read_bytes()) for file in folder.iterdir()] == [{20}]


def test_add_notices_what_changes_while_it_checks_the_file():
    def damage(file, number):
        return file.read_bytes().replace(digest(number).encode(), digest(0).encode())

    def add_more(file):
        add(file.parent, [3])

    def add_more_and_damage_it(file):
        add_more(file)
        file.write_bytes(damage(file, 3))

    def replace_by_a_damaged_copy(file):
        Path("copy").write_bytes(damage(file, 1))
        os.rename("copy", file)

    for change, expected in [
        (add_more, 0),
        (add_more_and_damage_it, INDEX_DAMAGED),
        (replace_by_a_damaged_copy, INDEX_DAMAGED),
        (os.remove, INDEX_ABSENT),
    ]:
        folder = new_folder()
        assert create(folder, [1, 2]) == 0
        pending = [change]

        # This would wait forever if the check held the folder's lock.
        def change_at_first_read(name, _descriptor):
            if name == b"getline" and pending:
                pending.pop()(folder / "digests")
            return 0

        with watching(change_at_first_read):
            assert append(folder, [4]) == expected, change
        with open_index(folder) as index:
            assert look_up(index) == (expected or {1, 2, 3, 4}), change


def is_unlocked(path):
    descriptor = os.open(path, os.O_RDONLY)
    try:
        fcntl.flock(descriptor, fcntl.LOCK_EX | fcntl.LOCK_NB)
        return True
    except BlockingIOError:
        return False
    finally:
        os.close(descriptor)


def can_lock(folder):
    return is_unlocked(folder) and is_unlocked(folder / "digests")


def linked_copy(folder):
    copy = new_folder()
    os.link(folder / "digests", copy / "digests")
    return copy


class Store:
    """An index's folder, and the layers that it's known to hold."""

    def __init__(self, layers):
        self.folder, self.layers = new_folder(), set(layers)
        assert create(self.folder, self.layers) == 0

    def next_layer(self):
        layer = min(set(LAYERS) - self.layers, default=LAYERS[-1])
        self.layers.add(layer)
        return layer

    def add(self):
        assert append(self.folder, [self.next_layer()]) == 0

    def remove(self):
        layer = min(self.layers)
        self.layers.remove(layer)
        assert remove(self.folder, [layer]) == 0

    def replace(self):
        oldest = min(self.layers)
        self.next_layer()
        self.layers.remove(oldest)
        assert replace(self.folder, mark(self.folder), self.layers) == 0

    def swap_file(self):
        other = new_folder()
        assert create(other, [self.next_layer(), *self.layers]) == 0
        os.rename(other / "digests", self.folder / "digests")


def while_writing(work, folder, write_at):
    """Before each call that a writer could get ahead of, runs write_at(how many such came earlier)."""
    chances, is_writing = [], False

    def before_call(name, _descriptor):
        nonlocal is_writing
        if name != b"digest_set_add" and not is_writing and can_lock(folder):  # That touches no file.
            is_writing = True
            write_at(len(chances))
            is_writing = False
            chances.append(name)
        return 0

    with watching(before_call):
        return work(), chances


def test_an_answer_has_all_that_was_stored_before_it_was_given():
    def check(earlier_change, writes):
        """Returns how many chances to write there were."""
        store = Store([1, 2, 3, 4])
        with open_index(store.folder) as index:
            if earlier_change:
                assert look_up(index) == store.layers
                earlier_change(store)

            def write_at(chance):
                assert chance < 200, "the writers kept the lookup from ending"
                if write := writes(chance):
                    write(store)

            answer, chances = while_writing(lambda: look_up(index), store.folder, write_at)
        assert answer == store.layers, (earlier_change, chances, answer, store.layers)
        # Nor may a rebuild, which is long, keep writers out.
        assert chances.count(b"getline") >= (1 if earlier_change in [Store.add, Store.remove] else 2), chances
        return len(chances)

    changes = [Store.add, Store.remove, Store.replace, Store.swap_file]
    for earlier_change in [None, *changes]:
        for first in range(check(earlier_change, lambda chance: None)):
            for one, other in itertools.product(changes, repeat=2):
                for second in range(first + 1, check(earlier_change, {first: one}.get)):
                    check(earlier_change, {first: one, second: other}.get)
        check(earlier_change, lambda chance: Store.add)


def test_nothing_that_comes_during_a_change_is_lost():
    """Starts from an index of 1, 2 and 3 with mark 1, and runs one command at each step of another."""

    def check(work, interruption, expected_error, expected_layers):
        for at in itertools.count():
            folder = new_folder()
            assert (create(folder, [1, 2, 3]), mark(folder)) == (0, 1)

            def write_at(chance):
                if chance == at:
                    assert interruption(folder) == 0

            error, chances = while_writing(lambda: work(folder), folder, write_at)
            if at == len(chances):
                assert at > 3, chances
                return
            with open_index(folder) as index:
                assert (error, look_up(index)) == (expected_error, expected_layers), (at, chances)
            assert os.listdir(folder) == ["digests"]

    def replacing(folder):
        return replace(folder, 1, [2, 3, 4, 5])

    for change, expected in [
        (lambda folder: append(folder, [1, 6]), {1, 2, 3, 4, 5, 6}),
        (lambda folder: remove(folder, [2, 4]), {3, 5}),
    ]:
        check(replacing, change, 0, expected)
        check(change, replacing, 0, expected)
    check(replacing, lambda folder: mark(folder) - 2, INDEX_WRONG_MARK, {1, 2, 3})
    check(replacing, lambda folder: replace(folder, 1, [7]), INDEX_USED_MARK, {7})
    check(lambda folder: mark(folder) - 2, replacing, 0, {2, 3, 4, 5})


def test_a_replacement_never_undoes_a_change_of_permissions():
    changes = [lambda file: os.chmod(file, 0o666)]
    if os.geteuid() == 0:
        changes.append(lambda file: os.chown(file, -1, 54321))

    for change in changes:
        for at in itertools.count():
            folder, given = new_folder(), []
            assert (create(folder, [1]), mark(folder)) == (0, 1)
            file = folder / "digests"
            file.chmod(0o660)

            def write_at(chance):
                if chance == at:
                    change(file)
                    given.append((file.stat().st_mode, file.stat().st_gid))

            error, chances = while_writing(lambda: replace(folder, 1, [2]), folder, write_at)
            if at == len(chances):
                assert error == 0 and at > 3, chances
                break
            assert given == [(file.stat().st_mode, file.stat().st_gid)], (at, chances)
            assert stored_in(folder) == ({1} if error else {2}), (at, chances)


def stored_in(folder):
    with open_index(folder) as index:
        return look_up(index)


def test_commands_through_linked_folders_act_as_if_they_took_turns():
    """Runs each command through a linked copy at each step of each other."""

    def commands(layer):
        return [
            lambda folder: append(folder, [layer + 10]),
            lambda folder: remove(folder, [layer]),
            mark,
            lambda folder: replace(folder, 1, [layer + 20]),
            stored_in,
        ]

    def start():
        folder = new_folder()
        assert (create(folder, [1, 2, 3]), mark(folder)) == (0, 1)
        return folder, linked_copy(folder)

    def state(folders):
        return [stored_in(folder) for folder in folders], [mark(folder) for folder in folders]

    for work, other in itertools.product(commands(1), commands(2)):
        folder, copy = start()
        result = work(folder)
        in_turn = [(result, [other(copy)], state([folder, copy]))]
        folder, copy = start()
        others = [other(copy)]
        in_turn.append((work(folder), others, state([folder, copy])))

        for at in itertools.count():
            folder, copy = start()
            others = []
            result, chances = while_writing(
                lambda: work(folder), copy, lambda chance: chance == at and others.append(other(copy))
            )
            if at == len(chances):
                assert at > 3, chances
                break
            outcome = result, others, state([folder, copy])
            assert outcome in in_turn, (at, chances, outcome)


def test_an_answer_has_all_that_was_stored_through_a_linked_folder():
    store = Store([1])
    with open_index(linked_copy(store.folder)) as index:
        answer, chances = while_writing(lambda: look_up(index), store.folder, lambda chance: store.add())
    assert answer == store.layers and len(chances) < len(LAYERS) - 1, (chances, answer)


def calls_around(work, folder, at, interruption):
    """Runs the interruption at the work's chance number `at`. Returns the work's result, the calls
    that it made while others could go ahead, and those that it made while they had to wait."""
    free, locked, is_interrupting = [], [], False

    def before_call(name, _descriptor):
        nonlocal is_interrupting
        if is_interrupting:
            return 0
        if not can_lock(folder):
            locked.append(name)
            return 0
        if len(free) == at:
            is_interrupting = True
            assert interruption(folder) == 0
            is_interrupting = False
        free.append(name)
        return 0

    with watching(before_call):
        return work(folder), free, locked


def test_an_add_keeps_nobody_waiting_while_it_checks_a_replacement():
    folder, listed = new_folder(), range(100, 5100)
    assert (create(folder, [1]), mark(folder)) == (0, 1)
    error, free, locked = calls_around(
        lambda folder: append(folder, [2]), folder, 2, lambda folder: replace(folder, 1, listed)
    )
    assert (error, stored_in(folder)) == (0, {2})
    assert (free.count(b"getline"), locked.count(b"getline")) == (2 + len(listed) + 1, 0), locked.count(b"getline")


def test_whatever_changes_nobody_waits_for_a_long_read_and_nothing_is_loaded_twice():
    def swap_file(folder):
        other = new_folder()
        assert (create(other, [1, *BULK]), mark(other)) == (0, 1)
        os.rename(other / "digests", folder / "digests")
        return 0

    long_changes = [
        lambda folder: replace(folder, 1, [1, *BULK]),
        swap_file,
        lambda folder: append(folder, BULK),
        lambda folder: remove(linked_copy(folder), BULK),
    ]

    def begin_replacement(folder):
        draft = ctypes.c_void_p()
        if not C.index_draft_begin_replacement(bytes(folder), ctypes.c_uint64(1), ctypes.byref(draft)):
            C.index_draft_close(draft)

    works = [
        lambda folder: append(folder, [2]),
        lambda folder: remove(folder, [2]),
        mark,
        begin_replacement,
        stored_in,
        lambda folder: look_up(running),
    ]

    for work, change in itertools.product(works, long_changes):
        for at in itertools.count():
            folder = new_folder()
            assert (create(folder, [3]), mark(folder)) == (0, 1)
            with open_index(folder) as running:
                assert look_up(running) == {3}
                result, free, locked = calls_around(work, folder, at, change)
            if at == len(free):
                break

            case = (works.index(work), long_changes.index(change), at, free, locked)
            assert result in [None, 0, 2, stored_in(folder)], (result, case)
            assert locked.count(b"getline") == 0, case
            # The old file and the new one are each gone through once. A lookup may skim the new one first.
            most = 2 + len(BULK) + 2
            assert free.count(b"digest_set_add") <= most, case
            assert free.count(b"getline") <= most * (2 if isinstance(result, frozenset) else 1), case


def test_a_stream_of_long_changes_keeps_no_command_from_ending():
    for work, expected in [(lambda folder: append(folder, [2]), 0), (stored_in, {1})]:
        folder, tries, is_writing = new_folder(), 0, False
        assert create(folder, [1]) == 0

        def write_before_each_lock(name, _descriptor):
            nonlocal tries, is_writing
            if name == b"flock" and not is_writing and can_lock(folder):
                tries, is_writing = tries + 1, True
                assert tries < 10, "the writers kept it from ending"
                assert append(folder, BULK) == 0
                is_writing = False
            return 0

        with watching(write_before_each_lock):
            assert work(folder) == expected


def test_damage_in_a_long_change_is_still_refused():
    def damage(folder):
        file = folder / "digests"
        file.write_bytes(file.read_bytes().replace(b"xs", b"ys", 1))
        return 0

    for change in [lambda folder: replace(folder, 1, BULK), lambda folder: append(folder, BULK)]:
        for work in [lambda folder: append(folder, [2]), stored_in]:
            folder = new_folder()
            assert (create(folder, [1]), mark(folder)) == (0, 1)
            result, _, _ = calls_around(work, folder, 2, lambda folder: change(folder) or damage(folder))
            assert result == INDEX_DAMAGED


def test_a_rebuild_that_runs_out_of_memory_or_cannot_read_gives_no_answers():
    early, late = frozenset(range(1, 11)), frozenset(range(11, 30))
    for is_catching_up in [False, True]:
        for failing in itertools.count():
            disk = Disk()
            assert create_on(disk, early).result == 0
            with open_index(disk.folder) as index:
                if is_catching_up:
                    assert look_up(index) == early
                assert add_on(disk, late).result == 0

                run = Run(disk, lambda: look_up(index), failing)
                assert look_up(index) == early | late

            if not run.was_failed:
                assert run.result == early | late
                assert {"calloc", "realloc", "getline"} <= set(run.calls)
                break
            is_memory = run.calls[failing] in ["calloc", "realloc", "digest_set_add"]
            assert run.result == (errno.ENOMEM if is_memory else errno.EIO), (run.calls, run.result)


run_tests(globals())
