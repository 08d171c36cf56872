#!/usr/bin/env python3
"""Runs one call of the C index at each step of another, to test its locks and who waits for whom."""
import fcntl
import itertools
import os
from pathlib import Path

from c_index import BULK, INDEX_ABSENT, INDEX_DAMAGED, INDEX_USED_MARK, INDEX_WRONG_MARK, LAYERS
from c_index import abandon_replacement, add, create, look_up, mark, open_index, remove, replace
from c_index import stored_in, watching
from harness import digest, new_folder, run_tests


def is_unlocked(path):
    descriptor = os.open(path, os.O_RDONLY)
    try:
        fcntl.flock(descriptor, fcntl.LOCK_EX | fcntl.LOCK_NB)
        return True
    except BlockingIOError:
        return False
    finally:
        os.close(descriptor)


def can_lock(folder):
    return is_unlocked(folder) and is_unlocked(folder / "digests")


def linked_copy(folder):
    copy = new_folder()
    os.link(folder / "digests", copy / "digests")
    return copy


class Store:
    """An index's folder, and the layers that it's known to hold."""

    def __init__(self, layers):
        self.folder, self.layers = new_folder(), set(layers)
        assert create(self.folder, self.layers) == 0

    def next_layer(self):
        layer = min(set(LAYERS) - self.layers, default=LAYERS[-1])
        self.layers.add(layer)
        return layer

    def add(self):
        assert add(self.folder, [self.next_layer()]) == 0

    def remove(self):
        layer = min(self.layers)
        self.layers.remove(layer)
        assert remove(self.folder, [layer]) == 0

    def replace(self):
        oldest = min(self.layers)
        self.next_layer()
        self.layers.remove(oldest)
        assert replace(self.folder, mark(self.folder), self.layers) == 0

    def swap_file(self):
        other = new_folder()
        assert create(other, [self.next_layer(), *self.layers]) == 0
        os.rename(other / "digests", self.folder / "digests")


def any_call(_name):
    return True


def any_but_the_sets(name):
    return name != b"digest_set_add"  # That touches no file.


def while_writing(work, folder, write_at, watch=any_but_the_sets):
    """Before each watched call that a writer could get ahead of, runs write_at(how many came earlier).
    Returns the work's result, those calls, and the ones that it made while writers had to wait."""
    chances, locked, is_writing = [], [], False

    def before_call(name, _descriptor):
        nonlocal is_writing
        if is_writing or not watch(name):
            return 0
        if can_lock(folder):
            is_writing = True
            write_at(len(chances))
            is_writing = False
            chances.append(name)
        else:
            locked.append(name)
        return 0

    with watching(before_call):
        return work(), chances, locked


def only_at(at, change, folder):
    """A `write_at` that makes one change, which has to succeed."""

    def write_at(chance):
        if chance == at:
            assert change(folder) == 0

    return write_at


def test_add_notices_what_changes_while_it_checks_the_file():
    def damage(file, number):
        return file.read_bytes().replace(digest(number).encode(), digest(0).encode())

    def add_more(file):
        assert add(file.parent, [3]) == 0

    def add_more_and_damage_it(file):
        add_more(file)
        file.write_bytes(damage(file, 3))

    def replace_by_a_damaged_copy(file):
        Path("copy").write_bytes(damage(file, 1))
        os.rename("copy", file)

    for change, expected in [
        (add_more, 0),
        (add_more_and_damage_it, INDEX_DAMAGED),
        (replace_by_a_damaged_copy, INDEX_DAMAGED),
        (os.remove, INDEX_ABSENT),
    ]:
        folder = new_folder()
        assert create(folder, [1, 2]) == 0
        pending = [change]

        # This would wait forever if the check held the folder's lock.
        def change_at_first_read(name, _descriptor):
            if name == b"getline" and pending:
                pending.pop()(folder / "digests")
            return 0

        with watching(change_at_first_read):
            assert add(folder, [4]) == expected, change
        assert stored_in(folder) == (expected or {1, 2, 3, 4}), change


def test_an_answer_has_all_that_was_stored_before_it_was_given():
    def check(earlier_change, writes):
        """Returns how many chances to write there were."""
        store = Store([1, 2, 3, 4])
        with open_index(store.folder) as index:
            if earlier_change:
                assert look_up(index) == store.layers
                earlier_change(store)

            def write_at(chance):
                assert chance < 200, "the writers kept the lookup from ending"
                if write := writes(chance):
                    write(store)

            answer, chances, _ = while_writing(lambda: look_up(index), store.folder, write_at)
        assert answer == store.layers, (earlier_change, chances, answer, store.layers)
        # Nor may a rebuild, which is long, keep writers out.
        assert chances.count(b"getline") >= (1 if earlier_change in [Store.add, Store.remove] else 2), chances
        return len(chances)

    changes = [Store.add, Store.remove, Store.replace, Store.swap_file]
    for earlier_change in [None, *changes]:
        for first in range(check(earlier_change, lambda chance: None)):
            for one, other in itertools.product(changes, repeat=2):
                for second in range(first + 1, check(earlier_change, {first: one}.get)):
                    check(earlier_change, {first: one, second: other}.get)
        check(earlier_change, lambda chance: Store.add)


def test_nothing_that_comes_during_a_change_is_lost():
    """Starts from an index of 1, 2 and 3 with mark 1, and runs one command at each step of another."""

    def check(work, interruption, expected_error, expected_layers):
        for at in itertools.count():
            folder = new_folder()
            assert (create(folder, [1, 2, 3]), mark(folder)) == (0, 1)

            error, chances, _ = while_writing(lambda: work(folder), folder, only_at(at, interruption, folder))
            if at == len(chances):
                assert at > 3, chances
                return
            assert (error, stored_in(folder)) == (expected_error, expected_layers), (at, chances)
            assert os.listdir(folder) == ["digests"]

    def replacing(folder):
        return replace(folder, 1, [2, 3, 4, 5])

    for change, expected in [
        (lambda folder: add(folder, [1, 6]), {1, 2, 3, 4, 5, 6}),
        (lambda folder: remove(folder, [2, 4]), {3, 5}),
    ]:
        check(replacing, change, 0, expected)
        check(change, replacing, 0, expected)
    check(replacing, lambda folder: mark(folder) - 2, INDEX_WRONG_MARK, {1, 2, 3})
    check(replacing, lambda folder: replace(folder, 1, [7]), INDEX_USED_MARK, {7})
    check(lambda folder: mark(folder) - 2, replacing, 0, {2, 3, 4, 5})


def test_a_replacement_never_undoes_a_change_of_permissions():
    changes = [lambda file: os.chmod(file, 0o666)]
    if os.geteuid() == 0:
        changes.append(lambda file: os.chown(file, -1, 54321))

    for change in changes:
        for at in itertools.count():
            folder, given = new_folder(), []
            assert (create(folder, [1]), mark(folder)) == (0, 1)
            file = folder / "digests"
            file.chmod(0o660)

            def write_at(chance):
                if chance == at:
                    change(file)
                    given.append((file.stat().st_mode, file.stat().st_gid))

            error, chances, _ = while_writing(lambda: replace(folder, 1, [2]), folder, write_at)
            if at == len(chances):
                assert error == 0 and at > 3, chances
                break
            assert given == [(file.stat().st_mode, file.stat().st_gid)], (at, chances)
            assert stored_in(folder) == ({1} if error else {2}), (at, chances)


def test_commands_through_linked_folders_act_as_if_they_took_turns():
    """Runs each command through a linked copy at each step of each other."""

    def commands(layer):
        return [
            lambda folder: add(folder, [layer + 10]),
            lambda folder: remove(folder, [layer]),
            mark,
            lambda folder: replace(folder, 1, [layer + 20]),
            stored_in,
        ]

    def start():
        folder = new_folder()
        assert (create(folder, [1, 2, 3]), mark(folder)) == (0, 1)
        return folder, linked_copy(folder)

    def state(folders):
        return [stored_in(folder) for folder in folders], [mark(folder) for folder in folders]

    for work, other in itertools.product(commands(1), commands(2)):
        folder, copy = start()
        result = work(folder)
        in_turn = [(result, [other(copy)], state([folder, copy]))]
        folder, copy = start()
        others = [other(copy)]
        in_turn.append((work(folder), others, state([folder, copy])))

        for at in itertools.count():
            folder, copy = start()
            others = []
            result, chances, _ = while_writing(
                lambda: work(folder), copy, lambda chance: chance == at and others.append(other(copy))
            )
            if at == len(chances):
                assert at > 3, chances
                break
            outcome = result, others, state([folder, copy])
            assert outcome in in_turn, (at, chances, outcome)


def test_an_answer_has_all_that_was_stored_through_a_linked_folder():
    store = Store([1])
    with open_index(linked_copy(store.folder)) as index:
        answer, chances, _ = while_writing(lambda: look_up(index), store.folder, lambda chance: store.add())
    assert answer == store.layers and len(chances) < len(LAYERS) - 1, (chances, answer)


def test_an_add_keeps_nobody_waiting_while_it_checks_a_replacement():
    folder, listed = new_folder(), range(100, 5100)
    assert (create(folder, [1]), mark(folder)) == (0, 1)
    write_at = only_at(2, lambda folder: replace(folder, 1, listed), folder)
    error, free, locked = while_writing(lambda: add(folder, [2]), folder, write_at, any_call)
    assert (error, stored_in(folder)) == (0, {2})
    assert (free.count(b"getline"), locked.count(b"getline")) == (2 + len(listed) + 1, 0), locked.count(b"getline")


def test_whatever_changes_nobody_waits_for_a_long_read_and_nothing_is_loaded_twice():
    def swap_file(folder):
        other = new_folder()
        assert (create(other, [1, *BULK]), mark(other)) == (0, 1)
        os.rename(other / "digests", folder / "digests")
        return 0

    long_changes = [
        lambda folder: replace(folder, 1, [1, *BULK]),
        swap_file,
        lambda folder: add(folder, BULK),
        lambda folder: remove(linked_copy(folder), BULK),
    ]

    works = [
        lambda folder: add(folder, [2]),
        lambda folder: remove(folder, [2]),
        mark,
        lambda folder: abandon_replacement(folder, 1),
        stored_in,
        lambda folder: look_up(running),
    ]

    for work, change in itertools.product(works, long_changes):
        for at in itertools.count():
            folder = new_folder()
            assert (create(folder, [3]), mark(folder)) == (0, 1)
            with open_index(folder) as running:
                assert look_up(running) == {3}
                write_at = only_at(at, change, folder)
                result, free, locked = while_writing(lambda: work(folder), folder, write_at, any_call)
            if at == len(free):
                break

            case = (works.index(work), long_changes.index(change), at, free, locked)
            assert result in [None, 0, 2, stored_in(folder)], (result, case)
            assert locked.count(b"getline") == 0, case
            # The old file and the new one are each gone through once. A lookup may skim the new one first.
            most = 2 + len(BULK) + 2
            assert free.count(b"digest_set_add") <= most, case
            assert free.count(b"getline") <= most * (2 if isinstance(result, frozenset) else 1), case


def test_a_stream_of_long_changes_keeps_no_command_from_ending():
    for work, expected in [(lambda folder: add(folder, [2]), 0), (stored_in, {1})]:
        folder = new_folder()
        assert create(folder, [1]) == 0

        def write_at(chance):
            assert chance < 9, "the writers kept it from ending"
            assert add(folder, BULK) == 0

        result, _, _ = while_writing(lambda: work(folder), folder, write_at, lambda name: name == b"flock")
        assert result == expected


def test_damage_in_a_long_change_is_still_refused():
    def damage(folder):
        file = folder / "digests"
        file.write_bytes(file.read_bytes().replace(b"xs", b"ys", 1))
        return 0

    for change in [lambda folder: replace(folder, 1, BULK), lambda folder: add(folder, BULK)]:
        for work in [lambda folder: add(folder, [2]), stored_in]:
            folder = new_folder()
            assert (create(folder, [1]), mark(folder)) == (0, 1)
            write_at = only_at(2, lambda folder: change(folder) or damage(folder), folder)
            result, _, _ = while_writing(lambda: work(folder), folder, write_at, any_call)
            assert result == INDEX_DAMAGED


run_tests(globals())
