"""Builds the C index by itself, and calls it without the program. A change returns 0 or its error."""
import ctypes
import itertools
import os
import re
import subprocess
import sys
import traceback
from contextlib import contextmanager
from pathlib import Path

from harness import digest

INDEX_ABSENT, INDEX_DAMAGED, INDEX_WRONG_MARK, INDEX_USED_MARK = -1, -2, -5, -6
LAYERS = range(1, 31)
BULK = range(10_000, 10_010)  # These digests are so long that each stands for thousands of lines.

Hook = ctypes.CFUNCTYPE(ctypes.c_int, ctypes.c_char_p, ctypes.c_int)
Reply = ctypes.CFUNCTYPE(None, ctypes.c_void_p, ctypes.c_char_p, ctypes.c_bool)


def stop_after(failure):
    """ctypes would otherwise carry on after an exception in a callback."""
    traceback.print_exception(failure.exc_value)
    os._exit(1)


sys.unraisablehook = stop_after


def build_library():
    project = Path(__file__).resolve().parent.parent
    shim = project / "test/c_index.c"
    wrapped = re.findall(r"^WRAP\([^,]+, (\w+)", shim.read_text(), re.MULTILINE)
    options = ["-shared", "-fPIC", "-pthread", *(f"-Wl,--wrap={name}" for name in wrapped)]
    subprocess.run(["cc", *options, "-o", "index.so", shim, *project.glob("c/*.c")], check=True)
    library = ctypes.CDLL("./index.so")
    library.digest_index_open.restype = ctypes.c_void_p
    return library


C = build_library()


@contextmanager
def watching(before_call):
    hook = Hook(before_call)
    slot = ctypes.c_void_p.in_dll(C, "before_call")
    slot.value = ctypes.cast(hook, ctypes.c_void_p).value
    yield
    slot.value = None


def c_digests(numbers):
    texts = [b"x" * 300_000 * (number in BULK) + digest(number).encode() for number in numbers]
    return (ctypes.c_char_p * len(texts))(*texts), ctypes.c_size_t(len(texts))


def write_draft(numbers, begin, *arguments):
    draft = ctypes.c_void_p()
    error = begin(*arguments, ctypes.byref(draft))
    if not error:
        error = C.index_draft_write(draft, *c_digests(numbers)) or C.index_draft_publish(draft)
        C.index_draft_close(draft)
    return error


def create(folder, numbers):
    return write_draft(numbers, C.index_draft_begin, bytes(folder))


def replace(folder, since, numbers):
    return write_draft(numbers, C.index_draft_begin_replacement, bytes(folder), ctypes.c_uint64(since))


def abandon_replacement(folder, since):
    """Begins one, if it can, and closes it at once."""
    draft = ctypes.c_void_p()
    if not C.index_draft_begin_replacement(bytes(folder), ctypes.c_uint64(since), ctypes.byref(draft)):
        C.index_draft_close(draft)


def add(folder, numbers):
    return C.index_file_append(bytes(folder), *c_digests(numbers))


def remove(folder, numbers):
    return C.index_file_remove(bytes(folder), *c_digests(numbers))


def mark(folder):
    """Returns the mark's number, or None after an error."""
    number = ctypes.c_uint64()
    return None if C.index_file_mark(bytes(folder), ctypes.byref(number)) else number.value


@contextmanager
def open_index(folder):
    index = ctypes.c_void_p(C.digest_index_open(bytes(folder)))
    yield index
    C.digest_index_close(index)


def look_up(index):
    """Returns the set of LAYERS that the index has, or its error."""
    answers = []
    reply = Reply(lambda _context, _digest, is_stored: answers.append(is_stored))
    error = C.digest_index_look_up(index, *c_digests(LAYERS), reply, None)
    assert len(answers) == (0 if error else len(LAYERS))
    return error or frozenset(itertools.compress(LAYERS, answers))


def stored_in(folder):
    with open_index(folder) as index:
        return look_up(index)
