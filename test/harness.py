"""Helpers for the scripts, which drive the built program in an empty folder."""
import json
import os
import subprocess
import tempfile
import time
from contextlib import suppress
from pathlib import Path

PROGRAM = os.environ["PROGRAM"]
SILENT_SUCCESS = (0, "", "")


def run_tests(script):
    """Runs each test_ function among a script's globals, in the order that they're written."""
    tests = [test for name, test in script.items() if name.startswith("test_")]
    assert tests, "the script has no tests"
    for test in tests:
        test()


def new_folder():
    return Path(tempfile.mkdtemp(dir=".")).resolve()


def digest(number):
    return f"sha256:{number:064x}"


def lines(numbers):
    return "".join(digest(number) + "\n" for number in numbers)


def create(folder, numbers):
    arguments = [PROGRAM, "create", "--into", folder, "--count", str(len(numbers))]
    subprocess.run(arguments, input=lines(numbers), text=True, check=True)


def add(folder, numbers):
    subprocess.run([PROGRAM, "add", "--into", folder], input=lines(numbers), text=True, check=True)


def remove(folder, numbers):
    subprocess.run([PROGRAM, "remove", "--into", folder], input=lines(numbers), text=True, check=True)


def mark(folder):
    return int(subprocess.check_output([PROGRAM, "mark", "--into", folder]))


def replace(folder, since, numbers):
    arguments = [PROGRAM, "replace", "--into", folder, "--since", str(since), "--count", str(len(numbers))]
    subprocess.run(arguments, input=lines(numbers), text=True, check=True)


def start_command(command, folder, options=(), user=()):
    """Starts a command that changes an index. `user` is a program to run it through."""
    pipes = {name: subprocess.PIPE for name in ["stdin", "stdout", "stderr"]}
    return subprocess.Popen([*user, PROGRAM, command, "--into", folder, *options], text=True, **pipes)


def leave_midway(command, folder, numbers, options=(), user=()):
    """Returns a `create` or a `replace` that has written some of a long list, and is waiting for more."""
    earlier = set(Path(folder).glob("*"))
    process = start_command(command, folder, options, user)
    process.stdin.write(lines(numbers))
    process.stdin.flush()
    wait_for(lambda: any(file.stat().st_size > 100_000 for file in set(Path(folder).glob("*")) - earlier))
    return process


def finish_command(process, numbers=()):
    """Gives a command the rest of its list. Returns its exit code, its output and its messages."""
    printed, said = process.communicate(lines(numbers))
    return process.returncode, printed, said


def run_command(command, folder, numbers, options=(), user=()):
    return finish_command(start_command(command, folder, options, user), numbers)


def expect_refusal(result, words):
    exit_code, printed, said = result
    assert (exit_code, printed) == (2, "") and words in said, result


def manifest(numbers):
    """Each layer's size is its number."""
    layers = [{"digest": digest(number), "size": number} for number in numbers]
    return json.dumps({"name": "web", "layers": layers}) + "\n"


def report(shared, missing):
    return (
        "stack web\n"
        + "".join(f"  shared {digest(number)}\n" for number in shared)
        + "".join(f"  missing {digest(number)} {number}\n" for number in missing)
        + f"  bytes to copy: {sum(missing)}\n"
    )


def unknown_report(numbers):
    layers = "".join(f"  unknown {digest(number)} {number}\n" for number in numbers)
    return f"stack web\n{layers}  bytes to copy: unknown\n"


def summary(stacks, missing):
    layers = "".join(f"  missing {digest(number)} {number}\n" for number in missing)
    return f"summary\n  stacks: {stacks}\n  refused: 0\n{layers}  bytes to copy: {sum(missing)}\n"


def unknown_summary(stacks, numbers):
    layers = "".join(f"  unknown {digest(number)} {number}\n" for number in numbers)
    return f"summary\n  stacks: {stacks}\n  refused: 0\n{layers}  bytes to copy: unknown\n"


def expect_stored(folder, stored, among):
    """Asks a new differ about the layers `among`, of which just `stored` have to be shared."""
    got = subprocess.check_output([PROGRAM, "diff", "--index", folder], input=manifest(among), text=True)
    assert got == report(stored, [layer for layer in among if layer not in stored]), (folder, got)


def wait_for(find):
    deadline = time.monotonic() + 60
    while not (found := find()):
        assert time.monotonic() < deadline, "gave up waiting"
        time.sleep(0.001)
    return found


def index_process(program):
    """Finds the /proc folder of the descendant of `program` that runs the C index, or None."""
    children = {}
    for folder in Path("/proc").glob("[0-9]*"):
        with suppress(OSError):  # It may have just ended.
            parent = (folder / "stat").read_text().rpartition(")")[2].split()[1]
            children.setdefault(parent, []).append(folder)

    family = children.get(str(program.pid), [])
    for folder in family:
        family += children.get(folder.name, [])
        with suppress(OSError):
            if b"src.index" in (folder / "cmdline").read_bytes():
                return folder
    return None


def is_waiting_for_lock(process):
    waiters = [line.split() for line in Path("/proc/locks").read_text().splitlines() if "->" in line]
    return any(process.name in waiter for waiter in waiters)


class Differ:
    """A running differ, whose queue is a pipe."""

    def __init__(self, folder, stderr=None, options=(), **popen_options):
        self.process = subprocess.Popen(
            [PROGRAM, "diff", "--index", folder, *options],
            stdin=subprocess.PIPE,
            stdout=subprocess.PIPE,
            stderr=stderr,
            text=True,
            **popen_options,
        )

    def send(self, numbers):
        self.process.stdin.write(manifest(numbers))
        self.process.stdin.flush()

    def expect(self, expected):
        got = ""
        while "bytes to copy" not in got:
            line = self.process.stdout.readline()
            assert line, f"the differ ended after {got!r}"
            got += line
        assert got == expected, f"expected {expected!r}, but got {got!r}"

    def end_queue(self):
        self.process.stdin.close()
        self.process.stdin = None

    def finish(self, exit_code, ending=""):
        """Returns what it logged, if that was piped."""
        rest, logged = self.process.communicate(timeout=60)
        assert (rest, self.process.returncode) == (ending, exit_code), (rest, self.process.returncode)
        return logged
