#!/usr/bin/env python3
"""Changes a queue's file while the differ is working through it."""
import fcntl
import itertools
import os
import random
import subprocess
from pathlib import Path

from harness import PROGRAM, create, index_process, is_waiting_for_lock, manifest, report, run_tests
from harness import wait_for

QUEUE = Path("queue")

# The ways that a shell can give the differ a file.
NAMED = 'exec "$0" diff --index store queue'
REDIRECTED = 'exec "$0" diff --index store < queue'
AFTER_A_LINE = '{ read -r heading; exec "$0" diff --index store; } < queue'
WRITABLE = 'exec "$0" diff --index store <> queue'


def append(text):
    with QUEUE.open("a") as file:
        file.write(text)


def layers(stack):
    """So many that the stack's report doesn't fit in a HeldDiffer's pipe."""
    return range(1000 * stack + 2, 1000 * stack + 102)


class HeldDiffer:
    """A differ that can't finish a report until the test has read it."""

    def __init__(self, command, text):
        QUEUE.write_text("heading\n" + text if command == AFTER_A_LINE else text)
        output, feed = os.pipe()
        assert fcntl.fcntl(feed, fcntl.F_SETPIPE_SZ, 4096) == 4096
        self.process = subprocess.Popen(["sh", "-c", command, PROGRAM], stdout=feed, stderr=subprocess.PIPE)
        os.close(feed)
        self.output = open(output, "rb", buffering=0)

    def read(self, size):
        got = b""
        while len(got) < size and (more := self.output.read(size - len(got))):
            got += more
        return got.decode()

    def expect(self, stack, meanwhile=lambda: None):
        expected = report([], layers(stack))
        assert self.read(1) == expected[0], f"stack {stack} got no report"
        meanwhile()
        assert self.read(len(expected) - 1) == expected[1:], f"stack {stack} got the wrong report"

    def finish(self):
        """Returns the exit code, the rest of the output and the messages."""
        with self.output:
            rest = self.output.readall().decode()
        messages = self.process.communicate(timeout=60)[1].decode()
        return self.process.returncode, rest, messages


def test_a_manifest_that_is_appended_after_the_first_report_gets_one():
    late = manifest([2]).replace("web", "late")
    for command in [NAMED, REDIRECTED]:
        QUEUE.write_text(manifest([1]) * 5000)
        differ = subprocess.Popen(["sh", "-c", command, PROGRAM], stdout=subprocess.PIPE, text=True)
        got = differ.stdout.readline()  # The rest won't fit in the pipe, so the differ waits.
        append(late)
        got += differ.stdout.read()
        assert (differ.wait(), got.count("stack ")) == (0, 5001), (command, got.count("stack "))
        assert got == report([1], []) * 5000 + report([], [2]).replace("web", "late")


def draw_queue(draw):
    """Returns a queue's text, the offset where each good manifest ends, and the bad lines' numbers."""
    text, ends, bad = "", [], []
    for number in range(1, draw.randint(2, 12)):
        kind = draw.choice(["good", "good", "good", "bad", "blank"])
        if kind == "good":
            text += " " * draw.choice([0, 0, 300_000]) + manifest(layers(len(ends))).rstrip()
            ends.append(len(text))
        elif kind == "bad":
            text += "[]"
            bad.append(number)
        text += draw.choice(["\n", "\r\n", " \n"])
    return draw.choice([text, text.rstrip()]), ends, bad


def test_a_queue_that_stays_ahead_of_the_differ_is_handled_as_if_it_had_been_whole():
    for seed, command in itertools.product(range(40), [NAMED, REDIRECTED, AFTER_A_LINE, WRITABLE]):
        draw = random.Random(seed)
        text, ends, bad = draw_queue(draw)

        # By the time that a report is out, the next manifest is there. It may lack its newline,
        # and any part of what follows may be there too.
        sizes = [min(end + draw.choice([0, 0, 1, 2, 3, 500, 20_000]), len(text)) for end in ends]
        sizes = [*itertools.accumulate(sizes, max), len(text)]
        replaced_at = draw.randrange(2 * len(ends) + 1)

        differ = HeldDiffer(command, text[: sizes[0]])
        with QUEUE.open("a") as file:

            def grow():
                if stack == replaced_at:
                    Path("other").write_text(manifest([1]) * 1000)
                    os.rename("other", QUEUE)
                file.write(text[sizes[stack] : sizes[stack + 1]])
                file.flush()

            try:
                for stack in range(len(ends)):
                    differ.expect(stack, meanwhile=grow)
            except AssertionError as error:
                raise AssertionError(f"seed {seed}, {command}: {error}") from None

        exit_code, rest, messages = differ.finish()
        refused = [int(message.split()[2].rstrip(":")) for message in messages.splitlines()]
        assert (exit_code, rest, refused) == (1 if bad else 0, "", bad), (seed, command, messages)


def test_a_manifest_that_follows_a_reported_one_on_its_line_is_not_lost():
    for command in [NAMED, REDIRECTED, AFTER_A_LINE, WRITABLE]:
        differ = HeldDiffer(command, manifest(layers(0)).rstrip())
        differ.expect(0, meanwhile=lambda: append(manifest(layers(1)) + "[]\n"))
        differ.expect(1)
        exit_code, rest, messages = differ.finish()
        assert (exit_code, rest, messages.count("\n")) == (1, "", 1) and "line 2:" in messages, messages


def test_a_queue_that_shrinks_ends_the_run():
    for command, count, has_grown in itertools.product([NAMED, REDIRECTED], [2, 100], [False, True]):
        stacks = [manifest(layers(stack)) for stack in range(count)]
        text = "".join(stacks)
        for size in [0, len(stacks[0]), len(text) - 50, len(text) - 1]:
            differ = HeldDiffer(command, stacks[0] if has_grown else text)
            differ.expect(0, meanwhile=lambda: has_grown and append("".join(stacks[1:])))
            differ.expect(1, meanwhile=lambda: os.truncate(QUEUE, size))
            exit_code, rest, messages = differ.finish()
            assert exit_code == 2 and "refused" not in messages, (command, count, has_grown, size, messages)
            assert rest == "".join(report([], layers(stack)) for stack in range(2, 2 + rest.count("stack ")))


def test_a_queue_that_shrinks_during_the_first_build_ends_the_run():
    for command in [NAMED, REDIRECTED]:
        folder = os.open("store", os.O_RDONLY)
        fcntl.flock(folder, fcntl.LOCK_EX)
        differ = HeldDiffer(command, manifest([1]))
        wait_for(lambda: (process := index_process(differ.process)) and is_waiting_for_lock(process))
        os.truncate(QUEUE, 0)
        os.close(folder)
        assert differ.finish()[:2] == (2, ""), command


def test_a_terminal_is_not_asked_again_after_its_end():
    keyboard, terminal = os.openpty()
    os.write(keyboard, manifest([1]).rstrip().encode() + b"\x04\x04")
    got = subprocess.check_output([PROGRAM, "diff", "--index", "store"], stdin=terminal, text=True, timeout=60)
    assert got == report([1], [])


create("store", [1])
run_tests(globals())
