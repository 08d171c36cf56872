#!/usr/bin/env python3
"""Replaces an index whose group isn't the one that a new file would get."""
import itertools
import os
import struct
import subprocess
import sys
from pathlib import Path

from harness import PROGRAM, create, digest, lines, mark, run_tests, wait_for

OWN, OTHER = os.getegid(), 54321

# Without this right, root can give a file only a group that it's in, like any other user.
AS_ROOT, AS_MEMBER = [], ["setpriv", "--bounding-set=-chown", "--inh-caps=-chown"]


def new_index(folder, mode, group, new_files_group):
    create(folder, [1])
    assert mark(folder) == 1
    os.chown(folder, -1, new_files_group)
    os.chmod(folder, 0o2775)
    os.chown(f"{folder}/digests", -1, group)
    os.chmod(f"{folder}/digests", mode)


def run_replace(user, folder):
    command = [*user, PROGRAM, "replace", "--into", folder, "--since", "1"]
    return subprocess.run(command, input=lines([2]), text=True, capture_output=True)


def permissions(folder):
    status = os.stat(f"{folder}/digests")
    return status.st_mode & 0o7777, status.st_gid


def test_the_builds_keep_their_group():
    for folder, user, group, new_files_group in [("root", AS_ROOT, OTHER, OWN), ("member", AS_MEMBER, OWN, OTHER)]:
        new_index(folder, 0o660, group, new_files_group)
        if user is AS_MEMBER:
            os.chown(f"{folder}/digests", OTHER, -1)  # It's another member's.
        assert run_replace(user, folder).returncode == 0, folder
        assert permissions(folder) == (0o660, group), (folder, permissions(folder))


def expect_refusal(folder, exit_code, printed, said, contents):
    assert (exit_code, printed, said.count("\n")) == (2, "", 1) and "group" in said, (folder, exit_code, said)
    assert [file.read_bytes() for file in Path(folder).iterdir()] == [contents], folder


def test_the_group_is_kept_or_makes_no_difference_or_replace_is_refused():
    rights = [0, 4, 6, 7]
    for case in itertools.product([AS_ROOT, AS_MEMBER], [OWN, OTHER], [OWN, OTHER], rights, rights):
        user, group, new_files_group, group_rights, others_rights = case
        mode = 0o600 | group_rights << 3 | others_rights
        folder = f"{len(user)}-{group}-{new_files_group}-{mode:o}"
        new_index(folder, mode, group, new_files_group)
        contents = Path(folder, "digests").read_bytes()

        done = run_replace(user, folder)
        can_give = user is AS_ROOT or group in [OWN, new_files_group]
        if not can_give and group_rights != others_rights:
            expect_refusal(folder, done.returncode, done.stdout, done.stderr, contents)
            done, can_give = run_replace(AS_ROOT, folder), True  # The mark is still good.

        assert (done.returncode, done.stdout, done.stderr) == (0, "", ""), (folder, done)
        assert permissions(folder) == (mode, group if can_give else new_files_group), folder
        assert digest(2) in Path(folder, "digests").read_text(), folder


def begin_replace(user, folder):
    """Returns a `replace` that has written some of its list, and is waiting for more."""
    command = [*user, PROGRAM, "replace", "--into", folder, "--since", "1"]
    pipes = {name: subprocess.PIPE for name in ["stdin", "stdout", "stderr"]}
    replacer = subprocess.Popen(command, text=True, **pipes)
    replacer.stdin.write(lines(range(10_000)))
    replacer.stdin.flush()
    wait_for(lambda: any(file.stat().st_size > 100_000 for file in Path(folder).iterdir()))
    return replacer


def test_rights_that_are_given_while_the_list_is_read_count_too():
    for folder, user in [("late-root", AS_ROOT), ("late-member", AS_MEMBER)]:
        new_index(folder, 0o600, OWN, OWN)
        contents = Path(folder, "digests").read_bytes()
        replacer = begin_replace(user, folder)
        os.chown(f"{folder}/digests", -1, OTHER)
        os.chmod(f"{folder}/digests", 0o660)

        printed, said = replacer.communicate()
        if user is AS_ROOT:
            assert (replacer.returncode, printed, said) == (0, "", ""), said
        else:
            expect_refusal(folder, replacer.returncode, printed, said, contents)
        assert permissions(folder) == (0o660, OTHER), folder


def test_root_can_replace_another_users_index_in_a_sticky_folder():
    new_index("sticky", 0o666, OTHER, OWN)
    os.chown("sticky/digests", OTHER, -1)
    os.chmod("sticky", 0o1777)
    assert run_replace(AS_ROOT, "sticky").returncode == 0
    assert permissions("sticky") == (0o666, OTHER)


def test_a_group_in_an_access_list_keeps_its_rights():
    nobody = 0xFFFF_FFFF
    owner, group, builds, mask, others = (1, 6, nobody), (4, 4, nobody), (8, 6, OTHER), (16, 6, nobody), (32, 0, nobody)
    access = struct.pack("<I" + "HHI" * 5, 2, *owner, *group, *builds, *mask, *others)
    new_index("listed", 0o640, OWN, OWN)
    os.setxattr("listed/digests", "system.posix_acl_access", access)
    assert run_replace(AS_MEMBER, "listed").returncode == 0
    assert os.getxattr("listed/digests", "system.posix_acl_access") == access


if os.geteuid() != 0 or subprocess.run(["env", *AS_MEMBER, "true"]).returncode != 0:
    Path(os.environ["SKIP_FILE"]).write_text("it takes root, and setpriv, to set these groups up")
    sys.exit()

run_tests(globals())
