#!/usr/bin/env python3
"""Replaces an index whose group isn't the one that a new file would get."""
import itertools
import os
import struct
import subprocess
import sys
from pathlib import Path

from harness import SILENT_SUCCESS, create, digest, expect_refusal, finish_command, leave_midway
from harness import mark, run_command, run_tests

OWN, OTHER = os.getegid(), 54321

# Without this right, root can give a file only a group that it's in, like any other user.
AS_ROOT, AS_MEMBER = [], ["setpriv", "--bounding-set=-chown", "--inh-caps=-chown"]


def new_index(folder, mode, group, new_files_group):
    create(folder, [1])
    assert mark(folder) == 1
    os.chown(folder, -1, new_files_group)
    os.chmod(folder, 0o2775)
    os.chown(f"{folder}/digests", -1, group)
    os.chmod(f"{folder}/digests", mode)


def run_replace(user, folder):
    return run_command("replace", folder, [2], ["--since", "1"], user)


def expect_index_kept(folder, contents, result):
    """The command has to have been refused in one line, on account of the group."""
    expect_refusal(result, "group")
    _, _, said = result
    assert said.count("\n") == 1, (folder, said)
    assert [file.read_bytes() for file in Path(folder).iterdir()] == [contents], folder


def permissions(folder):
    status = os.stat(f"{folder}/digests")
    return status.st_mode & 0o7777, status.st_gid


def test_the_builds_keep_their_group():
    for folder, user, group, new_files_group in [("root", AS_ROOT, OTHER, OWN), ("member", AS_MEMBER, OWN, OTHER)]:
        new_index(folder, 0o660, group, new_files_group)
        if user is AS_MEMBER:
            os.chown(f"{folder}/digests", OTHER, -1)  # It's another member's.
        assert run_replace(user, folder) == SILENT_SUCCESS, folder
        assert permissions(folder) == (0o660, group), (folder, permissions(folder))


def test_the_group_is_kept_or_makes_no_difference_or_replace_is_refused():
    rights = [0, 4, 6, 7]
    for case in itertools.product([AS_ROOT, AS_MEMBER], [OWN, OTHER], [OWN, OTHER], rights, rights):
        user, group, new_files_group, group_rights, others_rights = case
        mode = 0o600 | group_rights << 3 | others_rights
        folder = f"{len(user)}-{group}-{new_files_group}-{mode:o}"
        new_index(folder, mode, group, new_files_group)
        contents = Path(folder, "digests").read_bytes()

        result = run_replace(user, folder)
        can_give = user is AS_ROOT or group in [OWN, new_files_group]
        if not can_give and group_rights != others_rights:
            expect_index_kept(folder, contents, result)
            result, can_give = run_replace(AS_ROOT, folder), True  # The mark is still good.

        assert result == SILENT_SUCCESS, (folder, result)
        assert permissions(folder) == (mode, group if can_give else new_files_group), folder
        assert digest(2) in Path(folder, "digests").read_text(), folder


def test_rights_that_are_given_while_the_list_is_read_count_too():
    for folder, user in [("late-root", AS_ROOT), ("late-member", AS_MEMBER)]:
        new_index(folder, 0o600, OWN, OWN)
        contents = Path(folder, "digests").read_bytes()
        replacer = leave_midway("replace", folder, range(10_000), ["--since", "1"], user)
        os.chown(f"{folder}/digests", -1, OTHER)
        os.chmod(f"{folder}/digests", 0o660)

        result = finish_command(replacer)
        if user is AS_ROOT:
            assert result == SILENT_SUCCESS, result
        else:
            expect_index_kept(folder, contents, result)
        assert permissions(folder) == (0o660, OTHER), folder


def test_root_can_replace_another_users_index_in_a_sticky_folder():
    new_index("sticky", 0o666, OTHER, OWN)
    os.chown("sticky/digests", OTHER, -1)
    os.chmod("sticky", 0o1777)
    assert run_replace(AS_ROOT, "sticky") == SILENT_SUCCESS
    assert permissions("sticky") == (0o666, OTHER)


def test_a_group_in_an_access_list_keeps_its_rights():
    nobody = 0xFFFF_FFFF
    owner, group, builds, mask, others = (1, 6, nobody), (4, 4, nobody), (8, 6, OTHER), (16, 6, nobody), (32, 0, nobody)
    access = struct.pack("<I" + "HHI" * 5, 2, *owner, *group, *builds, *mask, *others)
    new_index("listed", 0o640, OWN, OWN)
    os.setxattr("listed/digests", "system.posix_acl_access", access)
    assert run_replace(AS_MEMBER, "listed") == SILENT_SUCCESS
    assert os.getxattr("listed/digests", "system.posix_acl_access") == access


if os.geteuid() != 0 or subprocess.run(["env", *AS_MEMBER, "true"]).returncode != 0:
    Path(os.environ["SKIP_FILE"]).write_text("it takes root, and setpriv, to set these groups up")
    sys.exit()

run_tests(globals())
