#!/usr/bin/env python3
"""Replaces an index whose group isn't the one that a new file would get."""
import os
import subprocess
import sys
from pathlib import Path

from harness import PROGRAM, create, lines, mark

OWN, OTHER = os.getegid(), 54321

# Without this right, root can give a file only a group that it's in, like any other user.
AS_ROOT, AS_MEMBER = [], ["setpriv", "--bounding-set=-chown", "--inh-caps=-chown"]


def new_index(folder, mode, group, new_files_group):
    create(folder, [1])
    assert mark(folder) == 1
    os.chown(folder, -1, new_files_group)
    os.chmod(folder, 0o2775)
    os.chown(f"{folder}/digests", -1, group)
    os.chmod(f"{folder}/digests", mode)


def run_replace(user, folder):
    command = [*user, PROGRAM, "replace", "--into", folder, "--since", "1"]
    return subprocess.run(command, input=lines([2]), text=True, capture_output=True)


def permissions(folder):
    status = os.stat(f"{folder}/digests")
    return status.st_mode & 0o7777, status.st_gid


def test_the_builds_keep_their_group():
    for folder, user, group, new_files_group in [("root", AS_ROOT, OTHER, OWN), ("member", AS_MEMBER, OWN, OTHER)]:
        new_index(folder, 0o660, group, new_files_group)
        assert run_replace(user, folder).returncode == 0, folder
        assert permissions(folder) == (0o660, group), (folder, permissions(folder))


if os.geteuid() != 0 or subprocess.run(["env", *AS_MEMBER, "true"]).returncode != 0:
    Path(os.environ["SKIP_FILE"]).write_text("it takes root, and setpriv, to set these groups up")
    sys.exit()

test_the_builds_keep_their_group()
