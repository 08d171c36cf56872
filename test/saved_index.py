#!/usr/bin/env python3
"""Runs the commands on indexes that are written out here, as an earlier release left them."""
import json
import re
import subprocess
from pathlib import Path

from harness import PROGRAM, digest, expect_refusal, lines, replace, run_command, run_tests

ODD = digest(1).replace("sha256", "sha2-256+b.x_1")

# It has every kind of line, and ends with an append of layer 5 that never finished.
SAVED = f"""\
layer-index 2 0000000000000253 3cfa0049c2b92f43 13f3f88e0d206d9e
{digest(1)}
{digest(2)}
{digest(3)}
{ODD}
#used 1
-{digest(2)}
#mark 2
{digest(4)}
-{digest(3)}
{digest(5)}
sha256:00"""

SIZES = {digest(5): 16, digest(1): 1, digest(2): 2, ODD: 32, digest(3): 4, digest(4): 8}
WEB_APP = {
    "schemaVersion": 2,
    "name": "web app",
    "layers": [{"digest": layer, "size": size, "mediaType": "tar"} for layer, size in SIZES.items()],
}


def write_index(folder, contents):
    Path(folder).mkdir()
    Path(folder, "digests").write_text(contents)


def test_a_saved_index_answers_a_queue_of_odd_manifests():
    write_index("asked", SAVED)
    queue = [
        WEB_APP,
        {"name": "", "layers": []},
        {"name": "two\nlines", "layers": []},
        {"name": "minus", "layers": [{"digest": digest(1), "size": -1}]},
        {"name": "bare"},
        {"name": "dashes", "layers": [{"digest": digest(1).replace("sha256", "sha--256"), "size": 1}]},
        {"name": "web app", "layers": [{"digest": digest(6), "size": 0}]},
    ]
    Path("queue").write_text("\r\n".join(map(json.dumps, queue)))

    done = subprocess.run([PROGRAM, "diff", "--index", "asked", "queue"], text=True, capture_output=True)
    refused = re.findall(r"line (\d+): the manifest was refused", done.stderr)
    assert (done.returncode, refused) == (1, ["2", "3", "4", "5", "6"]), done
    assert done.stdout == f"""\
stack web app
  shared {digest(1)}
  shared {ODD}
  shared {digest(4)}
  missing {digest(5)} 16
  missing {digest(2)} 2
  missing {digest(3)} 4
  bytes to copy: 22
stack web app
  missing {digest(6)} 0
  bytes to copy: 0
""", done.stdout


def test_a_saved_mark_outlasts_refusals_and_keeps_the_changes_since():
    write_index("changed", SAVED)
    command = [PROGRAM, "remove", "--into", "changed"]
    done = subprocess.run(command, input=f"{digest(4)}\n-{digest(1)}\n", text=True, capture_output=True)
    expect_refusal((done.returncode, done.stdout, done.stderr), "line 2")
    expect_refusal(run_command("create", "changed", [7]), "already")
    expect_refusal(run_command("replace", "changed", [1], ["--since", "2", "--count", "2"]), "--count")

    replace("changed", 2, [])
    got = subprocess.check_output([PROGRAM, "diff", "--index", "changed"], input=json.dumps(WEB_APP), text=True)
    assert got == f"""\
stack web app
  shared {digest(4)}
  missing {digest(5)} 16
  missing {digest(1)} 1
  missing {digest(2)} 2
  missing {ODD} 32
  missing {digest(3)} 4
  bytes to copy: 55
""", got


def test_a_saved_index_with_an_altered_digest_is_refused():
    header = "layer-index 1 00000000000000d1 05bf2c43d2506052 b3d32bf0b6d5d1a2\n"  # For layers 1 and 2.
    write_index("altered", header + lines([1, 3]))
    expect_refusal(run_command("add", "altered", [4]), "damaged")


run_tests(globals())
