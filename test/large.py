#!/usr/bin/env python3
"""Runs a long queue, with one huge manifest in it, against a large index, and then changes that."""
import subprocess

from harness import PROGRAM, add, create, manifest, mark, remove, replace, report, summary

LIMIT = 4_000_000
create("store", range(0, LIMIT, 4))
add("store", range(2, LIMIT, 4))

stacks = [range(start, start + 20) for start in range(0, LIMIT, 200)]
stacks.insert(100, range(LIMIT - 200_000, LIMIT))
queue = "".join(manifest([*stack, stack[1]]) for stack in stacks)

got = subprocess.check_output([PROGRAM, "diff", "--index", "store"], input=queue, text=True)
assert got == "".join(report(shared=stack[::2], missing=stack[1::2]) for stack in stacks)

since = mark("store")
remove("store", range(1, LIMIT, 4))
replace("store", since, range(1, LIMIT, 2))

got = subprocess.check_output([PROGRAM, "diff", "--index", "store"], input=queue, text=True)
assert got == "".join(report(stack[3::4], [n for n in stack if n % 4 != 3]) for stack in stacks)

missing = dict.fromkeys(n for stack in stacks for n in stack if n % 4 != 3)
summed = subprocess.check_output([PROGRAM, "diff", "--index", "store", "--summary"], input=queue, text=True)
assert summed == got + summary(len(stacks), missing)
