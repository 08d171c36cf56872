# Notes

## Open questions about the spec
None.

## Rules that must always hold
1. A stored layer is never reported as missing. While the index is being rebuilt, a lookup waits, and
   if the index can't answer, the stack is reported as unknown. What's stored during the wait counts.
2. A crash of the index doesn't end the differ, or lose a stack from the queue. This starts once the
   program has loaded, and doesn't cover the runtime's helper process. There's no launcher.
3. An answer about one digest is never taken for another's.
4. A digest is accepted only as its algorithm name, a colon and exactly 64 lowercase hex characters.
5. A layer listed twice in one manifest is counted once.
6. The bytes to copy equal the sum of the missing layers' sizes.
7. Once `create` or `add` has succeeded, its digests stay in the index, whatever crashes later.
8. When `diff` exits with 0 or 1, every manifest that was in its queue file by the time of its last
   report or refusal has had exactly one report or refusal. README.md gives the limits.
9. `create` never makes an index from a list whose length differs from `--count`, or from an empty
   list without it, even for a moment.

## Other rules
- Any algorithm name of OCI's form counts: lowercase letters and digits, in parts joined by one of
  `+._-`. The name is part of the digest, so `sha256:X` and `blake3:X` are two layers.
- A manifest that gives one layer two sizes is refused, and the queue goes on.
- Blank lines are skipped, and a manifest's other fields are ignored. `layers` has to be there.
- A size is a whole number from 0 to 2^63 - 1. The total has no such limit.
- A stack's name can't be empty or have control characters. Two stacks may have the same name.
- Shared layers are printed first and then missing ones, each in the manifest's order.
- A refused manifest prints nothing on standard output. Standard error gives its line number.
- Appended lines are handled in order, and their numbers run on. A line that's finished before the
  differ comes to it is one manifest. If the differ gets there first, it takes what's there for the
  last line, which needs no newline.
- If a last line grows after it was refused, the rest of that line is skipped, since it has had its
  refusal. If it grows after it was reported, the rest is another manifest, with the same line number.
- A lookup waits for a rebuild, for `create`, or for an `add` that's writing, however long it takes.
- `add` doesn't wait for a rebuild, but only while the differ reads what was added during it.
- Only `create` starts an index.
- For now, no layer leaves an index. After a cleanup of the store, replace it as README.md says.
- An index that's lost or damaged during a run makes stacks unknown, and the queue goes on.
- A symbolic link that's moved isn't followed. Stacks are then unknown until the differ is started
  again or the link is moved back.
- A damaged file is never repaired or partly used. The differ reads it again for each stack, so it
  recovers as soon as a sound file is put in its place. Damage to lines that the index has already
  read goes unnoticed until the next rebuild, and the answers stay right meanwhile.
- If another folder is renamed into the index's place, the index restarts, which is logged and
  counted as one crash.
- `create` and `add` make FOLDER if it's missing, and leave it there even if they then refuse.
- `create` and `add` read a list in a file only as far as its size when they opened it.
- `--count` goes up to 2^63 - 1. A list that's too long is read to its end, to say how long it is.
- `add` reads the whole file first, and refuses a damaged one, even if a running differ can answer.
- `create` works in FOLDER/digests.new. It removes an earlier draft or an index that has that name,
  and refuses to start if any other file has it.
- A digest that's added twice takes up two lines.
