# Notes

## Open questions about the spec
- **Does rule 2 have to cover the program's own loading?** It isn't met for about the first 2 ms.
  Stet's runtime loads the index before main runs, and ends the program if it dies then, or while its
  handle is made. Nothing has been read from the queue, so running it again is safe. To do that
  unaided would take a second program, which starts this one. Nor is it met if the runtime's helper
  process, which starts the index, is killed: the run ends with 101 at the next stack.
- **Should the differ wait for a file that's lost or damaged?** It goes on through the queue and calls
  each stack unknown, which takes seconds if the file is gone, and a rebuild for each stack if it's
  damaged. Waiting would keep the queue, but stall it until someone steps in.
- **Will the index be swapped by moving a symbolic link?** The sandbox follows one only at the start,
  so stacks are then unknown until the differ is started again or the link is moved back. To follow
  it, the index would need the right to read every folder that the link might lead to.
- **Which algorithm names count?** The spec lists none, so any name of the form that OCI gives is
  accepted: lowercase letters and digits, in parts joined by one of `+._-`. The name is part of the
  digest, so `sha256:X` and `blake3:X` are two layers. If only `sha256` was meant, narrow `is_digest`.
- **What if a manifest gives one layer two sizes?** No total would be right, so that manifest is
  refused, and the queue goes on.
- **Can a layer leave the store?** The spec doesn't say so, and the index only grows. After a
  cleanup, `create` an index in another folder and rename its file over the old one, with no `add`
  from the listing to the rename.
- **May `add` start an index?** It used to, and now only `create` does, so a script's first `add` has
  to change. `add` can't tell a new store from one whose index was lost, which would break rule 1.

## Rules that must always hold
1. A stored layer is never reported as missing. While the index is being rebuilt, a lookup waits, and
   if the index can't answer, the stack is reported as unknown. What's stored during the wait counts.
2. A crash of the index doesn't end the differ, or lose a stack from the queue.
3. An answer about one digest is never taken for another's.
4. A digest is accepted only as its algorithm name, a colon and exactly 64 lowercase hex characters.
5. A layer listed twice in one manifest is counted once.
6. The bytes to copy equal the sum of the missing layers' sizes.
7. Once `create` or `add` has succeeded, its digests stay in the index, whatever crashes later.
8. When `diff` exits with 0 or 1, every manifest that was in its queue file by the time of its last
   report or refusal has had exactly one report or refusal. README.md gives the limits.
9. `create` never makes an index from a list whose length differs from `--count`, or from an empty
   list without it, even for a moment.

## Other rules
- Blank lines are skipped, and a manifest's other fields are ignored. `layers` has to be there.
- A size is a whole number from 0 to 2^63 - 1. The total has no such limit.
- A stack's name can't be empty or have control characters. Two stacks may have the same name.
- Shared layers are printed first and then missing ones, each in the manifest's order.
- A refused manifest prints nothing on standard output. Standard error gives its line number.
- Appended lines are handled in order, and their numbers run on. A line that's finished before the
  differ comes to it is one manifest. If the differ gets there first, it takes what's there for the
  last line, which needs no newline.
- If a last line grows after it was refused, the rest of that line is skipped, since it has had its
  refusal. If it grows after it was reported, the rest is another manifest, with the same line number.
- A lookup waits for a rebuild, for `create`, or for an `add` that's writing, however long it takes.
- `add` doesn't wait for a rebuild, but only while the differ reads what was added during it.
- A damaged file is never repaired or partly used. The differ reads it again for each stack, so it
  recovers as soon as a sound file is put in its place. Damage to lines that the index has already
  read goes unnoticed until the next rebuild, and the answers stay right meanwhile.
- If another folder is renamed into the index's place, the index restarts, which is logged and
  counted as one crash.
- `create` and `add` make FOLDER if it's missing, and leave it there even if they then refuse.
- `create` and `add` read a list in a file only as far as its size when they opened it.
- `--count` goes up to 2^63 - 1. A list that's too long is read to its end, to say how long it is.
- `add` reads the whole file first, and refuses a damaged one, even if a running differ can answer.
- `create` works in FOLDER/digests.new. It removes an earlier draft or an index that has that name,
  and refuses to start if any other file has it.
- A digest that's added twice takes up two lines.
