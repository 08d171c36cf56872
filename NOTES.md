# Notes

## Open questions about the spec
None.

## Rules that must always hold
1. A stored layer is never reported as missing. While the index is being rebuilt, a lookup waits, and
   if the index can't answer, the stack or the summary is reported as unknown. What's stored during
   the wait counts.
2. A crash of the index doesn't end the differ, or lose a stack from the queue. This starts once the
   program has loaded, and doesn't cover the runtime's helper process. There's no launcher.
3. An answer about one digest is never taken for another's.
4. A digest is accepted only as its algorithm name, a colon and exactly 64 lowercase hex characters.
5. A layer listed twice in one manifest is counted once.
6. The bytes to copy equal the sum of the missing layers' sizes.
7. Once `create` or `add` has succeeded, its digests stay in the index until `remove` or `replace`
   takes them out, whatever crashes later.
8. When `diff` exits with 0 or 1, every manifest that was in its queue file by the time of its last
   report or refusal has had exactly one report or refusal. README.md gives the limits.
9. `create` and `replace` never make an index from a list whose length differs from `--count`, or
   from an empty list without it, even for a moment.
10. No replacement undoes an `add` or a `remove` that succeeded after its mark.
11. Once `remove` has succeeded, no later lookup calls its digests shared, whatever crashes, until an
    `add` or a replacement with a later mark brings them back.
12. A layer that's in the index both before and after a change is never reported as missing.
13. Each report, and the summary, comes from one state of the index, never from part of a change.
14. Under a crash or a power cut, `remove`, `mark` and `replace` are each all or nothing, and last
    once they've succeeded. A refusal leaves the index as it was.
15. Only an index's newest mark lets it be replaced, and only once.
16. No layer appears twice in the summary, however many stacks list it.
17. The summary's bytes to copy equal the sum of the sizes on its `missing` lines. An unknown summary
    has no such lines, and no number.
18. Without `--summary`, `diff` prints only its reports, and its memory doesn't grow with the queue.
19. A change that exited with 0 lasts, whichever linked folder it was made through.
20. `diff` never works through a queue file that's also its own output.
21. `replace` never takes away the rights of the index's group.

## Other rules
- Any algorithm name of OCI's form counts: lowercase letters and digits, in parts joined by one of
  `+._-`. The name is part of the digest, so `sha256:X` and `blake3:X` are two layers.
- A manifest that gives one layer two sizes is refused, and the queue goes on.
- Blank lines are skipped, and a manifest's other fields are ignored. `layers` has to be there.
- A size is a whole number from 0 to 2^63 - 1. The total has no such limit.
- A stack's name can't be empty or have control characters. Two stacks may have the same name.
- Shared layers are printed first and then missing ones, each in the manifest's order.
- A refused manifest prints nothing on standard output. Standard error gives its line number.
- Appended lines are handled in order, and their numbers run on. A line that's finished before the
  differ comes to it is one manifest. If the differ gets there first, it takes what's there for the
  last line, which needs no newline.
- If a last line grows after it was refused, the rest of that line is skipped, since it has had its
  refusal. If it grows after it was reported, the rest is another manifest, with the same line number.
- If `diff` can't tell whether an output is its queue, as when the file's path is over 4 KB long, it
  exits with 2.
- An unknown stack counts in the summary's `stacks`, and its layers are asked about again with the
  rest. The exit code is still 1, even if the summary then has an answer for them.
- A layer's size and place in the summary come from every stack that lists it, even one whose report
  called it shared or unknown.
- A summary that has no layers to ask about says 0 bytes, even if the index can't answer.
- The queue has ended before the summary is worked out, so a line that's appended while that waits for
  a rebuild isn't read.
- A lookup waits for a rebuild, for `create`, or for a change that's being written, however long it
  takes. `replace` holds others up only as it starts, and as it copies the changes since its mark.
- A change doesn't wait for a rebuild, or for another command's check of the file, but only while they
  read the last 64 KB that came meanwhile. One that has fallen further behind four times in a row reads
  all the rest while changes wait.
- Only `create` starts an index.
- A change counts as after a mark if it's written after it, even if its command started earlier.
- `replace` checks the index and the mark before it reads its list, and again afterward.
- Several `replace` commands may run at once. The first to finish with the newest mark takes effect.
- `replace` is refused if another index, or even a copy, has taken its index's place while it ran.
- `replace` looks at the index's permissions before it reads its list, and again afterward. If they
  change in the moments after that, it's refused, and can be run again.
- Root has no special right to read or write the index, but can give a replacement any group. It keeps
  the owner too.
- An index that has an access list keeps it. It's replaced only by a user who can keep its group.
- A mark whose number couldn't be printed still counts, and so overtakes the one before it.
- An index that's lost or damaged during a run makes stacks unknown, and the queue goes on.
- A symbolic link that's moved isn't followed. Stacks are then unknown until the differ is started
  again or the link is moved back.
- A damaged file is never repaired or partly used. The differ reads it again for each stack, so it
  recovers as soon as a sound file is put in its place. Damage to lines that the index has already
  read goes unnoticed until the next rebuild, and the answers stay right meanwhile.
- If another folder is renamed into the index's place, the index restarts, which is logged and
  counted as one crash.
- Every command but `diff` makes FOLDER if it's missing, and leaves it there even if it then refuses.
- A list in a file is read only as far as its size when it was opened.
- `--count` goes up to 2^63 - 1. A list that's too long is read to its end, to say how long it is.
- `add`, `remove`, `mark` and `replace` read the whole file first, and refuse a damaged one, even if
  a running differ can answer.
- `create` works in FOLDER/digests.new. It removes an earlier draft or an index that has that name,
  and refuses to start if any other file has it.
- `replace` works in FOLDER/digests.new.X, where X is 16 random hex digits. It removes the drafts
  that killed replacements have left under such names, and leaves other files alone.
- Each digest that's added or removed takes up a line, even if it changes nothing, and so does each
  mark. A replacement drops the lines from before its mark.
