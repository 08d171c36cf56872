# Notes

## Open questions about the spec
None.

## Rules that must always hold
1. A stored layer is never reported as missing, even during a rebuild, or a change that keeps it. A
   lookup waits for a rebuild, and what's stored during the wait counts. If the index can't answer,
   the stack or the summary is reported as unknown.
2. Each report, and the summary, comes from one state of the index, never from part of a change. An
   answer about one digest is never taken for another's.
3. A crash of the index doesn't end the differ, or lose a stack from the queue. This starts once the
   program has loaded, and doesn't cover the runtime's helper process.
4. When `diff` exits with 0 or 1, every manifest that was in its queue file by the time of its last
   report or refusal has had exactly one report or refusal. README.md gives the limits.
5. `diff` never works through a queue file that's also its own output.
6. Without `--summary`, `diff` prints only its reports, and its memory doesn't grow with the queue.
7. A digest is accepted only as its algorithm name, a colon and exactly 64 lowercase hex characters.
8. A layer is counted once in a report and once in the summary, however often it's listed.
9. The bytes to copy, in a report or the summary, equal the sum of the sizes on its `missing` lines.
   An unknown one has no such lines, and no number.
10. `create`, `add`, `remove`, `mark` and `replace` are each all or nothing, and a refusal leaves the
    index as it was. Once one has exited with 0, every later lookup sees it, whatever crash or power
    cut follows, and whichever linked folder it went through. Only a later command undoes it.
11. No replacement undoes an `add` or a `remove` that succeeded after its mark.
12. Only an index's newest mark lets it be replaced, and only once.
13. `create` and `replace` never make an index from a list whose length differs from `--count`, or
    from an empty list without it, even for a moment.
14. `replace` never takes away the rights of the index's group.

## Other rules
Digests and manifests:
- Any algorithm name of OCI's form counts: lowercase letters and digits, in parts joined by one of
  `+._-`. The name is part of the digest, so `sha256:X` and `blake3:X` are two layers.
- A manifest has to have `layers`, and can't give one layer two sizes. Other fields are ignored.
- A size is a whole number from 0 to 2^63 - 1. The total has no such limit.
- A stack's name can't be empty or have control characters. Two stacks may have the same name.
- Shared layers are printed first and then missing ones, each in the manifest's order.

The queue and its summary:
- Appended lines are handled in order, and their numbers run on. A line that's finished before the
  differ comes to it is one manifest. If the differ gets there first, it takes what's there for the
  last line, which needs no newline.
- If a last line grows after it was refused, the rest of that line is skipped, since it has had its
  refusal. If it grows after it was reported, the rest is another manifest, with the same line number.
- If `diff` can't tell whether an output is its queue, as when the file's path is over 4 KB long, it
  exits with 2.
- An unknown stack counts in the summary's `stacks`, and its layers are asked about again with the
  rest. The exit code is still 1, even if the summary then has an answer for them.
- A layer's size and place in the summary come even from a stack whose report called it shared or
  unknown.
- A summary that has no layers to ask about says 0 bytes, even if the index can't answer.
- A line that's appended while the summary waits for a rebuild isn't read.

Waiting:
- A lookup waits for a rebuild, for `create`, or for a change that's being written, however long it
  takes. `replace` holds others up only as it starts, and as it copies the changes since its mark.
- A change doesn't wait for a rebuild, or for another command's check of the file, but only while they
  read the last 64 KB that came meanwhile. One that has fallen further behind four times in a row reads
  all the rest while changes wait.

Changing the index:
- Every command but `diff` makes FOLDER if it's missing, and leaves it there even if it then refuses.
- `--count` goes up to 2^63 - 1. A list that's too long is read to its end, to say how long it is.
- Each digest that's added or removed takes up a line, even if it changes nothing, and so does each
  mark. A replacement drops the lines from before its mark.
- `create` works in FOLDER/digests.new. It removes an earlier draft or an index that has that name,
  and refuses to start if any other file has it.
- `replace` works in FOLDER/digests.new.X, where X is 16 random hex digits. It removes the drafts
  that killed replacements have left under such names, and leaves other files alone.

Marks and replacements:
- A change counts as after a mark if it's written after it, even if its command started earlier.
- A mark whose number couldn't be printed still counts, and so overtakes the one before it.
- `replace` checks the index and the mark before it reads its list, and again afterward. Several may
  run at once, and the first to finish with the newest mark takes effect.
- `replace` is refused if another file, even a copy, has taken its index's name while it ran, as by a
  rename. A copy that's written over the file in place, as by `cp`, is trusted, like an old backup.

Permissions:
- `replace` looks at the index's permissions before it reads its list, and again afterward. If they
  change in the moments after that, it's refused, and can be run again.
- Root has no special right to read or write the index, but can give a replacement any group. It keeps
  the owner too.
- An index that has an access list keeps it. It's replaced only by a user who can keep its group.
- Only root can replace an index whose mode gives its owner no right to write.

Damage and folders:
- A damaged file is never repaired or partly used. The differ reads it again for each stack, so it
  recovers as soon as a sound file is put in its place.
- A running differ doesn't notice damage to lines that its index has already read until the next
  rebuild. Its answers stay right meanwhile, though changes are refused.
- If another folder is renamed into the index's place, the index restarts, which is logged and
  counted as one crash.
- A running differ doesn't follow a symbolic link that's moved. Stacks are then unknown until it's
  started again or the link is moved back.
- Stacks are unknown after the next crash if the differ's working folder is moved and `--index` is
  relative, if the index's folder is moved and a link is left, or if the program's folder is deleted.
- A folder is refused, with a misleading reason, if its name isn't UTF-8 or has a newline, or if it's
  relative and a folder above the working one can't be searched.
