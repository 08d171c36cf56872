# Reviews

## 2027-01-07, of 396654b
Three bugs, all in unusual use. None was found in `--summary` or in the recovery from a crash.

Tried on the built program, with nothing wrong:
- 150 random runs of `diff --summary` against a model, with adds, removals, marks, replacements and
  505 kills of the index among the stacks, and sizes up to 2^63 - 1.
- Odd JSON, sizes and names. Named pipes, non-blocking, closed and full streams, signals, and waits of
  330 s for the queue, the lock and the output. Folders that are nested, linked, or deleted and made again.
- An index of 4 million digests that's replaced over and over under a differ, a manifest of a million
  layers, a million refusals, and `add` among 16 busy differs. Without `--summary`, memory stayed at
  3 MB over 400,000 compared, refused and unknown stacks.

### Bugs
Below, `d() { printf 'sha256:%064d\n' $1; }`, and each starts with `d 1 | main create --into s`.

1. **`diff` never ends, and fills the disk, if its messages go to its own queue.**
   - Input: `echo bad > q; timeout 2 main diff --index s q 2>> q`. A queue of good manifests does the
     same with `>> q 2>&1`.
   - Right: it ends, say by refusing with 2 as `cat q >> q` refuses. A slip in a redirect shouldn't
     fill the disk that the queue and the index are on.
   - Seen: it refused each of its own messages in turn until it was killed. In 2 s the queue grew to
     31 MB, or 66 MB in the second form. With only `>> q` it ends, but refuses each line of its reports.
2. **`replace` isn't refused if a copy is put in its index's place by `cp`.**
   - Input: `main mark --into s; cp s/digests backup`. Start
     `(sleep 5; d 1) | main replace --into s --since 1`, and meanwhile run
     `d 5 | main add --into s; cp backup s/digests`.
   - Right: exit code 2. NOTES.md says that "`replace` is refused if another index, or even a copy, has
     taken its index's place while it ran", and with `mv` for the last `cp` it is.
   - Seen: exit code 0 and no message, and layer 5 is then `missing`. It's the `cp` that loses the
     layer, but `replace` reports success on an index that lacks an `add` made after its mark.
3. **A folder can't be used if its name isn't UTF-8, or has a newline, and the reason given is false.**
   - Input: `d 1 | main create --into "$(printf 'caf\351')"`.
   - Right: an index, or a refusal that says what's wrong with the name.
   - Seen: it makes the folder, and then exits with 2 and `caf\x{e9}: No such file or directory`.
     `diff` says the same.

### For the owner to decide
These gaps may be deliberate, and most are in README.md or NOTES.md. Each was tried, and could hurt.

A wrong or short answer, with exit code 0:
- **A pipe whose writer dies looks finished.** With the writer killed after one of two manifests,
  `diff --summary` printed a summary of 0 bytes, though the second needed a layer. `add` and `remove`
  have no `--count`, so `false | main remove --into s` succeeds, and the layers would then be deleted
  while the index still has them. Is `set -o pipefail` enough?
- **`add` leaves out what's appended to its list's file while it runs,** and that layer is then
  `missing`. `diff` does follow its file, so builds may expect the same.
- **A queue that's renamed over or overwritten loses manifests.** After a rename, the new file's extra
  manifest was in no report and not in the summary. After an overwrite, the old manifest wasn't.
- **`replace` trusts its list and its number.** A short list without `--count` made a stored layer
  `missing`, and so did mark 1 of a lost index, once the new one had a mark 1. A list that still had a
  layer removed before the mark made it `shared` again.
- **`replace` drops the file's group.** A file with mode 660 and another group came back with the group
  of whoever ran `replace`. Builds that write through that group would be locked out.
- **`create` deletes a whole index that's been set aside as FOLDER/digests.new.**

A run that's spoiled or stuck:
- **Exit code 1 doesn't tell an unknown summary from one refused manifest.** A copy job that accepts 1
  and reads only `missing` lines would copy nothing.
- **A manifest that's half written when the differ gets to it is refused,** and is left out of the summary.
- **A damaged index is read again for every stack.** That took 3 s a stack at 4 million digests, so
  5,000 stacks would take four hours to be called unknown.
- **An index that hangs stalls the differ,** with no message (tried for 20 s).
- **Killing the runtime's helper ends the run** with 101, and with no summary of the work so far.
- **Every later stack is unknown** once a link to the folder is moved, or the index crashes after the
  program's own folder has been deleted.
