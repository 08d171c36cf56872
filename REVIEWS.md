# Reviews

## 2027-01-07, of 396654b
Three bugs, all in unusual use. None was found in `--summary` or in the recovery from a crash.

Tried on the built program, with nothing wrong:
- 150 random runs of `diff --summary` against a model, with adds, removals, marks, replacements and
  505 kills of the index among the stacks, and sizes up to 2^63 - 1.
- Odd JSON, sizes and names. Named pipes, non-blocking, closed and full streams, signals, and waits of
  330 s for the queue, the lock and the output. Folders that are nested, linked, or deleted and made again.
- An index of 4 million digests that's replaced over and over under a differ, a manifest of a million
  layers, a million refusals, and `add` among 16 busy differs. Without `--summary`, memory stayed at
  3 MB over 400,000 compared, refused and unknown stacks.

### Bugs
Below, `d() { printf 'sha256:%064d\n' $1; }`, and each starts with `d 1 | main create --into s`.

1. **`diff` never ends, and fills the disk, if its messages go to its own queue.**
   - Input: `echo bad > q; timeout 2 main diff --index s q 2>> q`. A queue of good manifests does the
     same with `>> q 2>&1`.
   - Right: it ends, say by refusing with 2 as `cat q >> q` refuses. A slip in a redirect shouldn't
     fill the disk that the queue and the index are on.
   - Seen: it refused each of its own messages in turn until it was killed. In 2 s the queue grew to
     31 MB, or 66 MB in the second form. With only `>> q` it ends, but refuses each line of its reports.
2. **`replace` isn't refused if a copy is put in its index's place by `cp`.**
   - Input: `main mark --into s; cp s/digests backup`. Start
     `(sleep 5; d 1) | main replace --into s --since 1`, and meanwhile run
     `d 5 | main add --into s; cp backup s/digests`.
   - Right: exit code 2. NOTES.md says that "`replace` is refused if another index, or even a copy, has
     taken its index's place while it ran", and with `mv` for the last `cp` it is.
   - Seen: exit code 0 and no message, and layer 5 is then `missing`. It's the `cp` that loses the
     layer, but `replace` reports success on an index that lacks an `add` made after its mark.
3. **A folder can't be used if its name isn't UTF-8, or has a newline, and the reason given is false.**
   - Input: `d 1 | main create --into "$(printf 'caf\351')"`.
   - Right: an index, or a refusal that says what's wrong with the name.
   - Seen: it makes the folder, and then exits with 2 and `caf\x{e9}: No such file or directory`.
     `diff` says the same.

### For the owner to decide
These gaps may be deliberate, and most are in README.md or NOTES.md. Each was tried, and could hurt.

A wrong or short answer, with exit code 0:
- **A pipe whose writer dies looks finished.** With the writer killed after one of two manifests,
  `diff --summary` printed a summary of 0 bytes, though the second needed a layer. `add` and `remove`
  have no `--count`, so `false | main remove --into s` succeeds, and the layers would then be deleted
  while the index still has them. Is `set -o pipefail` enough?
- **`add` leaves out what's appended to its list's file while it runs,** and that layer is then
  `missing`. `diff` does follow its file, so builds may expect the same.
- **A queue that's renamed over or overwritten loses manifests.** After a rename, the new file's extra
  manifest was in no report and not in the summary. After an overwrite, the old manifest wasn't.
- **`replace` trusts its list and its number.** A short list without `--count` made a stored layer
  `missing`, and so did mark 1 of a lost index, once the new one had a mark 1. A list that still had a
  layer removed before the mark made it `shared` again.
- **`replace` drops the file's group.** A file with mode 660 and another group came back with the group
  of whoever ran `replace`. Builds that write through that group would be locked out.
- **`create` deletes a whole index that's been set aside as FOLDER/digests.new.**

A run that's spoiled or stuck:
- **Exit code 1 doesn't tell an unknown summary from one refused manifest.** A copy job that accepts 1
  and reads only `missing` lines would copy nothing.
- **A manifest that's half written when the differ gets to it is refused,** and is left out of the summary.
- **A damaged index is read again for every stack.** That took 3 s a stack at 4 million digests, so
  5,000 stacks would take four hours to be called unknown.
- **An index that hangs stalls the differ,** with no message (tried for 20 s).
- **Killing the runtime's helper ends the run** with 101, and with no summary of the work so far.
- **Every later stack is unknown** once a link to the folder is moved, or the index crashes after the
  program's own folder has been deleted.

## 2027-01-07, of b6f7dcc
This looked where the review above didn't. The code is the same, so that one's findings still stand.
Two more bugs: one loses data in an unusual setup, and one stalls a large, busy index.

Tried on the built program, with nothing wrong:
- An index of 62 million digests (4.5 GB) under every command, one `add` of 32 million, and a summary
  of 16 million layers.
- On the release build, four builds with their differs and two replacers, all at once for 150 s: 9,564
  changes, 2,797 replacements, 605 killed commands and 2,000 kills of the index.
- One differ through 11,443 kills of an idle index, and one through 6,001 kills during lookups, whose
  memory and descriptors stayed level. Writers that are killed as they wait for the lock. `nohup` and
  other ignored signals. A kill, or a swap of the folder, while a named pipe has no writer yet.
- The release from before `remove` (dca6d24), sharing an index with this one.
- Input from sockets, here-strings, /dev/fd, and deleted or partly read files. Repeated JSON keys and
  sizes with a point. Odd spellings of the folder, and read-only files and folders.

Not tried: several users, a network file system, and a disk that's really full.

### Bugs
`d` is as above.

1. **`add` exits with 0 but is lost, or damages the index, if two folders share its file by a hard link.**
   - Input: `d 1 | main create --into s; cp -al s t`, and then
     `d 2 | main add --into s & d 3 | main add --into t; wait`.
   - Right: layer 2 is shared in `s` and layer 3 in `t`, or else an `add` is refused. Rule 7 in NOTES.md
     says that an `add` that has succeeded stays, and nothing warns against a linked copy.
   - Seen: both exited with 0 in all of 100 runs. In 52, `diff --index s` then called layer 2 `missing`,
     with exit code 0. In 18 the file had lost layer 3, and in 7 it was damaged, so `diff` couldn't start.
2. **After a `replace` among busy builds, builds and differs stall for over a minute.**
   - Input: an index of 40 million digests, a running differ, and 16 loops of
     `d 2 | main add --into s`. Run `mark`, and then `replace` with the same 40 million. This had 4 cores.
   - Right: an `add` takes about as long as before, and a report waits for one rebuild. README.md says
     that builds and differs can go on, and NOTES.md that `replace` "holds others up only as it starts,
     and as it copies the changes since its mark".
   - Seen: once `replace` had taken effect, an `add` took 82 s, where the slowest had taken 23 s. A report
     took 82 s too, against 26 s with no builds. In a run with 20 million, a reader couldn't get the
     folder's lock for 35 s on end, and had never waited 0.1 s before the replacement.

### For the owner to decide
- **A suspended differ can stop every build.** After Ctrl-Z's signal to a busy differ, `add` hung with
  no message in 9 of 60 tries (each given 3 s).
- **`flock FOLDER main add --into FOLDER` hangs** with no message (tried for 5 s). The program locks the
  folder itself, which README.md doesn't say, so a script that guards it that way waits for itself.
- **A hard-linked copy follows the index only until the first `replace`.** After that, a differ on the
  copy called a removed layer shared and an added one missing, with no warning.
- **A move that seems harmless spoils the run at the next crash.** Rename the differ's working folder,
  with a relative `--index`, or move the index's folder and leave a link to it. Reports stay right until
  the index crashes, and from then on stacks are unknown.
- **A relative FOLDER can't be used if a folder above the working one can't be searched.** The reasons
  given mislead: `add` says that it "didn't exist when the program started", and `diff` asks if a link
  has moved.
