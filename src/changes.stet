// The five commands that change the index.
import cli
import error
import file_details
import glue
import grants
import io
import system
import tasks
import ./commands { ChangeOptions, Count, CreateOptions, MarkOptions, ReplaceOptions, index_error }
import ./digest_lists { DigestList, digests_listed }
import ./digests { Digest }
import ./index { Change, DigestIndex, Draft, Mark }

// How many digests `create` or `replace` holds in memory.
pub const batch_size = 4096

fn write_batch(edit draft: Draft, batch: [Digest]) {
  match draft.write(batch) {
    :ok => {}
    :failed(e) => fail e
    :timed_out | :canceled | :malformed => fail NoAnswer {}
  }
}

// A list can't show that it's whole, since a pipe whose writer has died looks finished.
fn check_length(length: Int, count: Count?) {
  match count {
    some(expected) => if length != expected {
      fail error.other(
        "the list's length is {length} but --count is {expected}, so no index was made"
      )
    }
    none => if length == 0 {
      fail error.other(
        "the list has no digests, so no index was made (an empty store takes --count 0)"
      )
    }
  }
}

fn begin_draft(folder: grants.Writable, since: Mark?) -> Draft {
  match since {
    none => match Draft.begin(folder) {
      :ok(draft) => draft
      :failed(e) => fail e
      :timed_out | :canceled | :malformed => fail NoAnswer {}
    }
    some(mark) => match Draft.begin_replacement(folder, mark) {
      :ok(draft) => draft
      :failed(e) => fail e
      :timed_out | :canceled | :malformed => fail NoAnswer {}
    }
  }
}

// The files of an index and of the draft that's to take its place.
type Replacement { index_file: io.File, draft_file: io.File }

// Returns none if the index has just been lost or moved, which `Draft.publish` will report.
fn Replacement.open(options: ReplaceOptions, draft: Draft) -> Replacement? {
  {
    folder = io.Folder.open_to_edit(options.into.path())
    Replacement {
      index_file: io.open("{options.into.path()}/{index.file_name}"),
      draft_file: folder.open_to_write(draft.name(), create: false),
    }
  } catch io.Error { reason: :missing, .. } {
    none
  }
}

// The C code can't set a file's group from its sandbox.
fn Replacement.keep_permissions(self, into: cli.File) {
  if not file_details.copy_permissions(@index_file, @draft_file) {
    fail index_error(into, "you can't give a new file the index's group, so nothing was replaced")
  }
}

// No differ sees the index until it has the whole list, since it would call the rest missing.
// With a mark, this replaces the folder's index, and without one it starts it. The caller grants
// `into` as `folder`, and `replace` passes its options too, since only from those can the limits
// tell where the path came from.
fn write_index(
  folder: grants.Writable,
  into: cli.File,
  file: cli.File?,
  count: Count?,
  since: Mark?,
  replacing: ReplaceOptions?,
) {
  claim before Draft.publish {
    DigestList.next returned none and every Draft.write returned outcome { outcome is :ok }
  }

  // The draft is given as many digests as the list has lines that aren't blank.
  claim before Draft.publish { digests_written() == digests_listed() }

  // A new index has as many digests as `--count` says, and isn't empty unless that says so.
  claim before Draft.publish {
    if count is some(given) { digests_written() == given } else { digests_written() > 0 }
  }

  claim before Draft.begin { since is none }
  claim before Draft.begin_replacement(_, mark) { since == mark }
  claim if succeeds { Draft.publish returned :ok }

  // The list is opened first, so that its name can't lead to the new draft.
  var list =
    DigestList.open(file, if since is none { "nothing was added" } else { "nothing was replaced" })
  var draft = begin_draft(folder, since)
  replacement = if replacing is some(options) { Replacement.open(options, draft) } else { none }
  if replacement is some(files) { files.keep_permissions(into) }

  var batch = List<Digest>(), length = 0
  while list.next() is some(digest) {
    invariant length == digests_listed() and length == digests_written() + batch.size

    length += 1
    batch.push(digest)
    if batch.size == batch_size {
      write_batch(edit draft, batch)
      batch.clear()
    }
  }

  check_length(length, count)
  write_batch(edit draft, batch)

  // The index's permissions may have changed while the list was read.
  if replacement is some(files) { files.keep_permissions(into) }
  match draft.publish() {
    :ok => {}
    :failed(e) => fail e
    :timed_out | :canceled | :malformed => fail NoAnswer {}
  }
}

// How many digests have been given to a draft so far.
spec fn digests_written() -> Int { Draft.write.calls.sum(call => call.args.digests.size) }

pub fn create(options: CreateOptions) {
  claim if succeeds { Draft.publish returned :ok and io.sync_parent returned _ }

  folder = grants.writable(options.into.path())
  save(
    options.into,
    if_crashed: "create it again",
    () => write_index(folder, options.into, options.file, options.count, none, none),
  )
}

// std/cli would refuse a number that's too large for an Int without saying that it's no mark.
fn parse_mark(text: Str) -> Mark? { Mark.of(try text.to_int()) }

pub fn replace_index(options: ReplaceOptions) {
  claim if succeeds { Draft.publish returned :ok and io.sync_parent returned _ }

  since =
    parse_mark(options.since) else fail error.other("--since isn't a number that `mark` prints")
  folder = grants.writable(options.into.path())
  save(
    options.into,
    if_crashed: "replace it again",
    () => write_index(folder, options.into, options.file, options.count, since, options),
  )
}

pub fn add_or_remove(change: Change, options: ChangeOptions) {
  claim before DigestIndex.apply(_, _, digests) {
    DigestList.next returned none and digests.size == digests_listed()
  }

  claim if succeeds { DigestIndex.apply returned :ok and io.sync_parent returned _ }

  var list = DigestList.open(options.file, if_refused: "nothing was {change.past_tense}")
  listed = list.read_all()
  folder = grants.writable(options.into.path())
  save(options.into, if_crashed: "{change.name} these digests again", () => {
    match DigestIndex.apply(folder, change, listed) {
      :ok => {}
      :failed(e) => fail e
      :timed_out | :canceled | :malformed => fail NoAnswer {}
    }
  })
}

pub fn mark(options: MarkOptions) {
  // It makes one mark, and prints just its number, once that's saved.
  claim DigestIndex.mark.calls.size <= 1
  claim before io.write_stdout {
    DigestIndex.mark returned :ok(_) and io.sync_parent returned _
  }

  claim if succeeds {
    any DigestIndex.mark returned :ok(number) { io.printed() == "{number}\n".bytes }
  }

  folder = grants.writable(options.into.path())
  number = save(options.into, if_crashed: "mark it again", () => {
    match DigestIndex.mark(folder) {
      :ok(newest) => newest
      :failed(e) => fail e
      :timed_out | :canceled | :malformed => fail NoAnswer {}
    }
  })

  io.write_stdout("{number}\n")
}

// Runs a command's calls to the index, and words its crash or its error for the user.
fn save<R: Copy + Owned, E: Copy>(
  into: cli.File,
  if_crashed: Str,
  work: concurrent fn() -> R fails E | glue.LibraryError,
) -> R {
  saved = tasks.isolated(work) catch e {
    match e {
      tasks.StopReport(_) =>
        fail error.other("the index crashed, so {system.unquoted_line(if_crashed)}")
      glue.LibraryError(refusal) => fail index_error(into, refusal.message)
      else => fail e
    }
  }

  io.sync_parent(into.path())  // The folder may be new, or just have been renamed into place.
  saved
}
