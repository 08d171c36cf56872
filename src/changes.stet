// The five commands that change the index.
import cli
import error
import glue
import grants
import io
import system
import tasks
import ./commands { ChangeOptions, CreateOptions, MarkOptions, ReplaceOptions, index_error }
import ./digest_lists { DigestList, digests_listed }
import ./drafts
import ./index { Change, DigestIndex, Draft, Mark }

pub fn create(options: CreateOptions) {
  claim if succeeds { Draft.publish returned :ok and io.sync_parent returned _ }

  folder = grants.writable(options.into.path())
  save(options.into, if_crashed: "create it again", () => drafts.write_first_index(folder, options))
}

pub fn replace_index(options: ReplaceOptions) {
  claim if succeeds { Draft.publish returned :ok and io.sync_parent returned _ }

  since =
    parse_mark(options.since) else fail error.other("--since isn't a number that `mark` prints")
  folder = grants.writable(options.into.path())
  save(
    options.into,
    if_crashed: "replace it again",
    () => drafts.write_replacement(folder, options, since),
  )
}

// std/cli would refuse a number that's too large for an Int without saying that it's no mark.
fn parse_mark(text: Str) -> Mark? { Mark.of(try text.to_int()) }

pub fn add_or_remove(change: Change, options: ChangeOptions) {
  claim before DigestIndex.apply(_, _, digests) {
    DigestList.next returned none and digests.size == digests_listed()
  }

  claim if succeeds { DigestIndex.apply returned :ok and io.sync_parent returned _ }

  var list = DigestList.open(options.file, if_refused: "nothing was {change.past_tense}")
  listed = list.read_all()
  folder = grants.writable(options.into.path())
  save(options.into, if_crashed: "{change.name} these digests again", () => {
    match DigestIndex.apply(folder, change, listed) {
      :ok => {}
      :failed(e) => fail e
      :timed_out | :canceled | :malformed => fail NoAnswer {}
    }
  })
}

pub fn mark(options: MarkOptions) {
  // It makes one mark, and prints just its number, once that's saved.
  claim DigestIndex.mark.calls.size <= 1
  claim before io.write_stdout {
    DigestIndex.mark returned :ok(_) and io.sync_parent returned _
  }

  claim if succeeds {
    any DigestIndex.mark returned :ok(number) { io.printed() == "{number}\n".bytes }
  }

  folder = grants.writable(options.into.path())
  number = save(options.into, if_crashed: "mark it again", () => {
    match DigestIndex.mark(folder) {
      :ok(newest) => newest
      :failed(e) => fail e
      :timed_out | :canceled | :malformed => fail NoAnswer {}
    }
  })

  io.write_stdout("{number}\n")
}

// Runs a command's calls to the index, and words its crash or its error for the user.
fn save<R: Copy + Owned, E: Copy>(
  into: cli.File,
  if_crashed: Str,
  work: concurrent fn() -> R fails E | glue.LibraryError,
) -> R {
  saved = tasks.isolated(work) catch e {
    match e {
      tasks.StopReport(_) =>
        fail error.other("the index crashed, so {system.unquoted_line(if_crashed)}")
      glue.LibraryError(refusal) => fail index_error(into, refusal.message)
      else => fail e
    }
  }

  io.sync_parent(into.path())  // The folder may be new, or just have been renamed into place.
  saved
}
