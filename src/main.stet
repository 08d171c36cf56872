// Runs the command that the command line names, and gives its exit code.
import cli
import error
import file_details
import grants
import io
import system
import tasks
import ./commands {
  ChangeOptions, Command, Count, CreateOptions, DiffOptions, MarkOptions, ReplaceOptions,
}
import ./diffs { Diff }
import ./digest_lists { DigestList, digests_listed }
import ./digests { Digest }
import ./index { DigestIndex, Draft, Index, Mark }
import ./lookups
import ./manifests { Stack }
import ./queues { Queue }
import ./summaries { Summary }

// How many digests `create` or `replace` holds in memory.
const batch_size = 4096

fn index_error(folder: cli.File, reason: Str) -> error.Error {
  error.other("{folder}: {system.unquoted_line(reason)}")
}

fn write_batch(edit draft: Draft, batch: [Digest], into: cli.File) {
  match draft.write(batch) {
    :ok => {}
    :failed(e) => fail index_error(into, e.message)
    :timed_out | :canceled | :malformed => fail NoAnswer {}
  }
}

// A list can't show that it's whole, since a pipe whose writer has died looks finished.
fn check_length(length: Int, count: Count?) {
  match count {
    some(expected) => if length != expected {
      fail error.other(
        "the list's length is {length} but --count is {expected}, so no index was made"
      )
    }
    none => if length == 0 {
      fail error.other(
        "the list has no digests, so no index was made (an empty store takes --count 0)"
      )
    }
  }
}

fn begin_draft(folder: grants.Writable, into: cli.File, since: Mark?) -> Draft {
  match since {
    none => match Draft.begin(folder) {
      :ok(draft) => draft
      :failed(e) => fail index_error(into, e.message)
      :timed_out | :canceled | :malformed => fail NoAnswer {}
    }
    some(mark) => match Draft.begin_replacement(folder, mark) {
      :ok(draft) => draft
      :failed(e) => fail index_error(into, e.message)
      :timed_out | :canceled | :malformed => fail NoAnswer {}
    }
  }
}

// The files of an index and of the draft that's to take its place.
type Replacement { index_file: io.File, draft_file: io.File }

// Returns none if the index has just been lost or moved, which `Draft.publish` will report.
fn Replacement.open(options: ReplaceOptions, draft: Draft) -> Replacement? {
  {
    folder = io.Folder.open_to_edit(options.into.path())
    Replacement {
      index_file: io.open("{options.into.path()}/{index.file_name}"),
      draft_file: folder.open_to_write(draft.name(), create: false),
    }
  } catch io.Error { reason: :missing, .. } {
    none
  }
}

// The C code can't set a file's group from its sandbox.
fn Replacement.keep_permissions(self, into: cli.File) {
  if not file_details.copy_permissions(@index_file, @draft_file) {
    fail index_error(into, "you can't give a new file the index's group, so nothing was replaced")
  }
}

// No differ sees the index until it has the whole list, since it would call the rest missing.
// With a mark, this replaces the folder's index, and without one it starts it. The caller grants
// `into` as `folder`, and `replace` passes its options too, since only from those can the limits
// tell where the path came from.
fn write_index(
  folder: grants.Writable,
  into: cli.File,
  file: cli.File?,
  count: Count?,
  since: Mark?,
  replacing: ReplaceOptions?,
) {
  claim before Draft.publish {
    DigestList.next returned none and every Draft.write returned outcome { outcome is :ok }
  }

  // The draft is given as many digests as the list has lines that aren't blank.
  claim before Draft.publish { digests_written() == digests_listed() }

  // A new index has as many digests as `--count` says, and isn't empty unless that says so.
  claim before Draft.publish {
    if count is some(given) { digests_written() == given } else { digests_written() > 0 }
  }

  claim before Draft.begin { since is none }
  claim before Draft.begin_replacement(_, mark) { since == mark }
  claim if succeeds { Draft.publish returned :ok and io.sync_parent returned _ }

  // The list is opened first, so that its name can't lead to the new draft.
  var list =
    DigestList.open(file, if since is none { "nothing was added" } else { "nothing was replaced" })
  var draft = begin_draft(folder, into, since)
  replacement = if replacing is some(options) { Replacement.open(options, draft) } else { none }
  if replacement is some(files) { files.keep_permissions(into) }

  var batch = List<Digest>(), length = 0
  while list.next() is some(digest) {
    invariant length == digests_listed() and length == digests_written() + batch.size

    length += 1
    batch.push(digest)
    if batch.size == batch_size {
      write_batch(edit draft, batch, into)
      batch.clear()
    }
  }

  check_length(length, count)
  write_batch(edit draft, batch, into)

  // The index's permissions may have changed while the list was read.
  if replacement is some(files) { files.keep_permissions(into) }
  match draft.publish() {
    :ok => io.sync_parent(into.path())  // The folder may be new.
    :failed(e) => fail index_error(into, e.message)
    :timed_out | :canceled | :malformed => fail NoAnswer {}
  }
}

// How many digests have been given to a draft so far.
spec fn digests_written() -> Int { Draft.write.calls.sum(call => call.args.digests.size) }

fn create(options: CreateOptions) {
  folder = grants.writable(options.into.path())
  tasks.isolated(
    () => write_index(folder, options.into, options.file, options.count, none, none)
  ) catch tasks.StopReport(_) {
    fail error.other("the index crashed, so create it again")
  }
}

// std/cli would refuse a number that's too large for an Int without saying that it's no mark.
fn parse_mark(text: Str) -> Mark? { Mark.of(try text.to_int()) }

fn replace_index(options: ReplaceOptions) {
  since =
    parse_mark(options.since) else fail error.other("--since isn't a number that `mark` prints")
  folder = grants.writable(options.into.path())
  tasks.isolated(
    () => write_index(folder, options.into, options.file, options.count, since, options)
  ) catch tasks.StopReport(_) {
    fail error.other("the index crashed, so replace it again")
  }
}

fn add(options: ChangeOptions) {
  claim before DigestIndex.add(_, digests) {
    DigestList.next returned none and digests.size == digests_listed()
  }

  claim if succeeds { DigestIndex.add returned :ok and io.sync_parent returned _ }

  var list = DigestList.open(options.file, if_refused: "nothing was added")
  added = list.read_all()
  folder = grants.writable(options.into.path())
  outcome = tasks.isolated(() => DigestIndex.add(folder, added)) catch tasks.StopReport(_) {
    fail error.other("the index crashed, so add these digests again")
  }

  match outcome {
    :ok => io.sync_parent(options.into.path())  // The folder may just have been renamed into place.
    :failed(e) => fail index_error(options.into, e.message)
    :timed_out | :canceled | :malformed => fail NoAnswer {}
  }
}

fn remove(options: ChangeOptions) {
  claim before DigestIndex.remove(_, digests) {
    DigestList.next returned none and digests.size == digests_listed()
  }

  claim if succeeds {
    DigestIndex.remove returned :ok and io.sync_parent returned _
  }

  var list = DigestList.open(options.file, if_refused: "nothing was removed")
  removed = list.read_all()
  folder = grants.writable(options.into.path())
  outcome = tasks.isolated(() => DigestIndex.remove(folder, removed)) catch tasks.StopReport(_) {
    fail error.other("the index crashed, so remove these digests again")
  }

  match outcome {
    :ok => io.sync_parent(options.into.path())
    :failed(e) => fail index_error(options.into, e.message)
    :timed_out | :canceled | :malformed => fail NoAnswer {}
  }
}

fn mark(options: MarkOptions) {
  // It makes one mark, and prints just its number, once that's saved.
  claim DigestIndex.mark.calls.size <= 1
  claim before io.write_stdout {
    DigestIndex.mark returned :ok(_) and io.sync_parent returned _
  }

  claim if succeeds {
    any DigestIndex.mark returned :ok(number) { io.printed() == "{number}\n".bytes }
  }

  folder = grants.writable(options.into.path())
  outcome = tasks.isolated(() => DigestIndex.mark(folder)) catch tasks.StopReport(_) {
    fail error.other("the index crashed, so mark it again")
  }

  match outcome {
    :ok(number) => {
      io.sync_parent(options.into.path())
      io.write_stdout("{number}\n")
    }
    :failed(e) => fail index_error(options.into, e.message)
    :timed_out | :canceled | :malformed => fail NoAnswer {}
  }
}

fn warn(line_number: Int, problem: Str) {
  Log.line("layerdiff: line {line_number}: {system.unquoted_line(problem)}")
}

type Outcome = compared(Stack) | unknown(Stack) | refused

// The report is written at once, since the next manifest may be hours away.
fn diff_stack(index: Index, line_number: Int, line: [u8]) -> Outcome {
  // The line is read once, and it's that stack that's compared.
  claim manifests.parse.calls.size == 1 and manifests.parse(line) called
  claim lookups.compare.calls.size <= 1
  claim before lookups.compare(_, sizes) {
    any manifests.parse returned parsed { identical(parsed.sizes, sizes) }
  }

  // It gets one refusal, one report of its comparison, or one report that it's unknown.
  claim if succeeds {
    (manifests.parse failed _ and warn(line_number) called and io.printed() == [])
      or any manifests.parse returned stack {
        (any lookups.compare returned diff { io.printed() == diffs.report(stack.name, diff).bytes })
          or (lookups.compare failed _ and io.printed() == diffs.unknown_report(stack).bytes)
      }
  }

  claim if succeeds { (result is :compared(_)) == (lookups.compare returned _) }
  claim if succeeds { (result is :refused) == (manifests.parse failed _) }
  claim if succeeds and result is :compared(stack) | :unknown(stack) {
    any manifests.parse returned parsed { identical(parsed, stack) }
  }

  claim if succeeds {
    warn.calls.size == if result is :compared(_) { 0 } else { 1 }
  }

  claim fails == (io.write_stdout failed _)

  stack = manifests.parse(line) catch e {
    warn(line_number, "the manifest was refused: {e}")
    return :refused
  }

  diff = lookups.compare(index, stack.sizes) catch e {
    warn(line_number, "the stack is unknown: {e}")
    io.write_stdout(diffs.unknown_report(stack))
    return :unknown(stack)
  }

  io.write_stdout(diffs.report(stack.name, diff))
  :compared(stack)
}

// Returns whether every stack was compared. If there's a summary, each manifest is added to it.
fn diff_lines(index: Index, take queue: Queue, edit summary: Summary?) -> Bool {
  // Each manifest is dealt with once, before the next line is read, and nothing else is printed.
  claim before diff_stack(_, _, line) {
    last Queue.read_line returned some(latest) and latest == line
  }

  claim before Queue.read_line { diff_stack.calls.size == manifests_read() }
  claim if succeeds { diff_stack.calls.size == manifests_read() }
  claim never uses Stdout except [diff_stack]

  // Nothing is passed over but the rest of a line that has had its refusal.
  claim before Queue.drop_rest_of_line { last diff_stack returned :refused }

  // Only a failure to read or write stops it before the end of the queue.
  claim if succeeds { last Queue.read_line returned none }
  claim fails == (Queue.read_line failed _ or diff_stack failed _)

  claim if succeeds {
    result == not (diff_stack returned :unknown(_) or diff_stack returned :refused)
  }

  // Nothing is gathered unless a summary was asked for.
  claim (summary is none) == (old summary is none)

  // The summary counts each report and each refusal, and is given only stacks that were reported.
  claim if succeeds and old summary is some(start) and summary is some(end) {
    has_counted(start, end)
  }

  claim before Summary.add_stack(_, stack) {
    last diff_stack returned outcome
      and outcome is :compared(reported) | :unknown(reported)
      and identical(reported, stack)
  }

  // The copy job is never short of a layer, or of room for one.
  claim if succeeds and summary is some(end) {
    every diff_stack returned outcome { has_room(end, outcome) }
  }

  var is_complete = true
  while queue.read_line() is some(line) {
    invariant if old summary is some(start) and summary is some(now) { has_counted(start, now) }

    if line.trim().is_empty() { continue }
    outcome = diff_stack(index, queue.line_number, line)
    if outcome is not :compared(_) { is_complete = false }
    if edit summary is some(so_far) {
      match outcome {
        :compared(stack) | :unknown(stack) => so_far.add_stack(stack)
        :refused => so_far.add_refusal()
      }
    }

    // If this was half a manifest, the other half mustn't get a refusal of its own.
    if outcome is :refused { queue.drop_rest_of_line() }
  }

  is_complete
}

// Whether the counts have gone up by the reports and the refusals so far.
spec fn has_counted(start: Summary, now: Summary) -> Bool {
  refusals = diff_stack.calls.count(call => call.result is some(:refused))
  now.refused == start.refused + refusals
    and now.stacks == start.stacks + diff_stack.calls.size - refusals
}

spec fn has_room(summary: Summary, outcome: Outcome) -> Bool {
  match outcome {
    :compared(stack) | :unknown(stack) => every digest, size in stack.sizes {
      summary.sizes.get(digest) is some(largest) and largest >= size
    }
    :refused => true
  }
}

// How many lines that aren't blank have been read so far.
spec fn manifests_read() -> Int {
  Queue.read_line.calls.count(
    call => call.result is some(some(line)) and not line.trim().is_empty()
  )
}

// The store may have changed since the reports, so the index is asked about every layer again. With
// no layers there's nothing to copy, whatever has become of the index.
fn compare_summary(index: Index, summary: Summary) -> Diff {
  claim before lookups.compare(_, sizes) { identical(sizes, summary.sizes) }
  claim fails == (lookups.compare failed _)
  claim if succeeds {
    (summary.sizes.is_empty() and result.missing.is_empty())
      or any lookups.compare returned diff { identical(diff, result) }
  }

  if summary.sizes.is_empty() { return Diff.of(summary.sizes, stored: Set()) }
  lookups.compare(index, summary.sizes)
}

// Returns whether the summary has a total.
fn print_summary(index: Index, summary: Summary) -> Bool {
  // It makes one comparison, and prints just what that found.
  claim compare_summary.calls.size == 1
  claim before compare_summary(_, compared) { identical(compared, summary) }
  claim if succeeds {
    (any compare_summary returned diff { io.printed() == summaries.report(summary, diff).bytes })
      or (compare_summary failed _ and io.printed() == summaries.unknown_report(summary).bytes)
  }

  claim if succeeds { result == (compare_summary returned _) }
  claim fails == (io.write_stdout failed _)

  diff = compare_summary(index, summary) catch e {
    Log.line("layerdiff: the summary is unknown: {system.unquoted_line("{e}")}")
    io.write_stdout(summaries.unknown_report(summary))
    return false
  }

  io.write_stdout(summaries.report(summary, diff))
  true
}

// Returns whether every stack was compared, and the summary too if there is one.
fn diff_queue(options: DiffOptions) -> Bool {
  // It starts on the queue unless that can't be opened, or the index itself reports an error.
  claim diff_lines called or Queue.open failed _ or Index.look_up returned :failed(_)

  // A summary is gathered only if it's asked for, starts empty, and is printed as the queue left
  // it.
  claim before diff_lines(_, _, summary) {
    match summary {
      some(start) =>
        options.summary and start.stacks == 0 and start.refused == 0 and start.sizes.is_empty()
      none => not options.summary
    }
  }

  claim before print_summary(_, printed) {
    any diff_lines(_, _, summary) returned _ {
      summary is some(whole) and identical(whole, printed)
    }
  }

  claim if succeeds and options.summary { print_summary returned _ }

  queue = Queue.open(options.queue?.path())
  index = lookups.open(grants.readable(options.index.path()))

  // A mistyped folder should stop the run, and not use up the queue.
  if lookups.build_error(index) is some(reason) { fail index_error(options.index, reason) }

  var summary: Summary? = if options.summary { Summary() } else { none }
  is_complete = diff_lines(index, queue, edit summary)
  if summary is some(whole) and not print_summary(index, whole) { return false }
  is_complete
}

fn run(command: Command) -> u8 {
  match command {
    :create(options) => {
      create(options)
      0
    }
    :add(options) => {
      add(options)
      0
    }
    :remove(options) => {
      remove(options)
      0
    }
    :mark(options) => {
      mark(options)
      0
    }
    :replace(options) => {
      replace_index(options)
      0
    }
    :diff(options) => if diff_queue(options) { 0 } else { 1 }
  }
}

fn main() -> u8 {
  claim cli.read<Command> called  // The claims below all go by what this returns.

  // `diff` exits with 0 exactly when every stack and any summary was compared, and with 1 when the
  // queue was finished and any summary printed, but some weren't.
  claim diff_lines.calls.size <= 1
  claim if cli.read<Command> returned :diff(_) {
    result
      == if diff_lines never returned _ or print_summary failed _ {
        2
      } else if diff_lines returned false or print_summary returned false {
        1
      } else {
        0
      }
  }

  // A command that changes the index exits with 0 only if the index said that it had saved that.
  claim if result == 0 {
    not cli.read<Command> returned :create(_) or Draft.publish returned :ok
  }

  claim if result == 0 {
    not cli.read<Command> returned :add(_) or DigestIndex.add returned :ok
  }

  claim if result == 0 {
    not cli.read<Command> returned :remove(_) or DigestIndex.remove returned :ok
  }

  claim if result == 0 {
    not cli.read<Command> returned :mark(_) or DigestIndex.mark returned :ok(_)
  }

  claim if result == 0 {
    not cli.read<Command> returned :replace(_) or Draft.publish returned :ok
  }

  // Nothing is saved from a list that wasn't read to its end, since the rest would look missing.
  claim before Draft.publish { io.Reader.read_line returned none }
  claim before DigestIndex.add { io.Reader.read_line returned none }
  claim before DigestIndex.remove { io.Reader.read_line returned none }

  // No other command adds a digest or removes one.
  claim before DigestIndex.add { cli.read<Command> returned :add(_) }
  claim before DigestIndex.remove { cli.read<Command> returned :remove(_) }

  // Only `write_index` makes an index, and it goes by the count and the mark on the command line.
  // So only `create` starts one, and only `replace` replaces one.
  claim never uses Draft.publish except [write_index]
  claim before write_index(_, _, _, count, since, _) {
    match since {
      none => any cli.read<Command> returned :create(given) { given.count == count }
      some(mark) => any cli.read<Command> returned :replace(given) {
        given.count == count and given.since.to_int() == mark
      }
    }
  }

  // Only `diff` and `mark` print, and neither prints for the other.
  claim never uses Stdout except [diff_lines, print_summary, mark, cli.read, cli.report]
  claim before mark { cli.read<Command> returned :mark(_) }
  claim before diff_lines { cli.read<Command> returned :diff(_) }

  // There's at most one summary, only if it was asked for, and only once the queue has ended.
  claim print_summary.calls.size <= 1
  claim before print_summary {
    diff_lines returned _ and any cli.read<Command> returned :diff(given) { given.summary }
  }

  command = cli.read<Command>("layerdiff") catch e { return cli.report(e) }
  run(command) catch e { io.report(2, "layerdiff: {e}") }
}
