// layerdiff create --into FOLDER [FILE]
// layerdiff add --into FOLDER [FILE]
// layerdiff diff --index FOLDER [QUEUE]
import cli
import error
import grants
import io
import system
import tasks
import ./diffs
import ./digests { Digest }
import ./index { DigestIndex, Draft, Index }
import ./lookups
import ./manifests

// How many digests `create` holds in memory.
const batch_size = 4096

// Says what image stacks share with a store of layers.
type Command =
  | create(WriteOptions)  // make an index, from a list of all the layers that the store holds
  | add(WriteOptions)     // record that the store holds some layers
  | diff(DiffOptions)     // compare each stack in a queue with the store

data WriteOptions {
  into: cli.File,   // the index's folder
  file: cli.File?,  // digests, one on each line (default: standard input)
}

data DiffOptions {
  index: cli.File,   // the index's folder
  queue: cli.File?,  // manifests in JSON, one on each line (default: standard input)
}

Command is cli.Cli

// `diff` names the folder by another option, so that it isn't allowed to write to it.
WriteOptions is cli.Cli { into as "--into FOLDER", file as "FILE" }
DiffOptions is cli.Cli { index as "--index FOLDER", queue as "QUEUE" }

// Calls `handle` with each line that isn't blank, and its number.
fn each_line<E>(take input: io.Reader, handle: fn(Int, [u8]) fails E) {
  var number = 0
  input.each_line(line => {
    number += 1
    if not line.trim().is_empty() { handle(number, line) }
  })
}

fn each_digest<E>(file: cli.File?, handle: fn(Digest) fails E) {
  each_line(io.reader_or_stdin(file?.path()), (number, line) => {
    digest = Digest.of(line.utf8_lossy())
      else fail error.other("line {number} isn't a digest, so nothing was added")
    handle(digest)
  })
}

fn index_error(folder: cli.File, reason: Str) -> error.Error {
  error.other("{folder}: {system.unquoted_line(reason)}")
}

fn write_batch(edit draft: Draft, batch: [Digest], options: WriteOptions) {
  match draft.write(batch) {
    :ok => {}
    :failed(e) => fail index_error(options.into, e.message)
    :timed_out | :canceled | :malformed => fail NoAnswer {}
  }
}

// No differ sees the index until it has the whole list, since it would call the rest missing.
fn write_index(options: WriteOptions) {
  var draft = match Draft.begin(grants.writable(options.into.path())) {
    :ok(begun) => begun
    :failed(e) => fail index_error(options.into, e.message)
    :timed_out | :canceled | :malformed => fail NoAnswer {}
  }

  var batch = List<Digest>()
  each_digest(options.file, digest => {
    batch.push(digest)
    if batch.size == batch_size {
      write_batch(edit draft, batch, options)
      batch.clear()
    }
  })

  write_batch(edit draft, batch, options)
  match draft.publish() {
    :ok => io.sync_parent(options.into.path())  // The folder may be new.
    :failed(e) => fail index_error(options.into, e.message)
    :timed_out | :canceled | :malformed => fail NoAnswer {}
  }
}

fn create(options: WriteOptions) {
  tasks.isolated(() => write_index(options)) catch tasks.StopReport(_) {
    fail error.other("the index crashed, so create it again")
  }
}

fn add(options: WriteOptions) {
  var added = List<Digest>()
  each_digest(options.file, digest => added.push(digest))
  folder = grants.writable(options.into.path())
  outcome = tasks.isolated(() => DigestIndex.add(folder, added)) catch tasks.StopReport(_) {
    fail error.other("the index crashed, so add these digests again")
  }

  match outcome {
    :ok => io.sync_parent(options.into.path())  // The folder may be new.
    :failed(e) => fail index_error(options.into, e.message)
    :timed_out | :canceled | :malformed => fail NoAnswer {}
  }
}

fn warn(line_number: Int, problem: Str) {
  Log.line("layerdiff: line {line_number}: {system.unquoted_line(problem)}")
}

// Returns whether the stack was compared. Its report is written at once, since the next manifest
// may be hours away.
fn diff_stack(index: Index, line_number: Int, line: [u8]) -> Bool {
  // The line is read once, and it's that stack that's compared.
  claim manifests.parse.calls.size == 1 and manifests.parse(line) called
  claim lookups.compare.calls.size <= 1
  claim before lookups.compare(_, stack) {
    any manifests.parse returned parsed { identical(parsed, stack) }
  }

  // It gets one refusal, one report of its comparison, or one report that it's unknown.
  claim if succeeds {
    (manifests.parse failed _ and warn(line_number) called and io.printed() == [])
      or (any lookups.compare(_, stack) returned diff {
        io.printed() == diffs.report(stack.name, diff).bytes
      })
      or (any lookups.compare(_, stack) failed _ {
        io.printed() == diffs.unknown_report(stack).bytes
      })
  }

  claim if succeeds { result == (lookups.compare returned _) }
  claim if succeeds {
    warn.calls.size == if result { 0 } else { 1 }
  }

  claim fails == (io.write_stdout failed _)

  stack = manifests.parse(line) catch e {
    warn(line_number, "the manifest was refused: {e}")
    return false
  }

  diff = lookups.compare(index, stack) catch e {
    warn(line_number, "the stack is unknown: {e}")
    io.write_stdout(diffs.unknown_report(stack))
    return false
  }

  io.write_stdout(diffs.report(stack.name, diff))
  true
}

// Returns whether every stack was compared.
fn diff_queue(options: DiffOptions) -> Bool {
  queue = io.reader_or_stdin(options.queue?.path())
  index = lookups.open(grants.readable(options.index.path()))

  // A mistyped folder should stop the run, and not use up the queue.
  if lookups.build_error(index) is some(reason) { fail index_error(options.index, reason) }

  var is_complete = true
  each_line(queue, (number, line) => {
    if not diff_stack(index, number, line) { is_complete = false }
  })

  is_complete
}

fn run(command: Command) -> u8 {
  match command {
    :create(options) => {
      create(options)
      0
    }
    :add(options) => {
      add(options)
      0
    }
    :diff(options) => if diff_queue(options) { 0 } else { 1 }
  }
}

fn main() -> u8 {
  command = cli.read<Command>("layerdiff") catch e { return cli.report(e) }
  run(command) catch e { io.report(2, "layerdiff: {e}") }
}
