// layerdiff add --into FOLDER [FILE]
import cli
import error
import grants
import io
import ./digests { Digest }
import ./index { DigestIndex }

// Says what image stacks share with a store of layers.
type Command =
  | add(Add)  // record that the store holds some layers

data Add {
  into: cli.File,   // the index's folder, which is created if it's missing
  file: cli.File?,  // digests, one on each line (default: standard input)
}

Command is cli.Cli
Add is cli.Cli { into as "--into FOLDER", file as "FILE" }

// Calls `handle` with each line that isn't blank, and its number.
fn each_line<E>(take input: io.Reader, handle: fn(Int, [u8]) fails E) {
  var number = 0
  input.each_line(line => {
    number += 1
    if not line.trim().is_empty() { handle(number, line) }
  })
}

fn read_digests(file: cli.File?) -> List<Digest> {
  var all = List<Digest>()
  each_line(io.reader_or_stdin(file?.path()), (number, line) => {
    digest = Digest.of(line.utf8_lossy())
      else fail error.other("line {number} isn't a digest, so nothing was added")
    all.push(digest)
  })

  all
}

fn add(options: Add) {
  added = read_digests(options.file)
  match DigestIndex.add(grants.writable(options.into.path()), added) {
    :ok => io.sync_parent(options.into.path())  // The folder may be new.
    :failed(e) => fail error.other("{options.into}: {e}")
    :timed_out | :canceled | :malformed => fail NoAnswer {}
  }
}

fn main() -> u8 {
  command = cli.read<Command>("layerdiff") catch e { return cli.report(e) }
  match command {
    :add(options) => add(options) catch e { return io.report(2, "layerdiff: {e}") }
  }

  0
}
