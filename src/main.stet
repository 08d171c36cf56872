// Runs the command that the command line names, and gives its exit code.
import cli
import io
import ./changes
import ./commands { Command }
import ./differ
import ./drafts
import ./index { DigestIndex, Draft }

fn run(command: Command) -> u8 {
  match command {
    :create(options) => changes.create(options)
    :add(options) => changes.add_or_remove(:add, options)
    :remove(options) => changes.add_or_remove(:remove, options)
    :mark(options) => changes.mark(options)
    :replace(options) => changes.replace_index(options)
    :diff(options) => if not differ.diff_queue(options) { return 1 }
  }

  0
}

fn main() -> u8 {
  claim cli.read<Command> called  // The claims below all go by what this returns.

  // `diff` exits with 0 exactly when every stack and any summary was compared, and with 1 when the
  // queue was finished and any summary printed, but some weren't.
  claim differ.diff_lines.calls.size <= 1
  claim if cli.read<Command> returned :diff(_) {
    result
      == if differ.diff_lines never returned _ or differ.print_summary failed _ {
        2
      } else if differ.diff_lines returned false or differ.print_summary returned false {
        1
      } else {
        0
      }
  }

  // A command that changes the index exits with 0 only if the index said that it had saved that.
  claim if result == 0 {
    not cli.read<Command> returned :create(_) or Draft.publish returned :ok
  }

  claim if result == 0 {
    not cli.read<Command> returned :add(_) or DigestIndex.apply(change: :add) returned :ok
  }

  claim if result == 0 {
    not cli.read<Command> returned :remove(_) or DigestIndex.apply(change: :remove) returned :ok
  }

  claim if result == 0 {
    not cli.read<Command> returned :mark(_) or DigestIndex.mark returned :ok(_)
  }

  claim if result == 0 {
    not cli.read<Command> returned :replace(_) or Draft.publish returned :ok
  }

  // Nothing is saved from a list that wasn't read to its end, since the rest would look missing.
  claim before Draft.publish { io.Reader.read_line returned none }
  claim before DigestIndex.apply { io.Reader.read_line returned none }

  // No other command adds a digest or removes one.
  claim before DigestIndex.apply(_, change, _) {
    match change {
      :add => cli.read<Command> returned :add(_)
      :remove => cli.read<Command> returned :remove(_)
    }
  }

  // Only `create` starts an index, and only `replace` replaces one. Each goes by the count on the
  // command line, and `replace` by its mark.
  claim never uses Draft.publish except [drafts.write_first_index, drafts.write_replacement]
  claim before drafts.write_first_index(_, options) {
    any cli.read<Command> returned :create(given) { given.count == options.count }
  }

  claim before drafts.write_replacement(_, options, _) {
    any cli.read<Command> returned :replace(given) { given.count == options.count }
  }

  claim before Draft.begin(_, purpose) {
    match purpose {
      :first_index => cli.read<Command> returned :create(_)
      :replacement(mark) => any cli.read<Command> returned :replace(given) {
        given.since.to_int() == mark
      }
    }
  }

  // Only `diff` and `mark` print, and neither prints for the other.
  claim never uses Stdout except [
    differ.diff_lines,
    differ.print_summary,
    changes.mark,
    cli.read,
    cli.report,
  ]
  claim before changes.mark { cli.read<Command> returned :mark(_) }
  claim before differ.diff_lines { cli.read<Command> returned :diff(_) }

  // There's at most one summary, only if it was asked for, and only once the queue has ended.
  claim differ.print_summary.calls.size <= 1
  claim before differ.print_summary {
    differ.diff_lines returned _ and any cli.read<Command> returned :diff(given) { given.summary }
  }

  command = cli.read<Command>("layerdiff") catch e { return cli.report(e) }
  run(command) catch e { io.report(2, "layerdiff: {e}") }
}
