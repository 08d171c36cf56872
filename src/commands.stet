// The command line. The comments on its cases and fields are what `--help` prints.
//
//   layerdiff create --into FOLDER [--count N] [FILE]
//   layerdiff add --into FOLDER [FILE]
//   layerdiff remove --into FOLDER [FILE]
//   layerdiff mark --into FOLDER
//   layerdiff replace --into FOLDER --since MARK [--count N] [FILE]
//   layerdiff diff --index FOLDER [--summary] [QUEUE]
import cli
import error
import system

// Says what image stacks share with a store of layers.
pub type Command =
  | create(CreateOptions)    // make an index, from a list of all the layers that the store holds
  | add(ChangeOptions)       // record that the store holds some layers
  | remove(ChangeOptions)    // take some layers out of the index, before they're deleted
  | mark(MarkOptions)        // print a number for `replace`, just before the store is listed
  | replace(ReplaceOptions)  // renew the index from a list that was begun after a mark
  | diff(DiffOptions)        // compare each stack in a queue with the store

pub type Count = Int where it >= 0, "can't be negative"

pub data CreateOptions {
  into: cli.File,   // the index's folder
  count: Count?,    // how many digests the list must have (without it, at least one)
  file: cli.File?,  // digests, one on each line (default: standard input)
}

pub data ChangeOptions {
  into: cli.File,   // the index's folder
  file: cli.File?,  // digests, one on each line (default: standard input)
}

pub data MarkOptions {
  into: cli.File,  // the index's folder
}

pub data ReplaceOptions {
  into: cli.File,   // the index's folder
  since: Text,      // the number that `mark` printed before the list was begun
  count: Count?,    // how many digests the list must have (without it, at least one)
  file: cli.File?,  // digests, one on each line (default: standard input)
}

pub data DiffOptions {
  index: cli.File,   // the index's folder
  summary: Bool,     // end with what the whole queue needs copied
  queue: cli.File?,  // manifests in JSON, one on each line (default: standard input)
}

Command is cli.Cli

// `diff` names the folder by another option, so that it isn't allowed to write to it.
CreateOptions is cli.Cli {
  into as "--into FOLDER", count as "--count N", file as "FILE"
}

ChangeOptions is cli.Cli { into as "--into FOLDER", file as "FILE" }
MarkOptions is cli.Cli { into as "--into FOLDER" }

ReplaceOptions is cli.Cli {
  into as "--into FOLDER", since as "--since MARK", count as "--count N", file as "FILE"
}

DiffOptions is cli.Cli { index as "--index FOLDER", queue as "QUEUE" }

pub fn index_error(folder: cli.File, reason: Str) -> error.Error {
  error.other("{folder}: {system.unquoted_line(reason)}")
}
