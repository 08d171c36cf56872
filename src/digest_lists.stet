// Reads the list of digests that a command is given.
import cli
import error
import io
import system
import ./digests { Digest }

// A list that has a digest on each line that isn't blank.
pub type DigestList {
  lines: io.Reader,
  if_refused: Text,  // What a refusal means for the index, as in "nothing was added".
  line_number: Int = 0,
}

pub fn DigestList.open(file: cli.File?, if_refused: Str) -> DigestList {
  DigestList { lines: io.reader_or_stdin(file?.path()), if_refused }
}

pub fn DigestList.next(edit self) -> Digest? {
  claim if succeeds and result is none { io.Reader.read_line returned none }
  claim if succeeds {
    digests_listed() == if result is none { 0 } else { 1 }
  }

  while @lines.read_line() is some(line) {
    @line_number += 1
    if line.trim().is_empty() { continue }
    return Digest.of(line.utf8_lossy()) else fail @refusal("line {@line_number} isn't a digest")
  }

  none
}

fn DigestList.refusal(self, reason: Str) -> error.Error {
  error.other("{system.unquoted_line(reason)}, so {system.unquoted_line(@if_refused)}")
}

pub fn DigestList.read_all(edit self) -> List<Digest> {
  // No line is left out.
  claim if succeeds {
    DigestList.next returned none and result.size == digests_listed()
  }

  var digests = List<Digest>()
  while @next() is some(digest) { digests.push(digest) }
  digests
}

// How many lines of a list that aren't blank have been read so far.
pub spec fn digests_listed() -> Int {
  io.Reader.read_line.calls.count(
    call => call.result is some(some(line)) and not line.trim().is_empty()
  )
}
