// Gathers the layers of a whole queue, and words its summary.
import ./diffs { Diff }
import ./digests { Digest }
import ./manifests { LayerSizes, Stack }

pub type Summary {
  pub readonly stacks: Int = 0,
  pub readonly refused: Int = 0,

  // Every layer of those stacks, with its largest size. Shared layers are kept too, since they may
  // have left the store by the end of the queue.
  pub readonly sizes: LayerSizes = Map(),
}

pub fn Summary.new() -> Summary { Summary {} }

pub fn Summary.add_stack(edit self, stack: Stack) {
  claim @stacks == old @stacks + 1 and @refused == old @refused

  // It gains the stack's layers and no others, and keeps the larger of two sizes.
  claim every digest: Digest {
    @sizes.get(digest) == match ((old @sizes).get(digest), stack.sizes.get(digest)) {
      (some(had), some(listed)) => some(max(had, listed))
      (had, none) => had
      (none, listed) => listed
    }
  }

  @stacks += 1
  for digest, size in stack.sizes {
    edit largest = @sizes.get_or_insert(digest, size)
    largest = max(largest, size)
  }
}

pub fn Summary.add_refusal(edit self) { @refused += 1 }

// `diff` is the comparison of the summary's layers.
pub fn report(summary: Summary, diff: Diff) -> Text {
  // A Diff has each layer once, and its total is the sum of these sizes.
  claim result.bytes
    == "summary\n  stacks: {summary.stacks}\n  refused: {summary.refused}\n".bytes
      + diffs.sized_lines("missing", diff.missing)
      + "  bytes to copy: {diff.bytes_to_copy}\n".bytes

  var text = heading(summary)
  diffs.add_sized_lines(edit text, "missing", diff.missing)
  text + "  bytes to copy: {diff.bytes_to_copy}\n"
}

// The summary if the index couldn't answer. It has no number for a total, which the copy job would
// take for the truth.
pub fn unknown_report(summary: Summary) -> Text {
  claim result.bytes
    == "summary\n  stacks: {summary.stacks}\n  refused: {summary.refused}\n".bytes
      + diffs.sized_lines("unknown", summary.sizes)
      + "  bytes to copy: unknown\n".bytes

  var text = heading(summary)
  diffs.add_sized_lines(edit text, "unknown", summary.sizes)
  text + "  bytes to copy: unknown\n"
}

fn heading(summary: Summary) -> Text {
  "summary\n  stacks: {summary.stacks}\n  refused: {summary.refused}\n"
}
