// Splits a stack into the layers that the store has and those that it lacks, and words the report.
import ./digests { Digest }
import ./manifests { ByteCount, Stack }

pub type Diff {
  pub readonly shared: Set<Digest>,
  pub readonly missing: Map<Digest, ByteCount>,
  pub readonly bytes_to_copy: i128,  // Two sizes can already add up to more than an Int holds.
}
  claim @bytes_to_copy == @missing.values().sum()

pub fn Diff.of(stack: Stack, stored: Set<Digest>) -> Diff {
  // Each of the stack's layers is shared if it's stored, and otherwise missing, with its size.
  claim every digest: Digest {
    result.shared.has(digest) == (stack.sizes.has(digest) and stored.has(digest))
      and result.missing.get(digest)
        == if stored.has(digest) { none } else { stack.sizes.get(digest) }
  }

  // There's room for every layer that has to be copied, and a stored stack costs nothing.
  claim every digest, size in stack.sizes { stored.has(digest) or size <= result.bytes_to_copy }
  claim if every digest, _ in stack.sizes { stored.has(digest) } { result.bytes_to_copy == 0 }

  var shared = Set<Digest>(), missing = Map<Digest, ByteCount>(), bytes_to_copy: i128 = 0
  for digest, size in stack.sizes {
    if stored.has(digest) {
      _ = shared.add(digest)
    } else {
      missing[digest] = size
      bytes_to_copy += size
    }
  }

  Diff { shared, missing, bytes_to_copy }
}

pub fn report(name: Str, diff: Diff) -> Text {
  claim result.bytes
    == "stack {name}\n".bytes
      + diff.shared.keys().flat_map(digest => "  shared {digest}\n".bytes)
      + sized_lines("missing", diff.missing)
      + "  bytes to copy: {diff.bytes_to_copy}\n".bytes

  var text = "stack {name}\n"
  for digest in diff.shared { text.add("  shared {digest}\n") }
  for digest, size in diff.missing { text.add("  missing {digest} {size}\n") }
  text + "  bytes to copy: {diff.bytes_to_copy}\n"
}

// The report for a stack that the index couldn't answer for. It has no number for a total, which a
// script might take for the truth.
pub fn unknown_report(stack: Stack) -> Text {
  claim result.bytes
    == "stack {stack.name}\n".bytes
      + sized_lines("unknown", stack.sizes)
      + "  bytes to copy: unknown\n".bytes

  var text = "stack {stack.name}\n"
  for digest, size in stack.sizes { text.add("  unknown {digest} {size}\n") }
  text + "  bytes to copy: unknown\n"
}

pub spec fn sized_lines(word: Str, sizes: Map<Digest, ByteCount>) -> [u8] {
  sizes.entry_list().flat_map(layer => "  {word} {layer.key} {layer.value}\n".bytes)
}
