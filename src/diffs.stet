// Splits layers into those that the store has and those that it lacks, and words a stack's report.
import ./digests { Digest }
import ./manifests { ByteCount, LayerSizes, Stack }

pub type Diff {
  pub readonly shared: Set<Digest>,
  pub readonly missing: LayerSizes,
  pub readonly bytes_to_copy: i128,  // Two sizes can already add up to more than an Int holds.
}
  claim @bytes_to_copy == @missing.values().sum()

pub fn Diff.of(sizes: LayerSizes, stored: Set<Digest>) -> Diff {
  // Each layer is shared if it's stored, and otherwise missing, with its size.
  claim every digest: Digest {
    result.shared.has(digest) == (sizes.has(digest) and stored.has(digest))
      and result.missing.get(digest) == if stored.has(digest) { none } else { sizes.get(digest) }
  }

  // There's room for every layer that has to be copied, and stored layers cost nothing.
  claim every digest, size in sizes { stored.has(digest) or size <= result.bytes_to_copy }
  claim if every digest, _ in sizes { stored.has(digest) } { result.bytes_to_copy == 0 }

  var shared = Set<Digest>(), missing = Map<Digest, ByteCount>(), bytes_to_copy: i128 = 0
  for digest, size in sizes {
    if stored.has(digest) {
      _ = shared.add(digest)
    } else {
      missing[digest] = size
      bytes_to_copy += size
    }
  }

  Diff { shared, missing, bytes_to_copy }
}

pub fn report(name: Str, diff: Diff) -> Text {
  claim result.bytes
    == "stack {name}\n".bytes
      + diff.shared.keys().flat_map(digest => "  shared {digest}\n".bytes)
      + sized_lines("missing", diff.missing)
      + "  bytes to copy: {diff.bytes_to_copy}\n".bytes

  var text = "stack {name}\n"
  for digest in diff.shared { text.add("  shared {digest}\n") }
  add_sized_lines(edit text, "missing", diff.missing)
  text + "  bytes to copy: {diff.bytes_to_copy}\n"
}

// The report for a stack that the index couldn't answer for. It has no number for a total, which a
// script might take for the truth.
pub fn unknown_report(stack: Stack) -> Text {
  claim result.bytes
    == "stack {stack.name}\n".bytes
      + sized_lines("unknown", stack.sizes)
      + "  bytes to copy: unknown\n".bytes

  var text = "stack {stack.name}\n"
  add_sized_lines(edit text, "unknown", stack.sizes)
  text + "  bytes to copy: unknown\n"
}

pub fn add_sized_lines(edit text: Text, word: Str, sizes: LayerSizes) {
  claim text.bytes == (old text).bytes + sized_lines(word, sizes)

  for digest, size in sizes { text.add("  {word} {digest} {size}\n") }
}

// What those lines have to be, for the claims. It shares nothing with the code above.
pub spec fn sized_lines(word: Str, sizes: LayerSizes) -> [u8] {
  sizes.entry_list().flat_map(layer => "  {word} {layer.key} {layer.value}\n".bytes)
}
