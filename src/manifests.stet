// Reads a stack's manifest, which is one line of JSON.
import json { Json }
import ./digests { Digest }

pub type ByteCount = Int where it >= 0, "can't be negative"

// A name is printed in the report, where a line break could forge a line.
pub type StackName = Text where is_printable(it), "can't be empty or have control characters"

fn is_printable(name: Str) -> Bool {
  not name.is_empty() and not name.chars.any(char => char.is_unsafe_to_print())
}

pub data Layer is Json { digest: Digest, size: ByteCount }

// A manifest as it's written, where a layer may be listed more than once.
pub data Manifest is Json { name: StackName, layers: List<Layer> }

// The size of each distinct layer, in the order that they were first listed.
pub type LayerSizes = Map<Digest, ByteCount>

pub data Stack { name: StackName, sizes: LayerSizes }

pub data ConflictingSizes { digest: Digest }

ConflictingSizes is Shown {
  fn text(self) -> Text { "{@digest} is listed with two different sizes" }
}

pub fn parse(line: [u8]) -> Stack {
  // The stack is made from the line's manifest as it was decoded, and nothing else refuses it.
  claim before Stack.of(manifest) {
    any json.decode<Manifest>(text) returned decoded { text == line and decoded == manifest }
  }

  claim if succeeds {
    any Stack.of returned stack { identical(stack, result) }
  }

  claim if fails { json.decode<Manifest> failed _ or Stack.of failed _ }

  Stack.of(json.decode<Manifest>(line))
}

pub fn Stack.of(manifest: Manifest) -> Stack {
  // The stack has every layer that's listed, with its size, and no other.
  claim if succeeds {
    result.name == manifest.name
      and every layer in manifest.layers { result.sizes.get(layer.digest) == layer.size }
      and every digest, _ in result.sizes {
        any layer in manifest.layers { layer.digest == digest }
      }
  }

  // A repeat is refused only if it disagrees about the size.
  claim if fails {
    any a in manifest.layers {
      any b in manifest.layers { a.digest == b.digest and a.size != b.size }
    }
  }

  var sizes = Map<Digest, ByteCount>()
  for at, layer in manifest.layers {
    invariant every done in manifest.layers[..at] { sizes.get(done.digest) == done.size }
    invariant every digest, _ in sizes {
      any done in manifest.layers[..at] { done.digest == digest }
    }

    if sizes.get_or_insert(layer.digest, layer.size) != layer.size {
      fail ConflictingSizes { digest: layer.digest }
    }
  }

  Stack { name: manifest.name, sizes }
}
