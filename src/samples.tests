// Digests and manifests that several modules' tests use.
import ./digests { Digest }

pub fn digest(number: Size) -> Digest { "sha256:{number.hex(64)}" }

// Writes a manifest whose layers are given as a digest's number and a size.
pub fn manifest(name: Str, layers: [(Size, Int)]) -> Text {
  items = layers.map(((number, size)) => "\{\"digest\":\"{digest(number)}\",\"size\":{size}}")
  "\{\"name\":\"{name}\",\"layers\":[{items.join(",")}]}"
}
