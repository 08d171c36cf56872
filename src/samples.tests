// Digests, manifests and indexes that several modules' tests use.
import grants
import ./digests { Digest }
import ./index { Draft }

pub fn digest(number: Size) -> Digest { "sha256:{number.hex(64)}" }

// Writes a manifest whose layers are given as a digest's number and a size.
pub fn manifest(name: Str, layers: [(Size, Int)]) -> Text {
  items = layers.map(((number, size)) => "\{\"digest\":\"{digest(number)}\",\"size\":{size}}")
  "\{\"name\":\"{name}\",\"layers\":[{items.join(",")}]}"
}

pub fn create_index(folder: grants.Writable, digests: [Digest]) {
  :ok(begun) = Draft.begin(folder, :first_index) else panic("the draft couldn't be begun")
  var draft = begun
  draft.write(digests)
  expect draft.publish() is :ok
}
