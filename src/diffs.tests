import ./manifests
import ./samples { digest, manifest }

fn diff_of(layers: [(Size, Int)], stored: [Size]) -> Diff {
  Diff.of(manifests.parse(manifest("web", layers)).sizes, Set.of(stored.map(digest)))
}

test "the report lists shared layers, then missing ones, each once, and then the total" {
  diff = diff_of([(3, 300), (1, 10), (2, 25), (3, 300), (1, 10)], stored: [1, 9])
  expect report("web", diff) == """
    stack web
      shared {digest(1)}
      missing {digest(3)} 300
      missing {digest(2)} 25
      bytes to copy: 325

    """
}

test "two layers of one size are both counted" {
  expect diff_of([(1, 10), (2, 10)], stored: []).bytes_to_copy == 20
}

test "a stack with no layers has nothing to copy" {
  expect report("web", diff_of([], stored: [1])) == "stack web\n  bytes to copy: 0\n"
}

test "a total beyond 64 bits is exact" {
  largest = Int.max_value()
  diff = diff_of([(1, largest), (2, largest), (3, largest)], stored: [])
  expect report("web", diff).ends_with("  bytes to copy: 27670116110564327421\n")
}

test "an unknown stack has no missing layers and no total" {
  expect unknown_report(manifests.parse(manifest("web", [(1, 10), (1, 10)])))
    == "stack web\n  unknown {digest(1)} 10\n  bytes to copy: unknown\n"
}
