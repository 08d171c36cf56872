import ./samples { digest, manifest }

test "a layer that's listed twice is kept once, in its first place" {
  stack = parse(manifest("web", [(2, 20), (1, 10), (2, 20)]))
  expect stack.name == "web"
  expect stack.sizes.keys() == [digest(2), digest(1)]
  expect stack.sizes.values() == [20, 10]
}

test "a layer with two sizes is refused" {
  expect parse(manifest("web", [(1, 10), (2, 5), (1, 11)])) fails ConflictingSizes {
    digest: digest(1),
  }
}

test "a stack may have no layers, and a layer no bytes" {
  expect parse(manifest("scratch", [])).sizes.is_empty()
  expect parse(manifest("empty", [(1, 0)])).sizes.values() == [0]
}

test "other fields are ignored" {
  line = manifest("web", [(1, 10)]).replace(`"size"`, `"mediaType":"tar","size"`)
  expect parse(line).sizes.values() == [10]
}

test "a bad digest is refused, with its place" {
  line = manifest("web", [(1, 10), (0xab, 10)]).replace("0ab", "0AB")
  expect parse(line) fails json.Error { path: "layers[1].digest", .. }
}

test "a size has to be a whole number of bytes" {
  size = each("-1", "1.5", "null", "\"7\"", "9223372036854775808")
  line = manifest("web", [(1, 777)]).replace("777", size)
  expect parse(line) fails json.Error { path: "layers[0].size", .. }
}

test "a name can't be empty, or forge a line of the report" {
  name = each("", `web\n  bytes to copy: 0`, `\u001b[2J`)
  expect parse(manifest(name, [])) fails json.Error { path: "name", .. }
}

// None of these may pass as a stack with nothing to copy.
test "a list of layers that's missing, cut off or given twice is refused" {
  line = each(
    `{"name":"web"}`,
    `{"name":"web","layers":null}`,
    `{"name":"web","layers":[`,
    `{"name":"web","layers":[],"layers":[]}`,
  )

  expect parse(line) fails json.Error { .. }
}
