// These tests run the real main on a simulated machine.
import server/scenarios { CommandResult, run_command }
import ./samples { digest, manifest }

fn with_tool(scene: fn()) { scenarios.run(main, autostart: false, scene) }

test "create and add take a digest on each line, and skip blank lines" with scenarios {
  with_tool(() => {
    for command in ["create", "add"] {
      expect run_command("{command} --into store", input: "{digest(1)}\r\n\n{digest(2)}")
        == CommandResult {}
    }
  })
}

test "create and add refuse a line that isn't exactly a digest" with scenarios {
  command = each("create", "add")
  with_tool(() => {
    expect run_command("{command} --into store", input: "{digest(1)}\n\n {digest(2)}\n")
      == CommandResult {
        exit_code: 2,
        stderr: "layerdiff: line 3 isn't a digest, so nothing was added\n",
      }
  })
}

test "add doesn't start an index, and create doesn't replace one" with scenarios {
  with_tool(() => {
    expect run_command("add --into store", input: digest(1))
      == CommandResult { exit_code: 2, stderr: "layerdiff: store: the folder has no index\n" }
    store([1])
    expect run_command("create --into store", input: digest(2)) == CommandResult {
      exit_code: 2,
      stderr: "layerdiff: store: the folder already has an index\n",
    }

    expect diff([manifest("web", [(1, 5), (2, 7)])]).stdout
      == "stack web\n  shared {digest(1)}\n  missing {digest(2)} 7\n  bytes to copy: 7\n"
  })
}

test "create loses no digest at the edge of a batch" with scenarios {
  numbers = List.filled_by(batch_size + each(-1, 0, 1), number => Size(number))
  with_tool(() => {
    store(numbers)
    expect diff([manifest("web", numbers.map(number => (number, 1)))]).stdout
      .ends_with("  bytes to copy: 0\n")
  })
}

fn store(numbers: [Size]) {
  input = numbers.map(digest).join("\n")
  expect run_command("create --into store", input: input) == CommandResult {}
}

fn diff(queue: [Text]) -> CommandResult {
  run_command("diff --index store", input: queue.join("\n"))
}

test "a refused manifest doesn't hold up the rest of the queue" with scenarios {
  with_tool(() => {
    store([1])
    queue = [
      manifest("clash", [(1, 5), (1, 6)]),
      "",
      manifest("short", [(1, 5)]).replace(":00", ":0"),
      manifest("web", [(1, 5), (2, 7)]),
    ]

    expect diff(queue) == CommandResult {
      exit_code: 1,
      stdout: "stack web\n  shared {digest(1)}\n  missing {digest(2)} 7\n  bytes to copy: 7\n",
      stderr: """
        layerdiff: line 1: the manifest was refused: {digest(1)} is listed with two different sizes
        layerdiff: line 3: the manifest was refused: "layers[0].digest": must be an algorithm name, a colon and 64 lowercase hex characters

        """,
    }
  })
}

test "the differ doesn't start without an index" with scenarios {
  with_tool(() => {
    expect diff([manifest("web", [(1, 5)])])
      == CommandResult { exit_code: 2, stderr: "layerdiff: store: the folder has no index\n" }
  })
}

// There are few layers, so that they're often repeated and often stored.
type Few = Int where 0 <= it < 6

test "matches a simple model" (stored: List<Few>, stacks: List<List<Few>>) with scenarios {
  var queue = List<Text>(), expected = ""
  for at, listed in stacks {
    queue.push(manifest("s{at}", listed.map(layer => (layer, 10.pow(layer)))))
    var shared = "", missing = "", total = 0
    for place, layer in listed {
      if listed[..place].has(layer) { continue }
      if stored.has(layer) {
        shared.add("  shared {digest(layer)}\n")
      } else {
        missing.add("  missing {digest(layer)} {10.pow(layer)}\n")
        total += 10.pow(layer)
      }
    }

    expected.add("stack s{at}\n{shared}{missing}  bytes to copy: {total}\n")
  }

  with_tool(() => {
    store(stored.map(layer => layer))
    expect diff(queue) == CommandResult { stdout: expected }
  })
}
