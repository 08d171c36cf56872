// These tests run the real main on a simulated machine.
import sim
import server/scenarios { CommandResult, main_host, run_command, start_command, write_file }
import ./drafts { batch_size }
import ./samples { digest, manifest }

// There are few layers, so that they're often repeated and often stored.
type Few = Int where 0 <= it < 6

type Miscount = Int where -2 <= it <= 2

fn with_tool(scene: fn()) { scenarios.run(main, autostart: false, scene) }

fn store(numbers: [Size]) {
  input = list_of(numbers).trim_end()  // A list's last line needs no newline.
  expect run_command("create --into store --count {numbers.size}", input: input) == CommandResult {}
}

fn diff(queue: [Text]) -> CommandResult {
  run_command("diff --index store", input: queue.join("\n"))
}

fn list_of(numbers: [Size]) -> Text { numbers.map(number => "{digest(number)}\n").join("") }

// Which of the layers from 0 to 9 a differ calls shared.
fn shared_layers() -> List<Size> {
  layers = List.filled_by(10, number => Size(number))
  compared = diff([manifest("web", layers.map(layer => (layer, 1)))])
  expect compared.exit_code == 0 and compared.stderr == ""
  layers.filter(layer => compared.stdout.contains("shared {digest(layer)}"))
}

fn refusal(reason: Str) -> CommandResult {
  CommandResult { exit_code: 2, stderr: "layerdiff: {reason}\n" }
}

fn expect_refusal(ran: CommandResult, mentioning: Str) {
  expect ran.exit_code == 2 and ran.stdout == "" and ran.stderr.contains(mentioning)
}

fn expect_mark(number: Int) {
  expect run_command("mark --into store") == CommandResult { stdout: "{number}\n" }
}

fn diff_with_summary(queue: [Text]) -> CommandResult {
  run_command("diff --index store --summary", input: queue.join("\n"))
}

// Checks that `--summary` adds just this block to what `diff` does without it.
fn expect_summary(queue: [Text], summary: Str) {
  plain = diff(queue)
  expected = CommandResult { ..plain, stdout: plain.stdout + summary }
  expect diff_with_summary(queue) == expected

  write_file("queue", queue.join("\n"))
  expect run_command("diff --index store --summary queue") == expected
}

// The numbers of the lines that a differ has dealt with, if each stack is named for its line.
fn dealt_with(stdout: Str, stderr: Str) -> List<Int> {
  reported = stdout.lines().filter_map(line => line.strip_prefix("stack ")?.to_int())
  refused =
    stderr.lines().filter_map(line => line.strip_prefix("layerdiff: line ")?.cut(':').0.to_int())

  (reported + refused).sorted()
}

test "create and add take a digest on each line, and skip blank lines" with scenarios {
  with_tool(() => {
    for command in ["create", "add"] {
      expect run_command("{command} --into store", input: "{digest(1)}\r\n\n{digest(2)}")
        == CommandResult {}
    }
  })
}

test "create and add refuse a line that isn't exactly a digest" with scenarios {
  command = each("create", "add")
  with_tool(() => {
    expect run_command("{command} --into store", input: "{digest(1)}\n\n {digest(2)}\n")
      == refusal("line 3 isn't a digest, so nothing was added")
  })
}

test "add doesn't start an index, and create doesn't replace one" with scenarios {
  with_tool(() => {
    expect run_command("add --into store", input: digest(1))
      == refusal("store: the folder has no index")
    store([1])
    expect run_command("create --into store", input: digest(2))
      == refusal("store: the folder already has an index")

    expect diff([manifest("web", [(1, 5), (2, 7)])]).stdout
      == "stack web\n  shared {digest(1)}\n  missing {digest(2)} 7\n  bytes to copy: 7\n"
  })
}

test "a failed listing doesn't become an index" with scenarios {
  with_tool(() => {
    refused = run_command("create --into store", input: "")
    expect_refusal(refused, mentioning: "--count")
    expect diff([manifest("web", [(1, 5)])]) == refusal("store: the folder has no index")
  })
}

test "a list that was cut off is refused, and the whole one is then taken" with scenarios {
  (a, b, c) = (digest(10), digest(11), digest(12))
  with_tool(() => {
    write_file("list", "{a}\n\n{b}\n{a}\n")
    write_file(
      "queue",
      "{manifest("web", [(10, 900), (12, 35), (11, 7)])}\n\n{manifest("api", [(12, 35), (12, 35)])}",
    )
    expect run_command("create --into store --count 3", input: list_of([10, 11]))
      == refusal("the list's length is 2 but --count is 3, so no index was made")

    expect run_command("diff --index store queue") == refusal("store: the folder has no index")
    expect run_command("create --into store --count 3 list") == CommandResult {}
    expect run_command("diff --index store queue") == CommandResult {
      stdout: """
        stack web
          shared {a}
          shared {b}
          missing {c} 35
          bytes to copy: 35
        stack api
          missing {c} 35
          bytes to copy: 35

        """,
    }
  })
}

test "an index of an empty store takes --count 0" with scenarios {
  with_tool(() => {
    expect run_command("create --into store --count 0", input: list_of([10]))
      == refusal("the list's length is 1 but --count is 0, so no index was made")

    expect run_command("create --into store --count 0", input: "\n  \n") == CommandResult {}
    expect run_command("add --into store", input: "") == CommandResult {}
    expect diff([manifest("web", [(10, 900), (12, 35), (11, 7)])]) == CommandResult {
      stdout: """
        stack web
          missing {digest(10)} 900
          missing {digest(12)} 35
          missing {digest(11)} 7
          bytes to copy: 942

        """,
    }
  })
}

test "create's count has to be a whole number from 0 up, and add takes none" with scenarios {
  arguments = each(
    "create --count -1",
    "create --count 1.0",
    "create --count x",
    "create --count=",
    "add --count 1",
  )
  with_tool(() => {
    refused = run_command("{arguments} --into store", input: digest(1))
    expect_refusal(refused, mentioning: "--count")
    expect refused.stderr.contains("--help")
  })
}

test "create loses no digest at the edge of a batch" with scenarios {
  numbers = List.filled_by(batch_size + each(-1, 0, 1), number => Size(number))
  with_tool(() => {
    store(numbers)
    expect diff([manifest("web", numbers.map(number => (number, 1)))]).stdout
      .ends_with("  bytes to copy: 0\n")
  })
}

test "a digest goes however often it was added, and a later add stores it again" with scenarios {
  with_tool(() => {
    store([1, 2, 2, 3])
    expect run_command("add --into store", input: digest(2)) == CommandResult {}
    expect run_command("remove --into store", input: "{digest(2)}\r\n\n{digest(4)}\n{digest(3)}")
      == CommandResult {}
    expect run_command("remove --into store", input: "") == CommandResult {}
    expect shared_layers() == [1]

    expect run_command("add --into store", input: list_of([2, 4])) == CommandResult {}
    expect shared_layers() == [1, 2, 4]
  })
}

test "remove takes nothing out if a line is bad, and doesn't start an index" with scenarios {
  with_tool(() => {
    expect run_command("remove --into store", input: digest(1))
      == refusal("store: the folder has no index")
    store([1, 2])
    expect run_command("remove --into store", input: "{digest(1)}\n-{digest(2)}\n")
      == refusal("line 2 isn't a digest, so nothing was removed")
    expect shared_layers() == [1, 2]
  })
}

test "marks count up from 1, change no report, and don't start an index" with scenarios {
  with_tool(() => {
    expect run_command("mark --into store") == refusal("store: the folder has no index")
    store([1, 2])
    expect_mark(1)
    expect run_command("add --into store", input: digest(3)) == CommandResult {}
    for number in 2..=11 { expect_mark(number) }
    expect shared_layers() == [1, 2, 3]
  })
}

test "a replacement keeps the changes since its mark, and uses the mark up" with scenarios {
  (a, b, c, d, e, f) = (digest(10), digest(11), digest(12), digest(13), digest(14), digest(15))
  (one, two) = (digest(1), digest(2))
  stack = [
    manifest("web", [
      (10, 1),
      (11, 2),
      (12, 4),
      (13, 8),
      (14, 16),
      (15, 32),
      (1, 64),
      (2, 128),
      (12, 4),
    ]),
  ]

  with_tool(() => {
    store([10, 11, 12, 12, 13, 2])
    write_file("list", "{c}\n{e}\n\n{one}\n{one}\n{two}\n")
    expect_mark(1)
    expect run_command("remove --into store", input: "{c}\n{e}\n\n{d}\n") == CommandResult {}
    expect run_command("add --into store", input: "{d}\n{a}\n{f}\n") == CommandResult {}
    expect diff(stack) == CommandResult {
      stdout: """
        stack web
          shared {a}
          shared {b}
          shared {d}
          shared {f}
          shared {two}
          missing {c} 4
          missing {e} 16
          missing {one} 64
          bytes to copy: 84

        """,
    }

    expect run_command("replace --into store --since 1 --count 5 list") == CommandResult {}
    expect run_command("replace --into store --since 1", input: list_of([11]))
      == refusal("store: a replacement has already used up that mark")
    expect diff(stack) == CommandResult {
      stdout: """
        stack web
          shared {a}
          shared {d}
          shared {f}
          shared {one}
          shared {two}
          missing {b} 2
          missing {c} 4
          missing {e} 16
          bytes to copy: 22

        """,
    }

    expect_mark(2)
  })
}

test "replace takes no number but the newest mark" with scenarios {
  since = each("1", "3", "0", "-1", "2.0", "18446744073709551618", "x")
  with_tool(() => {
    store([1])
    expect_mark(1)
    expect_mark(2)
    refused = run_command("replace --into store --since {since}", input: digest(2))
    expect_refusal(refused, mentioning: "mark")
    expect shared_layers() == [1]
    expect run_command("replace --into store --since 2", input: digest(2)) == CommandResult {}
    expect shared_layers() == [2]
  })
}

test "replace needs an index and a mark, and a bad list doesn't use the mark up" with scenarios {
  command = "replace --into store --since 1"
  with_tool(() => {
    expect run_command(command, input: digest(2)) == refusal("store: the folder has no index")
    store([1])
    expect run_command(command, input: digest(2))
      == refusal("store: that isn't the index's newest mark")

    expect_mark(1)
    expect run_command("add --into store", input: digest(3)) == CommandResult {}
    expect run_command(command, input: "{digest(2)}\n#mark 2\n")
      == refusal("line 2 isn't a digest, so nothing was replaced")
    expect run_command("{command} --count 2", input: digest(2))
      == refusal("the list's length is 1 but --count is 2, so no index was made")
    expect run_command(command, input: "\n")
      == refusal("the list has no digests, so no index was made (an empty store takes --count 0)")
    expect shared_layers() == [1, 3]

    expect run_command("{command} --count 0", input: "") == CommandResult {}
    expect shared_layers() == [3]
  })
}

test "a refused manifest doesn't hold up the rest of the queue" with scenarios {
  with_tool(() => {
    store([1])
    queue = [
      manifest("clash", [(1, 5), (1, 6)]),
      "",
      manifest("short", [(1, 5)]).replace(":00", ":0"),
      manifest("web", [(1, 5), (2, 7)]),
    ]

    expect diff(queue) == CommandResult {
      exit_code: 1,
      stdout: "stack web\n  shared {digest(1)}\n  missing {digest(2)} 7\n  bytes to copy: 7\n",
      stderr: """
        layerdiff: line 1: the manifest was refused: {digest(1)} is listed with two different sizes
        layerdiff: line 3: the manifest was refused: "layers[0].digest": must be an algorithm name, a colon and 64 lowercase hex characters

        """,
    }
  })
}

test "the differ doesn't start without an index" with scenarios {
  with_tool(() => {
    expect diff([manifest("web", [(1, 5)])]) == refusal("store: the folder has no index")
  })
}

test "whenever a queue grows, all that's in it by the last report is dealt with once"
    with scenarios {
  set_time_limit(120s)
  lines = [manifest("1", [(1, 5)]), "[]", manifest("3", [(2, 7)]), "[]"]
  text = lines.join("\r\n")

  // At first the queue ends before a line, inside it, or before or inside its line ending.
  whole = each(0..3)
  size =
    lines[..whole].sum(line => line.size + 2) + each(0, 1, lines[whole].size, lines[whole].size + 1)

  operation = each(1..=16)
  with_tool(() => {
    store([1])
    write_file("queue", text[..size])
    differ = start_command("diff --index store queue")
    (_, before) = sim.pause_at_file_operation(
      operation,
      1m,
      () => differ.wait_for_exit(1m),
      _ => {
        main_host().edit_disk(disk => disk.write_file("queue", text))
        dealt_with(differ.stdout(), differ.stderr())
      },
    )

    if operation == 16 { expect before is none }  // So no operation was left out.
    done = before else return
    after = dealt_with(differ.stdout(), differ.stderr())

    // The rest may be left only if it came after the last of what was there had been dealt with.
    is_too_late = after == done and done.size == text[..size].lines().size
    expect is_too_late or after == [1, 2, 3, 4]

    // Half a manifest is refused only if the differ had already come to it.
    if done.size < whole { expect differ.stdout().count("stack ") == 2 }
  })
}

// A line that's none is blank. The count is the list's length, give or take, or is left out.
test "create takes a list exactly when it's as long as was said" (
  lines: List<Few?>,
  miscount: Miscount?,
) with scenarios {
  input = lines.map(line => if line is some(layer) { "{digest(layer)}\n" } else { " \n" }).join("")
  length = lines.count(line => line is not none)
  count = miscount.map(by => (length + by).abs())
  option = if count is some(number) { " --count {number}" } else { "" }
  with_tool(() => {
    created = run_command("create --into store{option}", input: input)
    if count == length or (count is none and length > 0) {
      expect created == CommandResult {}
    } else {
      expect_refusal(created, mentioning: "--count")
      if count is some(number) {
        expect created.stderr.words().filter_map(word => word.trim_suffix(",").to_int())
          == [length, number]
      }

      expect diff([]) == refusal("store: the folder has no index")
      expect run_command("create --into store --count {length}", input: input) == CommandResult {}
    }

    expect diff([
      manifest("web", lines.filter_map(line => line.map(layer => (Size(layer), 1)))),
    ]).stdout.ends_with("  bytes to copy: 0\n")
  })
}

test "matches a simple model" (stored: List<Few>, stacks: List<List<Few>>) with scenarios {
  var queue = List<Text>(), expected = ""
  for at, listed in stacks {
    queue.push(manifest("s{at}", listed.map(layer => (layer, 10.pow(layer)))))
    var shared = "", missing = "", total = 0
    for place, layer in listed {
      if listed[..place].has(layer) { continue }
      if stored.has(layer) {
        shared.add("  shared {digest(layer)}\n")
      } else {
        missing.add("  missing {digest(layer)} {10.pow(layer)}\n")
        total += 10.pow(layer)
      }
    }

    expected.add("stack s{at}\n{shared}{missing}  bytes to copy: {total}\n")
  }

  with_tool(() => {
    store(stored.map(layer => layer))
    expect diff(queue) == CommandResult { stdout: expected }
  })
}

test "the summary has a layer once, however many stacks lack it" with scenarios {
  blake = digest(10).replace("sha256", "blake3")
  queue = [
    manifest("web", [(10, 30), (15, 900), (1, 5)]),
    manifest("api", [(10, 30), (15, 900), (2, 7), (15, 900)]),
    manifest("web", [(11, 40), (1, 5), (15, 900), (10, 11)]).replace(digest(10), blake),
  ]

  with_tool(() => {
    store([10, 11])
    expect_summary(queue, """
      summary
        stacks: 3
        refused: 0
        missing {digest(15)} 900
        missing {digest(1)} 5
        missing {digest(2)} 7
        missing {blake} 11
        bytes to copy: 923

      """)
  })
}

test "the summary has a layer's largest size, and that's no error" with scenarios {
  queue = [
    manifest("one", [(14, 10), (12, 8), (10, 1)]),
    manifest("two", [(13, 0), (12, 3), (14, 25), (10, 2)]),
    manifest("three", [(14, 12)]),
  ]

  with_tool(() => {
    store([10, 11])
    expect diff_with_summary(queue).exit_code == 0
    expect_summary(queue, """
      summary
        stacks: 3
        refused: 0
        missing {digest(14)} 25
        missing {digest(12)} 8
        missing {digest(13)} 0
        bytes to copy: 33

      """)
  })
}

test "a refused manifest is counted, and adds none of its layers" with scenarios {
  queue = [
    manifest("torn", [(13, 500), (12, 1), (12, 2)]),
    manifest("good", [(12, 4), (11, 9)]),
    "",
    manifest("upper", [(14, 70), (15, 1)]).replace("0f", "0F"),
    "not json",
    manifest("last", [(13, 6)]),
  ]

  with_tool(() => {
    store([10, 11])
    expect diff_with_summary(queue).exit_code == 1
    expect_summary(queue, """
      summary
        stacks: 2
        refused: 3
        missing {digest(12)} 4
        missing {digest(13)} 6
        bytes to copy: 10

      """)
  })
}

test "a queue that's empty, or has nothing to copy, gets a summary too" with scenarios {
  with_tool(() => {
    store([10, 11])
    expect diff_with_summary([])
      == CommandResult { stdout: "summary\n  stacks: 0\n  refused: 0\n  bytes to copy: 0\n" }
    expect_summary(
      [manifest("summary", [(11, 2), (10, 1)]), manifest("bare", [])],
      "summary\n  stacks: 2\n  refused: 0\n  bytes to copy: 0\n",
    )
  })
}

test "the summary's total is exact beyond 64 bits" with scenarios {
  most = Int.max_value()
  with_tool(() => {
    store([10, 11])
    expect_summary(
      [manifest("x", [(1, most), (2, most)]), manifest("y", [(2, most), (3, most)])],
      """
        summary
          stacks: 2
          refused: 0
          missing {digest(1)} {most}
          missing {digest(2)} {most}
          missing {digest(3)} {most}
          bytes to copy: 27670116110564327421

        """,
    )
  })
}

test "a differ that can't start prints no summary" with scenarios {
  with_tool(() => {
    expect diff_with_summary([manifest("web", [(12, 1)])])
      == refusal("store: the folder has no index")
    store([1])
    expect run_command("diff --index store --summary absent")
      == refusal("\"absent\": no such file or folder")
  })
}

// Each layer is given as a digest's number and a size.
test "the summary matches a simple model" (stored: List<Few>, stacks: List<List<(Few, Few)>>)
    with scenarios {
  accepted = stacks.filter(stack => stack.all(a => stack.all(b => a.0 != b.0 or a.1 == b.1)))
  listed = accepted.flat_map(stack => stack)

  var expected = "summary\n  stacks: {accepted.size}\n  refused: {stacks.size - accepted.size}\n"
  var total = 0
  for place, (layer, _) in listed {
    if stored.has(layer) or listed[..place].any(earlier => earlier.0 == layer) { continue }
    size = listed.filter(other => other.0 == layer).map(other => Int(other.1)).max()
      else panic("the layer is listed")
    expected.add("  missing {digest(layer)} {size}\n")
    total += size
  }

  queue =
    stacks.map(stack => manifest("web", stack.map(((layer, size)) => (Size(layer), Int(size)))))
  with_tool(() => {
    store(stored.map(layer => layer))
    expect_summary(queue, "{expected}  bytes to copy: {total}\n")
  })
}

test "two indexes of the same layers each have their own changes and marks" with scenarios {
  (one, two, three) = (digest(1), digest(2), digest(3))
  (four, five, six) = (digest(4), digest(5), digest(6))
  web = manifest("web", [(1, 100), (2, 200), (3, 300), (4, 400), (5, 500)])
  with_tool(() => {
    for folder in ["s", "t"] {
      expect run_command("create --into {folder}", input: list_of([1, 4])) == CommandResult {}
    }

    write_file("q", "{web}\n")
    write_file("t/q", "{web}\nbad\n{manifest("db", [(2, 200), (6, 600)])}\n")
    expect run_command("mark --into s") == CommandResult { stdout: "1\n" }
    expect run_command("add --into s", input: list_of([2])) == CommandResult {}
    expect run_command("add --into t", input: list_of([3])) == CommandResult {}
    expect run_command("replace --into t --since 1", input: list_of([5]))
      == refusal("t: that isn't the index's newest mark")
    expect run_command("replace --into s --since 1 --count 2", input: list_of([1, 5]))
      == CommandResult {}
    expect run_command("remove --into s", input: list_of([1])) == CommandResult {}
    expect run_command("diff --index s q") == CommandResult {
      stdout: """
        stack web
          shared {two}
          shared {five}
          missing {one} 100
          missing {three} 300
          missing {four} 400
          bytes to copy: 800

        """,
    }

    summed = run_command("diff --index t --summary t/q")
    expect summed.exit_code == 1 and summed.stderr.contains("line 2: the manifest was refused")
    expect summed.stdout == """
      stack web
        shared {one}
        shared {three}
        shared {four}
        missing {two} 200
        missing {five} 500
        bytes to copy: 700
      stack db
        missing {two} 200
        missing {six} 600
        bytes to copy: 800
      summary
        stacks: 2
        refused: 1
        missing {two} 200
        missing {five} 500
        missing {six} 600
        bytes to copy: 1300

      """
  })
}
