// These tests run the real main on a simulated machine.
import server/scenarios { CommandResult, run_command }
import ./samples { digest }

fn with_tool(scene: fn()) { scenarios.run(main, autostart: false, scene) }

test "add takes a digest on each line, and skips blank lines" with scenarios {
  with_tool(() => {
    expect run_command("add --into store", input: "{digest(1)}\r\n\n{digest(2)}")
      == CommandResult {}
  })
}

test "add refuses a line that isn't exactly a digest" with scenarios {
  with_tool(() => {
    expect run_command("add --into store", input: "{digest(1)}\n\n {digest(2)}\n")
      == CommandResult {
        exit_code: 2,
        stderr: "layerdiff: line 3 isn't a digest, so nothing was added\n",
      }
  })
}
