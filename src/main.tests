// These tests run the real main on a simulated machine.
import server/scenarios { CommandResult, run_command }

fn with_tool(scene: fn()) {
  scenarios.run(main, autostart: false, files: [("a.json", `{"samples":[{"stack":[]}]}`)], scene)
}

test "a recording's samples are counted" with scenarios {
  with_tool(() => {
    expect run_command("a.json") == CommandResult { stdout: "a.json: 1 sample\n" }
    expect run_command("x")
      == CommandResult { exit_code: 1, stderr: "callgraph: x: no such file or folder\n" }
  })
}
