// Runs the real main on a simulated machine. These tests are of the command line, and those in
// command/, which share these helpers, are of the rest.
import json
import server/scenarios { CommandResult, read_file, run_command, write_file }
import ./graph { Graph }
import ./sketch { recording_of }

pub fn recording_text(lines: [Text]) -> Text { json.encode_deep(recording_of(lines)) }

// Runs the scene on a machine that has the recordings a.json and old/b.
pub fn with_tool(scene: fn()) {
  first = recording_text(["main paint+blend 3", "main ?gl 1"])
  second = recording_text(["main 7"])
  scenarios.run(main, autostart: false, files: [("a.json", first), ("old/b", second)], scene)
}

pub fn saved_graph(path: Str) -> Graph {
  json.decode<Graph>(read_file(path) else panic("no graph"))
}

// Runs the command on these recordings, and returns its result.
pub fn run_on(recordings: [(Str, List<Text>)], options: Str) -> CommandResult {
  for (path, lines) in recordings { write_file(path, recording_text(lines)) }
  run_command("{recordings.map(((path, _)) => path).join(" ")} -o out {options}")
}

// Checks all that a run prints, if it converts each of the recordings.
pub fn expect_reports(recordings: [(Str, List<Text>)], options: Str, expected: Str) {
  with_tool(() => {
    expect run_on(recordings, options) == CommandResult { stdout: expected }
  })
}

// Checks the whole report of one recording, after its title.
pub fn expect_report(lines: List<Text>, options: Str, expected: Str) {
  expect_reports([("c.json", lines)], options, "c.json -> c.graph.json\n{expected}\n\n")
}

test "each recording gets a graph" with scenarios {
  with_tool(() => {
    expect run_command("a.json old/b --out new/graphs").exit_code == 0
    expect saved_graph("new/graphs/a.graph.json").samples == 4
    expect saved_graph("new/graphs/b.graph.json").samples == 7
  })
}

test "each option reaches the graph or the report" with scenarios {
  with_tool(() => {
    write_file("c.json", recording_text([
      "a f x 60", "b f y 30", "a g x 6", "b g y 2", "p 1", "q 1",
    ]))
    expect run_command("c.json -o out").stdout.contains("100 samples in 10 nodes")
    expect run_command("c.json -o out --max-nodes 3").stdout.contains("100 samples in 3 nodes")
    expect run_command("c.json -o out --max-copies 1").stdout.contains("100 samples in 9 nodes")
    expect run_command("c.json -o out --min-percent 5").stdout.contains("100 samples in 8 nodes")
    expect run_command("c.json -o out --top 1").stdout.contains("and 1 more in the graph's file")
    expect run_command("c.json -o out --max-nodes 1").stdout
      .ends_with("\nUnlisted losses in [other]: 1, the largest misplacing 2\n\n")
  })
}

test "a wrong command line exits with 2" with scenarios {
  with_tool(() => {
    expect run_command(
      each("a.json", "-o out", "a.json -o out --max-nodes 0", "a.json -o out --min-percent 101")
    ).exit_code == 2
  })
}
