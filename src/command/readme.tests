// README.md's examples print what it shows.
import server/scenarios { CommandResult, run_command, write_file }
import /src/main { recording_text, saved_graph, with_tool }

const example: [u8] = embed "../../examples/page_load.json"

test "README's example" with scenarios {
  expected = """
    page_load.json -> page_load.graph.json
    10,000 samples in 13 nodes
    Folded into [other]: 2 functions, 5 self samples
    Unknown in libGL: 1 address, 495 self samples

    Copies that keep their callers apart:
    inclusive  self  function <- callers
        1,995     0  RunTask <- Paint

    Calling context that the graph loses:
    misplaced     of  actual  implied  in           function <- callers
        1,120  2,400   2,400    1,280  MeasureText  Reflow (innermost) <- Reflow <- Reflow
           20    500      80       60  Collect      Alloc <- Paint


    """
  with_tool(() => {
    write_file("page_load.json", example)
    expect run_command("page_load.json --out graphs") == CommandResult { stdout: expected }
  })
}

test "README's ways from a loss to a split" with scenarios {
  with_tool(() => {
    write_file("page_load.json", example)
    lines =
      run_command("page_load.json --out graphs --split Alloc").stdout.lines().map(line => "{line}")
    expect lines[6..] == [
      "inclusive  self  function <- callers",
      "    1,995     0  RunTask <- Paint",
      "    1,000   900  Alloc <- Reflow",
      "      500   420  Alloc <- Paint",
      "",
      "Calling context that the graph loses:",
      "misplaced     of  actual  implied  in           function <- callers",
      "    1,120  2,400   2,400    1,280  MeasureText  Reflow (innermost) <- Reflow <- Reflow",
      "",
    ]

    expect run_command("page_load.json --out graphs --split Reflow").exit_code == 0
    expect saved_graph("graphs/page_load.graph.json").lost[0].misplaced == 755

    write_file("c.json", recording_text([
      "main Layout Block Layout Text 6",
      "main Layout Table Layout 4",
    ]))
    expect run_command("c.json -o out").stdout.contains("  Layout (innermost) <- Table\n")
    expect run_command("c.json -o out --split Layout").stdout.contains("No lost calling context")
  })
}
